import keys { KeyChecks }
import tasks
import server/scenarios { checkpoint }
import ./scenes {
  declare, figures, saturday, sunday, supplied_shop, test_keys, transfer, with_server,
}

with scenarios
with Keys, KeyChecks = test_keys()

// Postgres takes a second to notice a deadlock, and other requests pile up behind it. The request
// is then run again, so only the log shows it, by this code.
const deadlock: Str = "40P01"

test "transfers that cross don't hold each other up" {
  with_server(() => {
    shops = [supplied_shop("Kiosk"), supplied_shop("Station")]
    since = checkpoint()
    statuses = tasks.map_index(4, turn => {
      transfer(shops[turn % 2], shops[1 - turn % 2], sunday, 1).status()
    })

    expect not since.was_logged(deadlock)
    expect statuses == [201; 4] and shops.all(shop => figures(shop, "received") == [10, 20])
  })
}

test "bundles that list their issues in different orders don't hold each other up" {
  with_server(() => {
    (shop, lines) = (supplied_shop(), [(saturday, 1), (sunday, 2)])
    since = checkpoint()
    statuses = tasks.map_index(4, turn => {
      declare(shop, if turn % 2 == 0 { copy lines[..] } else { lines.reversed() }).status()
    })

    expect not since.was_logged(deadlock)
    expect statuses == [201; 4] and figures(shop, "returned") == [8, 4]
  })
}
