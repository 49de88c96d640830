import keys { KeyChecks }
import server/scenarios
import ./scenes { new_shop, office, shut, signed_in, test_keys, with_server }

with scenarios
with Keys, KeyChecks = test_keys()

const never_shut: Str = `{"weekdays":[],"periods":[]}`

fn shown(shop: Int) -> Text { office().get("/shops/{shop}/shut-days").body }

test "a seller's shut days replace their own shop's, and no other's" {
  with_server(() => {
    (kiosk, station) = (new_shop("Kiosk"), new_shop("Station"))
    sam = signed_in("sam", "seller", station)
    days = `{"weekdays":["sunday"],"periods":[{"from":"2027-01-02","to":null}]}`
    expect sam.put("/shops/{station}/shut-days", days).body == days
    expect shown(station) == days and shown(kiosk) == never_shut

    expect sam.put("/shops/{kiosk}/shut-days", days).status() == 404
    expect sam.get("/shops/{kiosk}/shut-days").status() == 404

    expect shut(station, ["friday", "monday", "friday"]).status() == 200
    expect shown(station) == `{"weekdays":["friday","monday"],"periods":[]}`
    expect sam.put("/shops/{station}/shut-days", `{}`).status() == 200
    expect shown(station) == never_shut
  })
}

test "over 50 periods, a backward one or an unknown weekday is refused" {
  with_server(() => {
    shop = new_shop()
    one_day: (Str, Str?) = ("2027-01-02", "2027-01-02")
    expect shut(shop, periods: List.filled(50, one_day)).status() == 200
    before = shown(shop)

    expect shut(shop, periods: List.filled(51, one_day)).status() == 400
    expect shut(shop, periods: [("2027-01-02", "2027-01-01")]).status() == 400
    expect shut(shop, ["funday"]).status() == 400
    expect shown(shop) == before
  })
}
