import keys { KeyChecks }
import server/scenarios
import ./scenes { new_shop, signed_in, test_keys, with_server }

with scenarios
with Keys, KeyChecks = test_keys()

test "a seller sees their own shop, and a driver sees them all" {
  with_server(() => {
    (kiosk, station) = (new_shop("Kiosk"), new_shop("Station"))
    seller = signed_in("sam", "seller", station)
    expect seller.get("/shops/{station}").text_at("name") == "Station"
    expect seller.get("/shops/{kiosk}").status() == 404

    seen = seller.get("/shops")
    expect seen.json_at("items") == `[{"id":2,"name":"Station","starting_copies":20}]`
    expect signed_in("dan", "driver").get("/shops").int_at("items.size") == 2
  })
}
