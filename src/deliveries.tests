import keys { KeyChecks }
import server/scenarios
import ./scenes { deliver, figures, signed_in, sunday, supplied_shop, test_keys, with_server }

with scenarios
with Keys, KeyChecks = test_keys()

test "a driver's second figure for a delivery replaces the first" {
  with_server(() => {
    shop = supplied_shop()
    (driver, seller) = (signed_in("dan", "driver"), signed_in("sam", "seller", shop))
    expect driver.put("/shops/{shop}/deliveries/{sunday}", `{"copies":12}`).status() == 204
    expect seller.put("/shops/{shop}/deliveries/{sunday}", `{"copies":0}`).status() == 403
    expect figures(shop, "received") == [12, 20]
    expect seller.get("/shops/{shop}/issues").json_at("items.0.price") == "1.50"
  })
}

test "a delivery needs a shop, an issue and a number of copies" {
  with_server(() => {
    shop = supplied_shop()
    expect deliver(shop + 1, sunday, 5).status() == 404
    expect deliver(shop, "2027-01-01", 5).text_at("code") == "no_such_issue"
    expect deliver(shop, sunday, -1).status() == 400
    expect figures(shop, "received") == [10, 20]
  })
}
