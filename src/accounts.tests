import keys { KeyChecks }
import server/scenarios { TestClient, anonymous }
import ./scenes { new_shop, office, signed_in, test_keys, with_server, with_token }

with scenarios
with Keys, KeyChecks = test_keys()

test "only the office hands out tokens, and a new token ends the last one" {
  with_server(() => {
    driver = signed_in("dan", "driver")
    expect anonymous().post("/accounts/2/token", "").status() == 401
    expect driver.post("/accounts/2/token", "").status() == 403
    expect driver.post("/accounts", `{"name":"dan","role":"office"}`).status() == 403
    expect office().post("/accounts/2/token", "").status() == 201
    expect driver.post("/accounts/2/token", "").status() == 401
  })
}

test "a seller's account names a shop, and no other does" {
  with_server(() => {
    expect new_shop() == 1
    expect office().post("/accounts", `{"name":"a","role":"seller"}`).status() == 400
    expect office().post("/accounts", `{"name":"a","role":"depot","shop_id":1}`).status() == 400
    expect office().post("/accounts", `{"name":"a","role":"seller","shop_id":2}`).status() == 404
    expect office().post("/accounts", `{"name":"a","role":"seller","shop_id":1}`).status() == 201
    expect office().get("/accounts").json_at("items.1")
      == `{"id":2,"name":"a","role":"seller","shop_id":1}`
  })
}

test "the admin's token is a setting, so it can't be replaced by a request" {
  with_server(() => {
    expect office().post("/accounts/1/token", "").text_at("code") == "token_is_a_setting"
    expect office().get("/accounts").status() == 200
  })
}

test "an account of any kind has exactly one token that works" {
  with_server(() => {
    shop = new_shop()
    added = Role.all.map(role => {
      signed_in(role.name, role.name, if role == :seller { shop } else { none })
    })

    expect office().get("/accounts").int_at("items.size") == added.size + 1
    for index, holder in [office()] + added {
      var holders: List<TestClient> = [holder]
      for _ in 0..2 {
        reply = office().post("/accounts/{index + 1}/token", "")
        if reply.status() == 201 { holders.push(with_token("next", reply.text_at("token"))) }
        statuses = holders.map(client => client.get("/shops").status())
        expect statuses == List.filled(holders.size - 1, 401) + [200]
      }

      expect index == 0 or holders.size == 3
    }
  })
}
