// Accounts, and their tokens.
import server/scenarios { anonymous }
import ../main { with_server }
import ./helpers {
  add_dispatcher, add_driver, add_home, add_resident, admin, events, survey, with_token,
}

with main

test "adding an account takes the admin's token" {
  with_server(() => {
    body = `{"name":"Dan","role":"driver"}`
    expect anonymous().post("/accounts", body).status() == 401
    expect with_token("guesser", "some other long token").post("/accounts", body).status() == 401
    expect admin().post("/accounts", body).int_at("id") == 2
    expect admin().post("/accounts", `{"name":"Dan","role":"mayor"}`).status() == 400
  })
}

test "only a dispatcher hands out tokens, and one that's replaced or revoked stops working" {
  with_server(() => {
    dee = add_dispatcher("dee")
    dan = add_driver()
    expect dee.get("/accounts").text_at("items.2.role") == "driver"
    expect dan.post("/accounts/2/token", "").status() == 403
    expect dee.post("/accounts/3/token", "").status() == 201
    expect dan.get("/accounts").status() == 401
    expect admin().delete("/accounts/2/token").status() == 204
    expect dee.get("/accounts").status() == 401
    expect admin().delete("/accounts/9/token").status() == 404
  })
}

test "replacing or revoking one token leaves the others working" {
  with_server(() => {
    (dan, _, fay) = (add_driver("dan"), add_driver("eva"), add_driver("fay"))
    expect admin().post("/accounts/3/token", "").status() == 201
    expect admin().delete("/accounts/3/token").status() == 204
    expect dan.get("/trucks").status() == 200 and fay.get("/trucks").status() == 200
  })
}

test "a new tenant reads the old log, and the old tenant's token works until it's revoked" {
  with_server(() => {
    home = add_home("House 1", 0, 0)
    ann = add_resident("ann", home)
    _ = ann.put("/homes/{home}/household", `{"residents":0}`)
    bo = add_resident("bo", home)
    log = bo.get("/homes/{home}/log")
    expect events(log) == ["household", "survey"]
    expect log.int_at("items.0.residents") == 0 and log.int_at("items.0.account_id") == 2

    expect ann.get("/homes/{home}").status() == 200
    _ = admin().delete("/accounts/2/token")
    expect ann.get("/homes/{home}").status() == 401 and bo.get("/homes/{home}").status() == 200
  })
}

test "the admin's token is a setting, which no route claims to replace or revoke" {
  with_server(() => {
    dee = add_dispatcher("dee")
    for reply in [dee.delete("/accounts/1/token"), dee.post("/accounts/1/token", "")] {
      expect reply.status() == 409 and reply.text_at("code") == "token_is_a_setting"
    }
  })
}

test "whoever's token it is, it stops working exactly if the dispatcher is told so" {
  (at, is_replaced) = (each(0..4), each(true, false))
  with_server(() => {
    home = add_home("House 1", 0, 0)
    holders = [admin(), add_dispatcher("dee"), add_driver(), add_resident("ann", home)]
    path = "/accounts/{admin().get("/accounts").int_at("items.{at}.id")}/token"
    reply = if is_replaced { admin().post(path, "") } else { admin().delete(path) }
    expect holders[at].get("/homes").status() == if reply.status() < 300 { 401 } else { 200 }
  })
}

test "a driver can't manage accounts or survey a home" {
  with_server(() => {
    (dan, home) = (add_driver(), add_home("House 1", 0, 0))
    expect dan.get("/accounts").status() == 403
    expect dan.post("/accounts", `{"name":"Dan again","role":"dispatcher"}`).status() == 403
    expect dan.delete("/accounts/2/token").status() == 403
    expect dan.put("/homes/{home}", survey("House 1", 1_000, 0)).status() == 403
  })
}
