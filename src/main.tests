// These tests run the real server beside an empty database, on a simulated network and clock.
import json
import keys { FakeKeys }
import server/db { Schema }
import server/scenarios { TestClient, anonymous, as_user }
import server/test_db

with scenarios

const admin_token: Str = "the admin's token for tests"

// The test database accepts any client, so its password is empty.
with Keys, KeyChecks =
  FakeKeys.with_keys([("DATABASE_URL", "".bytes), ("ADMIN_TOKEN", admin_token.bytes)])

fn with_server(scene: fn()) { test_db.run(main, database.Migrations.steps, scene) }

fn with_token(name: Str, token: Str) -> TestClient {
  as_user(name).with_header("authorization", "Bearer {token}")
}

fn admin() -> TestClient { with_token("admin", admin_token) }

fn sign_up(name: Str, body: Str) -> TestClient {
  id = admin().post("/accounts", body).int_at("id")
  with_token(name, admin().post("/accounts/{id}/token", "").text_at("token"))
}

fn add_driver(name: Str = "dan") -> TestClient {
  sign_up(name, json.object().put("name", name).put("role", "driver").finish())
}

// ## Accounts

test "adding an account takes the admin's token" {
  with_server(() => {
    body = `{"name":"Dan","role":"driver"}`
    expect anonymous().post("/accounts", body).status() == 401
    expect with_token("guesser", "some other long token").post("/accounts", body).status() == 401
    expect admin().post("/accounts", body).int_at("id") == 2
    expect admin().post("/accounts", `{"name":"Dan","role":"mayor"}`).status() == 400
  })
}

test "only a dispatcher hands out tokens, and one that's replaced or revoked stops working" {
  with_server(() => {
    dee = sign_up("dee", `{"name":"Dee","role":"dispatcher"}`)
    dan = add_driver()
    expect dee.get("/accounts").text_at("items.2.role") == "driver"
    expect dan.post("/accounts/2/token", "").status() == 403
    expect dee.post("/accounts/3/token", "").status() == 201
    expect dan.get("/accounts").status() == 401
    expect admin().delete("/accounts/2/token").status() == 204
    expect dee.get("/accounts").status() == 401
    expect admin().delete("/accounts/9/token").status() == 404
  })
}
