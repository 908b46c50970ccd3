// Dispatchers manage the accounts, and hand out their tokens.
import error
import json { Json }
import sql { Row }
import server/auth
import server/db { Page, Tx }
import server/http { Created }
import server/owned
import server/row
import server/row_ids { Id }
import server/verbs { Verbs }
import ./access { Accounts, Dispatcher, Role }

pub fn add_routes(edit router: http.Router<Text>) {
  router.read("GET /accounts", list_accounts)
  router.change("POST /accounts", add_account)

  // A token is never stored, so a retry can't be sent the same one. It gets a new one.
  router.change("POST /accounts/:id/token", replace_token, key: :ignored)
  router.change("DELETE /accounts/:id/token", revoke_token)
}

type Name = Text where 1 <= it.char_count() <= 100

data NewAccount is Json { name: Name, role: Role, home_id: Int? = none }
data Account is Json, Row { id: Id<Accounts>, name: Text, role: Role, home_id: Int? }

fn list_accounts(dispatcher: Dispatcher, paging: owned.Wanted<200>) -> Page<Account> {
  db.page<Account>(access.accounts(dispatcher), "id", paging.page())
}

fn add_account(dispatcher: Dispatcher, edit tx: Tx, new: NewAccount) -> Created<Account> {
  if (new.role == :resident) != (new.home_id is not none) {
    fail error.bad_request("a resident needs a home_id, and nobody else has one")
  }

  if new.home_id is some(id) {
    homes = access.homes_for_dispatcher(dispatcher)
    _ = error.found(tx.one<Int>("select id from {homes} where id = {id}"))
  }

  Created(row.required(tx.execute_one<Account>("""
    insert into {access.accounts(dispatcher)} (name, role, home_id)
    values ({new.name}, {new.role}, {new.home_id}) returning *
    """)))
}

fn refuse_if_admin(id: Int) {
  if id == access.admin_id {
    fail error.conflict("change ADMIN_TOKEN to end the admin's token", code: "token_is_a_setting")
  }
}

// The account's last token stops working.
fn replace_token(dispatcher: Dispatcher, edit tx: Tx, id: Int) -> http.Response {
  refuse_if_admin(id)
  token = auth.new_token()
  tx.must_change(
    "update {access.accounts(dispatcher)} set token_hash = {token.hash} where id = {id}"
  )
  http.json_with_token(201, "token", token)
}

fn revoke_token(dispatcher: Dispatcher, edit tx: Tx, id: Int) {
  refuse_if_admin(id)
  tx.must_change("update {access.accounts(dispatcher)} set token_hash = null where id = {id}")
}
