// Who is calling, and which rows they may reach. A statement takes each table from one of these
// functions, so a handler can't forget the caller's limits.

import error
import json { Json }
import keys
import sql { Row }
import server/auth
import server/db { Tx }
import server/http { SignedIn, Staff }
import server/row_ids
import server/tables
import server/verbs

// ## Callers

// In order of rank, since the library knows a role by its number.
pub type Role = resident | driver | dispatcher
pub Role is Json
pub Role is Row

pub type Dispatcher = Staff<Text>

// A driver or a dispatcher.
pub check Crew { pub readonly caller: SignedIn<Text> }

pub Crew is verbs.Caller<Text> {
  checks = ["driver"]
  role = Int(Role.driver)
  never_refuses = true
  fn admit(take by: SignedIn<Text>, _given: (), edit _tx: verbs.NoDatabase) -> Crew {
    Crew { caller: by }
  }
}

pub fn as_crew(dispatcher: Dispatcher) -> Crew { Crew { caller: http.caller_of_staff(dispatcher) } }

pub fn is_crew(user: SignedIn<Text>) -> Bool { user.role >= Int(Role.driver) }

// The first migration adds this account, which is a dispatcher's.
pub const admin_id = 1

data TokenOwner is Row { id: Int, role: Role }

// The admin's token is a setting. Every other is stored, as its hash.
pub fn sign_in(request: http.SignInRequest, admin_token: keys.Key) -> auth.SignIn<Text> {
  proof = auth.verify_key("ADMIN_TOKEN", request.bearer(), admin_token) catch e {
    return auth.key_unavailable(e)
  }

  if proof is not none {
    return auth.by_proof_lookup(proof, _ => :found("{admin_id}", Int(Role.dispatcher)))
  }

  auth.by_hash(request.bearer(), hash => {
    owner = Accounts.whole().find_by_token<TokenOwner>("token_hash", hash) else return :unknown
    :found("{owner.id}", Int(owner.role))
  })
}

// ## Tables

pub type Accounts {}

Accounts is tables.OfMember {
  name = "account"
  member_column = "id"
}

pub Accounts is row_ids.Table {
  Key = Int
  fn column() -> row_ids.Column { Accounts.whole().ids_in("id") }
}

pub fn accounts(dispatcher: Dispatcher) -> sql.Writable<Accounts, sql.Everyone> {
  Accounts.whole().for_staff(dispatcher)
}

pub type Homes {}
pub type HomeRows = sql.Writable<Homes, sql.Everyone>

Homes is tables.Shared { name = "home" }

pub Homes is row_ids.Table {
  Key = Int
  fn column() -> row_ids.Column { Homes.whole().ids_in("id") }
}

// A resident reaches only their own home, and the crew every one.
pub fn homes(user: SignedIn<Text>) -> HomeRows {
  if is_crew(user) { return Homes.rows() }
  Homes.rows().where("id in (select account.home_id from {Accounts.readable(user.owner())})")
}

pub fn homes_for_dispatcher(_: Dispatcher) -> HomeRows { Homes.rows() }

pub type Trucks {}
pub type TruckRows = sql.Writable<Trucks, sql.Everyone>

Trucks is tables.Shared { name = "truck" }

pub Trucks is row_ids.Table {
  Key = Int
  fn column() -> row_ids.Column { Trucks.whole().ids_in("id") }
}

pub fn trucks(_: Crew) -> TruckRows { Trucks.rows() }

pub fn trucks_for_dispatcher(_: Dispatcher) -> TruckRows { Trucks.rows() }

pub type Schedules {}

Schedules is tables.Shared { name = "schedule" }

pub fn schedules(_: Crew) -> sql.Rows<Schedules> { Schedules.rows().read_only() }

pub fn schedules_for_dispatcher(_: Dispatcher) -> sql.Writable<Schedules, sql.Everyone> {
  Schedules.rows()
}

pub type Entries {}

Entries is tables.Shared { name = "logbook" }

pub fn own_entries(user: SignedIn<Text>) -> sql.Writable<Entries, sql.Everyone> {
  Entries.rows().restrict_to("account_id = {account_id(user)}")
}

pub fn account_id(user: SignedIn<Text>) -> Int {
  user.id.to_int() else panic("sign_in only gives out accounts' ids")
}

// Fails with 404 unless the caller may see the home.
pub fn entries_of_home(user: SignedIn<Text>, edit tx: Tx, id: Int) -> sql.Rows<Entries> {
  _ = error.found(tx.one<Int>("select id from {homes(user)} where id = {id}"))
  Entries.rows().where("home_id = {id}").read_only()
}

pub fn entries_of_truck(crew: Crew, edit tx: Tx, id: Int) -> sql.Rows<Entries> {
  _ = error.found(tx.one<Int>("select id from {trucks(crew)} where id = {id}"))
  Entries.rows().where("truck_id = {id}").read_only()
}

pub type Blizzards {}

Blizzards is tables.Shared { name = "blizzard" }

pub fn blizzard(_: Crew) -> sql.Rows<Blizzards> { Blizzards.rows().read_only() }

pub fn blizzard_for_dispatcher(_: Dispatcher) -> sql.Writable<Blizzards, sql.Everyone> {
  Blizzards.rows()
}

pub type Assignments {}

Assignments is tables.Shared { name = "assignment" }

pub fn assignments(_: Crew) -> sql.Rows<Assignments> { Assignments.rows().read_only() }

pub fn assignments_for_dispatcher(_: Dispatcher) -> sql.Writable<Assignments, sql.Everyone> {
  Assignments.rows()
}
