// Who reported what, and when. An entry is added in the same transaction as the change it records.
import error
import json { Json }
import sql { Row, Sql }
import server/db { Page, Tx }
import server/http { SignedIn }
import server/owned
import server/row
import server/verbs { Verbs }
import ./access { Crew }

pub fn add_routes(edit router: http.Router<Text>) {
  router.query("GET /homes/:id/log", list_for_home)
  router.query("GET /trucks/:id/log", list_for_truck)
}

pub type Event =
  | survey
  | household
  | water_reading
  | sewage_reading
  | delivery
  | pump_out
  | load
  | drain

pub Event is Row

pub data Report {
  event: Event,
  home_id: Int? = none,
  truck_id: Int? = none,
  liters: Int? = none,
  residents: Int? = none,
  taps_stopped: Bool = false,
}

const daily_reports_per_resident = 100

pub fn add(user: SignedIn<Text>, edit tx: Tx, report: Report) {
  own = access.own_entries(user)
  if not access.is_crew(user) {
    recent = row.required(tx.one<Int>("select count(*) from {own} where at > now() - {24h}"))
    if recent >= daily_reports_per_resident {
      fail error.new(429, "that's too many reports for one day", code: "too_many_reports")
    }
  }

  tx.execute("""
    insert into {own} (account_id, event, home_id, truck_id, liters, residents, taps_stopped)
    values ({access.account_id(user)}, {report.event}, {report.home_id}, {report.truck_id},
      {report.liters}, {report.residents}, {report.taps_stopped})
    """)
}

data Entry is Json, Row {
  id: Int,
  at: Moment,
  account_id: Int,
  event: Event,
  home_id: Int?,
  truck_id: Int?,
  liters: Int?,
  residents: Int?,
  taps_stopped: Bool?,
}

// An Entry's, but for its id. Only a visit says whether the taps had stopped.
const entry_columns: Sql = """
  at, account_id, event, home_id, truck_id, liters, residents,
  case when event in ('delivery', 'pump_out') then taps_stopped end as taps_stopped
  """

type Paging = owned.Wanted<200>

// A home's entries are numbered from 1. The gaps in the table's own ids would tell a resident when
// the neighbors had reported something or had a visit.
fn list_for_home(user: SignedIn<Text>, edit tx: Tx, id: Int, paging: Paging) -> Page<Entry> {
  entries = access.entries_of_home(user, edit tx, id)
  numbered: sql.Rows<Entry> =
    "select row_number() over (order by logbook.id) as id, {entry_columns} from {entries}"
  tx.page<Entry>(numbered, "id desc", paging.page())
}

fn list_for_truck(crew: Crew, edit tx: Tx, id: Int, paging: Paging) -> Page<Entry> {
  entries = access.entries_of_truck(crew, edit tx, id)
  shown: sql.Rows<Entry> = "select id, {entry_columns} from {entries}"
  tx.page<Entry>(shown, "id desc", paging.page())
}
