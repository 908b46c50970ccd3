// The tables. To change one, add a step at the end, and never edit a step that has run.
import server/db
import server/idempotency_sql

pub type Migrations {}

pub Migrations is db.Schema {
  steps = [
    db.app_id("72bc7fad9d6daebf"),
    idempotency_sql.create_table,
    db.step(
      "create_account",
      """
        create table account (
          id bigserial primary key,
          name text not null,
          role text not null,
          token_hash bytea unique);
        insert into account (name, role) values ('admin', 'dispatcher')
        """,
    ),
  ]
}
