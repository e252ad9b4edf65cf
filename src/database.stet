// The tables, and the rules that the database keeps whichever route writes to them.
import server/db
import server/idempotency_sql

pub type Migrations {}

// To change a table, add a step at the end. Never edit one that has run.
pub Migrations is db.Schema {
  steps = [
    db.app_id("86b19488ad542043"),
    idempotency_sql.create_table,
    db.step(
      "create_account",
      """
        create table account (
          id bigserial primary key,
          name text not null,
          role text not null check (role in ('crew', 'lender', 'support')),
          token_hash bytea unique);
        insert into account (name, role) values ('admin', 'support')
        """,
    ),
    db.step(
      "create_model",
      """
        create table model (
          id bigserial primary key,
          name text not null,
          name_key text not null unique,
          tracking text not null check (tracking in ('serial', 'count')))
        """,
    ),
    db.step(
      "create_kit",
      """
        create table kit (
          id bigserial primary key,
          lender_id bigint not null references account,
          name text not null,
          unique (lender_id, id))
        """,
    ),
  ]
}
