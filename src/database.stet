// The tables, and the rules that the database keeps whichever route or program writes to it.
import server/db
import server/idempotency_sql

pub type Migrations {}

// At startup the server runs any of these that it hasn't run before. To change a table, add a step
// at the end, and never edit one that has run.
pub Migrations is db.Schema {
  steps = [
    db.app_id("919dce3328d40e10"),
    idempotency_sql.create_table,
    db.step(
      "create_teacher",
      """
        create table teacher (
          id bigserial primary key,
          name text not null,
          daily_minutes integer not null check (daily_minutes between 0 and 1440),
          token_hash bytea unique)
        """,
    ),
    db.step(
      "create_class_and_room",
      """
        create table class (
          id bigserial primary key,
          name text not null unique,
          students integer not null check (students >= 0));
        create table room (
          id bigserial primary key,
          name text not null unique,
          capacity integer not null check (capacity >= 0))
        """,
    ),
  ]
}
