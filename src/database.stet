// The tables.
import server/db

pub type Migrations {}

// At startup the server runs any of these that it hasn't run before. To change a table, add a step
// at the end, and never edit one that has run.
pub Migrations is db.Schema {
  steps = [
    // Another app has another id, so neither starts on the other's database.
    db.app_id("e0b82d5df3dd49d4"),
    db.step(
      "create_account",
      """
        create table account (
          id bigserial primary key,
          name text not null unique,
          role text not null,
          token_hash bytea unique);
        insert into account (name, role) values ('admin', 'admin')
        """,
    ),
    db.step(
      "create_satellite",
      """
        create table satellite (
          id bigserial primary key,
          name text not null unique,
          bands text[] not null check (cardinality(bands) > 0),
          azimuth numeric(5, 2) not null check (azimuth between 0 and 360),
          elevation numeric(4, 2) not null check (elevation between 0 and 90),
          spare_kbps bigint not null check (spare_kbps >= 0))
        """,
    ),
    db.step(
      "create_site",
      """
        create table site (
          id bigserial primary key,
          name text not null unique,
          satellite_id bigint not null references satellite,
          priority text not null check (priority in ('critical', 'high', 'normal')),
          needed_kbps bigint not null check (needed_kbps > 0));
        create index site_by_satellite on site (satellite_id)
        """,
    ),
    // A survey is only ever read or replaced whole, so its arcs don't have rows of their own.
    db.step(
      "create_survey",
      """
        create table survey (
          site_id bigint primary key references site on delete cascade,
          findings jsonb not null)
        """,
    ),
    // Account 1 can't be closed, so a token for it would outlast the admin who asked for it.
    db.step(
      "forbid_first_account_token",
      """
        lock table account;
        update account set token_hash = null where id = 1;
        alter table account add constraint first_account_has_no_token
          check (id <> 1 or token_hash is null)
        """,
    ),
  ]
}
