// The tables. `stet test` checks every statement in the program against them.
import server/cached
import server/db
import server/db_group
import server/idempotency_sql

pub type Migrations {}

// At startup the server runs any of these that it hasn't run before. To change a table, add a step
// at the end, and never edit one that has run. For a rule that spans rows, such as a total, add a
// step from server/db_rules (`stet doc SQL-RULES.checked`).
pub Migrations is db.Schema {
  steps = [
    // Another app has another id, so neither starts on the other's database. Only change it if you
    // copy this project to begin a new app.
    db.app_id("d1773604d8897ff2"),
    idempotency_sql.create_table,
    db.step(
      "create_account",
      """
        create table account (
          id bigserial primary key,
          name text not null,
          role text not null,
          token_hash bytea unique);
        insert into account (name, role) values ('admin', 'staff')
        """,
    ),
    db.step(
      "create_station",
      """
        create table station (
          code text primary key,
          clearance_seconds integer not null check (clearance_seconds between 1 and 86400))
        """,
    ),
    db.step(
      "create_timetable_version",
      """
        create table timetable_version (
          id bigserial primary key,
          name text not null,
          status text not null check (status in ('draft', 'published')))
        """,
    ),
    db_group.create_table,

    // The key to station waits for the commit, so that an edit can first say what's wrong.
    db.step(
      "create_train",
      """
        create table train (
          version_id bigint not null references timetable_version,
          number integer not null,
          primary key (version_id, number));
        create table train_call (
          version_id bigint not null,
          train integer not null,
          position integer not null,
          station text not null references station deferrable initially deferred,
          platform text not null,
          arrival time(0) not null,
          departure time(0) not null,
          primary key (version_id, train, position),
          foreign key (version_id, train) references train);
        create index train_call_by_station on train_call (version_id, station, train, position)
        """,
    ),
    cached.create_table,
  ]
}
