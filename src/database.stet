// The tables. `stet test` checks every statement in the program against them.
import server/cached
import server/db
import server/db_group
import server/db_rules
import server/idempotency_sql

pub type Migrations {}

// At startup the server runs any of these that it hasn't run before. To change a table, add a step
// at the end, and never edit one that has run. For a rule that spans rows, such as a total, add a
// step from server/db_rules (`stet doc SQL-RULES.checked`).
pub Migrations is db.Schema {
  steps = [
    // Another app has another id, so neither starts on the other's database. Only change it if you
    // copy this project to begin a new app.
    db.app_id("d1773604d8897ff2"),
    idempotency_sql.create_table,
    db.step(
      "create_account",
      """
        create table account (
          id bigserial primary key,
          name text not null,
          role text not null,
          token_hash bytea unique);
        insert into account (name, role) values ('admin', 'staff')
        """,
    ),
    db.step(
      "create_station",
      """
        create table station (
          code text primary key,
          clearance_seconds integer not null check (clearance_seconds between 1 and 86400))
        """,
    ),
    db.step(
      "create_timetable_version",
      """
        create table timetable_version (
          id bigserial primary key,
          name text not null,
          status text not null check (status in ('draft', 'published')))
        """,
    ),
    db_group.create_table,

    // The key to station waits for the commit, so that an edit can first say what's wrong.
    db.step(
      "create_train",
      """
        create table train (
          version_id bigint not null references timetable_version,
          number integer not null,
          primary key (version_id, number));
        create table train_call (
          version_id bigint not null,
          train integer not null,
          position integer not null,
          station text not null references station deferrable initially deferred,
          platform text not null,
          arrival time(0) not null,
          departure time(0) not null,
          primary key (version_id, train, position),
          foreign key (version_id, train) references train);
        create index train_call_by_station on train_call (version_id, station, train, position)
        """,
    ),
    cached.create_table,

    // The database itself keeps a published version's trains as they are, whoever writes to it.
    // No build of the server does what these refuse, so a deploy may go back past them.
    db_rules.on_update(
      "publishing_is_final",
      "timetable_version",
      "old.status = 'draft' or new.status = 'published'",
    ).ignorable(),
    db_rules.on_insert(
      "train_added_in_draft",
      "train",
      "exists (select 1 from timetable_version where id = new.version_id and status = 'draft')",
    ).ignorable(),
    db_rules.on_update(
      "train_keeps_its_key",
      "train",
      "new.version_id = old.version_id and new.number = old.number",
    ).ignorable(),
    db_rules.on_delete(
      "train_removed_in_draft",
      "train",
      "exists (select 1 from timetable_version where id = old.version_id and status = 'draft')",
    ).ignorable(),
    db_rules.on_update(
      "call_changed_in_draft",
      "train_call",
      """
          new.version_id = old.version_id
          and exists (select 1 from timetable_version where id = old.version_id and status = 'draft')
          """,
    ).ignorable(),
    db_rules.on_delete(
      "call_removed_in_draft",
      "train_call",
      "exists (select 1 from timetable_version where id = old.version_id and status = 'draft')",
    ).ignorable(),

    // This looks once for each statement. db_rules.on_insert would look once for each call, which
    // makes copying a large version take a quarter longer.
    db.step(
      "call_added_in_draft",
      """
        create function call_added_in_draft() returns trigger language plpgsql as $$
        begin
          if 'published' in (
            select status from timetable_version where id in (select version_id from added) for share
          ) then
            raise exception 'a call was added to a published version';
          end if;
          return null;
        end $$;
        create trigger call_added_in_draft after insert on train_call
          referencing new table as added for each statement execute function call_added_in_draft()
        """,
    ).ignorable(),

    // Otherwise a draft could be put in a published version's place, and have its trains.
    db_rules.on_delete("published_version_stays", "timetable_version", "old.status = 'draft'")
      .ignorable(),
    db_rules.on_update("version_keeps_its_id", "timetable_version", "new.id = old.id").ignorable(),

    // Account 1 signs in by ADMIN_TOKEN alone. This holds an older build to that too, so a deploy
    // may go back past it.
    db.step(
      "admin_has_no_stored_token",
      """
        update account set token_hash = null where id = 1;
        alter table account add constraint admin_has_no_stored_token
          check (id <> 1 or token_hash is null)
        """,
    ).ignorable(),

    // The days on which a call arrives, as week.Days writes them. A train's own days are its first
    // call's, so the rules above keep a published version's as they are. Calls that are already
    // stored are daily. An older build would shift and copy a train without its days, so it mustn't
    // start.
    db.step(
      "add_call_days",
      "alter table train_call add column days text not null default '1111111'",
    ).block_rollback(),

    // Postgres takes a version that's newer than its statistics to have one call. Any index that
    // begins with version_id then looks as good as any other, and the wrong one reads the whole
    // version. So it's left no choice: the primary key is only of use for finding a version's or a
    // train's calls, and this for a station's, which access.calls_at asks for by `version_id + 0`.
    db.step(
      "index_calls_at_station",
      """
        create index concurrently if not exists train_call_at_station
        on train_call (station, (version_id + 0))
        """,
    ),
    db.step(
      "drop_train_call_by_station",
      "drop index concurrently if exists train_call_by_station",
    ),

    // `pg_restore --clean` of an older backup drops the index by this name.
    db.step(
      "rename_train_call_at_station",
      "alter index train_call_at_station rename to train_call_by_station",
    ),
  ]
}
