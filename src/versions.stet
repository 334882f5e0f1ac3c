// Timetable versions. Each begins as a draft, and may then be published.
import error
import json { Json }
import sql { Row }
import server/db { Page, Tx }
import server/db_group
import server/http { Created, SignedIn }
import server/owned
import server/row
import server/row_ids { Id }
import server/verbs { Verbs }
import ./access { Versions }

pub fn add_routes(edit router: http.Router<Text>) {
  // Copying a version of a million calls has taken 21 to 38 seconds, and the usual limit is 30.
  router.with(http.Options { time_limit: 5m }, slow => slow.change("POST /versions", add_version))
  router.read("GET /versions", list_versions)
  router.read("GET /versions/:id", show_version)
  router.change("POST /versions/:id/publish", publish)
}

type Status = draft | published
Status is Json, Row

data Version is Json, Row { id: Id<Versions>, name: Text, status: Status }

type Name = Text where 1 <= it.char_count() <= 200
data NewVersion is Json { name: Name, copy_of: Int? = none }

// Returns true if `POST /versions` with this body would copy a version, which can take long.
pub fn asks_for_copy(body: [u8]) -> Bool {
  new = json.decode<NewVersion>(body) catch _ { return false }
  new.copy_of is not none
}

fn add_version(_: SignedIn<Text>, edit tx: Tx, new: NewVersion) -> Created<Version> {
  // A copy's trains only go into a version whose id is new.
  claim before copy_trains(_, _, new_id) { db_group.next_id(_, _) returned new_id }

  // The source is locked, so that no edit comes between copying its trains and their calls.
  if new.copy_of is some(source_id) { _ = lock(edit tx, source_id) }

  id = db_group.next_id(edit tx, "timetable_version (id)")
  version = row.required(tx.execute_one<Version>("""
    insert into {access.writable_versions()} (id, name, status) values ({id}, {new.name}, 'draft')
    returning *
    """))
  if new.copy_of is some(source_id) { copy_trains(edit tx, source_id, id) }
  Created(version)
}

// Nobody else can see the new version yet, so it needs no lock and has no reports to discard.
fn copy_trains(edit tx: Tx, source_id: Int, new_id: Int) {
  tx.execute("""
    insert into {access.writable_trains()} (version_id, number)
    select {new_id}, number from {access.trains_in(source_id)}
    """)
  tx.execute("""
    insert into {access.writable_calls()}
      (version_id, train, position, station, platform, arrival, departure, days)
    select {new_id}, train, position, station, platform, arrival, departure, days
    from {access.calls_in(source_id)}
    """)
}

fn list_versions(_: SignedIn<Text>, paging: owned.Wanted<100>) -> Page<Version> {
  db.page<Version>(access.versions(), "id", paging.page())
}

fn show_version(_: SignedIn<Text>, id: Int) -> Version {
  error.found(db.find<Version>(access.versions(), id))
}

fn publish(_: SignedIn<Text>, edit tx: Tx, id: Int) -> Version {
  error.found(
    tx.execute_one<Version>(
      "update {access.writable_versions()} set status = 'published' where id = {id} returning *"
    )
  )
}

pub fn check_exists(edit tx: Tx, id: Int) {
  _ = error.found(tx.find<Version>(access.versions(), id))
}

fn lock(edit tx: Tx, id: Int) -> Version {
  error.found(tx.find_for_update<Version>(access.writable_versions(), id))
}

// Has a version's edits take turns, so that each sees the calls that the others saved. It also
// keeps the version from being published until the transaction ends.
pub fn lock_draft(edit tx: Tx, id: Int) {
  if lock(edit tx, id).status is :published {
    fail error.conflict("A published version can't be edited.", code: "published")
  }
}
