// Who is calling, and which rows they may reach. A statement takes each table from one of these
// functions, and package.stet says which modules may call those that allow a write.

import json { Json }
import keys
import sql { Row }
import server/auth
import server/http { Staff }
import server/row_ids
import server/tables

// ## Callers
// Anyone who is signed in may work on every timetable. Staff also manage the accounts.

// In order of rank, since the library knows a role by its number.
pub type Role = planner | staff
pub Role is Json
pub Role is Row

// The first migration adds this account, which is staff. The database won't store a token for it.
pub const admin_id = 1

data TokenOwner is Row { id: Int, role: Role }

// The admin's token is a setting. Every other is stored, as its hash.
pub fn sign_in(request: http.SignInRequest, admin_token: keys.Key) -> auth.SignIn<Text> {
  proof = auth.verify_key("ADMIN_TOKEN", request.bearer(), admin_token) catch e {
    return auth.key_unavailable(e)
  }

  if proof is not none {
    return auth.by_proof_lookup(proof, _ => :found("{admin_id}", Int(Role.staff)))
  }

  auth.by_hash(request.bearer(), hash => {
    owner = Accounts.whole().find_by_token<TokenOwner>("token_hash", hash) else return :unknown
    :found("{owner.id}", Int(owner.role))
  })
}

// ## Tables
// An account is its holder's. The rest are shared by all planners.

pub type Accounts {}

Accounts is tables.OfMember {
  name = "account"
  member_column = "id"
}

pub fn accounts_for_staff(staff: Staff<Text>) -> sql.Writable<Accounts, sql.Everyone> {
  Accounts.whole().for_staff(staff)
}

pub type Stations {}

Stations is tables.Shared {
  name = "station"
  fixed = ["code"]
}

pub fn stations() -> sql.Rows<Stations> { Stations.rows().read_only() }
pub fn writable_stations() -> sql.Writable<Stations, sql.Everyone> { Stations.rows() }

pub type Versions {}
Versions is tables.Shared { name = "timetable_version" }

pub Versions is row_ids.Table {
  Key = Int
  fn column() -> row_ids.Column { Versions.whole().ids_in("id") }
}

pub fn versions() -> sql.Rows<Versions> { Versions.rows().read_only() }
pub fn writable_versions() -> sql.Writable<Versions, sql.Everyone> { Versions.rows() }

pub type Trains {}

Trains is tables.Shared {
  name = "train"
  fixed = ["version_id", "number"]
}

pub type Calls {}

Calls is tables.Shared {
  name = "train_call"
  fixed = ["version_id", "train"]
}

pub fn trains_in(version_id: Int) -> sql.Rows<Trains> {
  Trains.rows().where("version_id = {version_id}").read_only()
}

pub fn calls_in(version_id: Int) -> sql.Rows<Calls> {
  Calls.rows().where("version_id = {version_id}").read_only()
}

// Always pick out a station's calls by this. Postgres takes a version that's newer than its
// statistics to have one call, so it might choose the primary key, and read the whole version. The
// `+ 0` rules that out, and matches the index of stations' calls, which is on (station,
// version_id + 0).
pub fn is_at_station(version_id: Int, station: Str) -> sql.Fragment<Calls> {
  "station = {station} and version_id + 0 = {version_id}"
}

pub fn calls_at(version_id: Int, station: Str) -> sql.Rows<Calls> {
  Calls.rows().where("{is_at_station(version_id, station)}").read_only()
}

pub fn writable_trains() -> sql.Writable<Trains, sql.Everyone> { Trains.rows() }
pub fn writable_calls() -> sql.Writable<Calls, sql.Everyone> { Calls.rows() }
