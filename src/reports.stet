// A station's conflict report for one version, which is stored until something near it changes.
import error
import json { Json }
import server/cached
import server/db { Tx }
import ./access
import ./conflicts { Conflict }
import ./stations { Station }
import ./timetable { Call, StationCall, StationCode, TrainNumber, Window }

// These bound a report's time and its size, which both grow with the square of the calls.
const max_station_calls = 5_000
const max_conflicts = 50_000

pub data Report is Json {
  version_id: Int,
  station: StationCode,
  clearance_seconds: Window,
  conflicts: List<Conflict>,
}

fn calls_at(edit tx: Tx, version_id: Int, station: StationCode) -> List<StationCall> {
  tx.all<StationCall>("""
    select train, position, platform, arrival, departure from {access.calls_in(version_id)}
    where station = {station} order by train, position
    """)
}

// A report with too many conflicts is refused, since one that was cut short could pass for whole.
fn all_conflicts(calls: [StationCall], window: Window) -> List<Conflict> {
  require conflicts.are_sorted(calls)
  claim if succeeds { conflicts.is_report(calls, window, result) }

  found = conflicts.find(calls, window, max_conflicts + 1)
  if found.size > max_conflicts {
    fail error.new(422, "There are over {max_conflicts} conflicts.", code: "too_many_conflicts")
  }

  found
}

data ReportOf is Json { version_id: Int, station: StationCode }

// The cache forgets by owner, so each report is its own.
fn ReportOf.owner(self) -> Text { "{@version_id}/{@station}" }

ReportOf is cached.Question<Text> {
  name = "conflict_reports"
  ttl = 24h

  fn answer(self, _owner: Text, edit tx: Tx) -> Report {
    window = stations.find(edit tx, @station).clearance_seconds
    found = all_conflicts(calls_at(edit tx, @version_id, @station), window)
    Report {
      version_id: @version_id,
      station: @station,
      clearance_seconds: window,
      conflicts: found,
    }
  }
}

// Returns the stored report, or computes and stores it.
pub fn get(edit tx: Tx, version_id: Int, station: StationCode) -> Report {
  question = ReportOf { version_id, station }
  cached.get(edit tx, question.owner(), question)
}

// Follows an edit that has just been saved, at one of the train's old or new stations. `before` is
// all of the train's old calls. Returns true if it discarded the station's report, and fails if the
// station is now over its quota.
//
// The version and the station have to be locked. Otherwise two changes could each be harmless by
// what they saw, and together leave a stale report.
pub fn follow_edit(
  edit tx: Tx,
  version_id: Int,
  station: Station,
  train: TrainNumber,
  before: [Call],
) -> Bool {
  calls = calls_at(edit tx, version_id, station.code)
  if calls.size > max_station_calls {
    fail error.conflict(
      "A version may have at most {max_station_calls} calls at one station.",
      code: "station_full",
    )
  }

  is_discarded = conflicts.must_discard(
    station.clearance_seconds,
    others: calls.filter(call => call.train != train),
    before: timetable.calls_at(station.code, train, before),
    after: calls.filter(call => call.train == train),
  )
  if is_discarded {
    cached.forget<ReportOf, Text>(edit tx, ReportOf { version_id, station: station.code }.owner())
  }

  is_discarded
}

// For a change of window. That's rare, so it isn't worth finding just that station's reports.
pub fn discard_all(edit tx: Tx) { cached.forget_everyones<ReportOf, Text>(edit tx) }
