// A station's conflict report for one version, which is stored until something near it changes.
import error
import json { Json }
import server/cached
import server/db { Tx }
import ./conflicts { Conflict }
import ./discards
import ./entries { Entry }
import ./eras
import ./station_calls
import ./stations { Station }
import ./timetable { StationCall, StationCode, TrainNumber, WeeklyCall, Window }
import ./week { Day }

// This bounds a report's size, which grows with the square of the calls.
pub const max_conflicts = 50_000

pub data Report is Json {
  version_id: Int,
  station: StationCode,
  clearance_seconds: Window,
  day: Day? = none,
  conflicts: List<Entry>,
}

// A day's report is taken from the whole week's, which is the only one that's stored.
pub fn Report.on_day(take self, day: Day) -> Report {
  Report { ..self, day, conflicts: entries.on_day(@conflicts, day) }
}

// A report with too many conflicts is refused, since one that was cut short could pass for whole.
pub fn all_conflicts(calls: [StationCall], window: Window) -> List<Conflict> {
  require conflicts.are_sorted(calls)
  claim if succeeds { conflicts.is_report(calls, window, result) }
  claim fails == (conflicts.find(calls, window, 50_001).size == 50_001)

  found = conflicts.find(calls, window, max_conflicts + 1)
  if found.size > max_conflicts {
    fail error.new(422, "There are over {max_conflicts} conflicts.", code: "too_many_conflicts")
  }

  found
}

data ReportOf is Json { version_id: Int, station: StationCode, era: Text }

// The cache forgets by owner, so each report is its own, in every era.
fn owner_of(version_id: Int, station: StationCode) -> Text { "{version_id}/{station}" }

ReportOf is cached.Question<Text> {
  name = "conflict_reports"
  ttl = 24h
  ends_at_changes = false  // Or any write to an account would end them all.

  fn answer(self, _owner: Text, edit tx: Tx) -> Report {
    // It's the report of this version's calls at this station, under this station's window.
    claim if succeeds {
      any station_calls.load(_, version_id, code) returned calls {
        version_id == @version_id
          and code == @station
          and result.version_id == @version_id
          and any all_conflicts(_, _) returned found {
            conflicts.is_report(calls, result.clearance_seconds, found)
              and result.conflicts == entries.of(found, result.clearance_seconds)
          }
      }
    }

    claim if succeeds {
      any stations.find(_, code) returned station {
        code == @station
          and result.station == code
          and result.clearance_seconds == station.clearance_seconds
      }
    }

    window = stations.find(edit tx, @station).clearance_seconds
    found = all_conflicts(station_calls.load(edit tx, @version_id, @station), window)
    Report {
      version_id: @version_id,
      station: @station,
      clearance_seconds: window,
      conflicts: entries.of(found, window),
    }
  }
}

// Returns the stored report, or computes and stores it.
pub fn get(edit tx: Tx, version_id: Int, station: StationCode) -> Report {
  // It's stored under the present era, and the owner that `follow_edit` forgets.
  claim before cached.get<ReportOf, Text>(_, owner, asked) {
    owner == owner_of(version_id, station) and any eras.current(_, version, code) returned era {
      version == version_id and code == station and asked == ReportOf { version_id, station, era }
    }
  }

  era = eras.current(edit tx, version_id, station)
  cached.get(edit tx, owner_of(version_id, station), ReportOf { version_id, station, era })
}

// Follows an edit that has just been saved, at one of the train's old or new stations. `before` is
// all of the train's old calls. Returns true if it discarded the station's report, and fails if the
// station is now over its quota.
//
// The version and the station have to be locked. Otherwise two changes could each be harmless by
// what they saw, and together leave a stale report.
pub fn follow_edit(
  edit tx: Tx,
  version_id: Int,
  station: Station,
  train: TrainNumber,
  before: [WeeklyCall],
) -> Bool {
  claim if succeeds {
    any station_calls.load(_, version, code) returned calls {
      version == version_id
        and code == station.code
        and result == discards.is_due(station, train, before, calls)
    }
  }

  claim if succeeds {
    result == any cached.forget<ReportOf, Text>(_, owner) returned _ {
      owner == owner_of(version_id, station.code)
    }
  }

  calls = station_calls.load(edit tx, version_id, station.code)
  station_calls.check_limit(calls)

  is_discarded = discards.is_due(station, train, before, calls)
  if is_discarded {
    cached.forget<ReportOf, Text>(edit tx, owner_of(version_id, station.code))
  }

  is_discarded
}

// For a change of window. That's rare, so it isn't worth finding just that station's reports.
pub fn discard_all(edit tx: Tx) { cached.forget_everyones<ReportOf, Text>(edit tx) }
