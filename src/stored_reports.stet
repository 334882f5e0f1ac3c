// Keeps each report until something near it changes.
import json { Json }
import server/cached
import server/db { Tx }
import ./discards
import ./eras
import ./reports { Report }
import ./stations { Station }
import ./timetable { StationCall, StationCode, TrainNumber, WeeklyCall }

data ReportOf is Json { version_id: Int, station: StationCode, era: Text }

// The cache forgets by owner, so each report is its own, in every era.
fn owner_of(version_id: Int, station: StationCode) -> Text { "{version_id}/{station}" }

ReportOf is cached.Question<Text> {
  name = "conflict_reports"
  ttl = 24h
  ends_at_changes = false  // Or any write to an account would end them all.

  fn answer(self, _owner: Text, edit tx: Tx) -> Report {
    claim if succeeds {
      any reports.compute(_, version, code) returned report {
        version == @version_id and code == @station and result == report
      }
    }

    reports.compute(edit tx, @version_id, @station)
  }
}

// Returns the stored report, or computes and stores it.
pub fn get(edit tx: Tx, version_id: Int, station: StationCode) -> Report {
  // It's stored under the present era, and the owner that `follow_edit` forgets.
  claim before cached.get<ReportOf, Text>(_, owner, asked) {
    owner == owner_of(version_id, station) and any eras.current(_, version, code) returned era {
      version == version_id and code == station and asked == ReportOf { version_id, station, era }
    }
  }

  era = eras.current(edit tx, version_id, station)
  cached.get(edit tx, owner_of(version_id, station), ReportOf { version_id, station, era })
}

// Follows an edit that has just been saved, at one of the train's old or new stations. `before` is
// all of the train's old calls, and `calls` is all of the station's now. Returns true if it
// discarded the station's report.
//
// The version and the station have to be locked. Otherwise two changes could each be harmless by
// what they saw, and together leave a stale report.
pub fn follow_edit(
  edit tx: Tx,
  version_id: Int,
  station: Station,
  train: TrainNumber,
  before: [WeeklyCall],
  calls: [StationCall],
) -> Bool {
  claim if succeeds { result == discards.is_due(station, train, before, calls) }
  claim if succeeds {
    result == any cached.forget<ReportOf, Text>(_, owner) returned _ {
      owner == owner_of(version_id, station.code)
    }
  }

  is_discarded = discards.is_due(station, train, before, calls)
  if is_discarded {
    cached.forget<ReportOf, Text>(edit tx, owner_of(version_id, station.code))
  }

  is_discarded
}

// For a change of window. That's rare, so it isn't worth finding just that station's reports.
pub fn discard_all(edit tx: Tx) { cached.forget_everyones<ReportOf, Text>(edit tx) }
