# Timetable Conflict Register

This is an HTTP service for railway timetable planners. They store each draft or published timetable in it as a *version*, which holds trains and their *calls* at stations. Each station has a *clearance window*, the least time that's allowed between one train leaving a platform and the next arriving on it.

The service gives each station a report of every pair of calls that use one platform too close together, at any time in the week and even across midnight. Planners read it as JSON, or download it as a spreadsheet for the working group. A report is stored until a nearby call or a window changes, so it always follows their edits.

## Getting a report

You need Stet, curl and Postgres 14 or later. From this folder, build the service and start it with a development database, which keeps its data between runs. The example takes that to be empty, so that its version is number 1.

    stet build
    export ADMIN_TOKEN=$(openssl rand -hex 16)
    kit/bin/with-database tmp/main &
    until curl -sf -o /dev/null 127.0.0.1:8080/healthz; do sleep 1; done

Give York a window of four minutes, add a version with two trains, and shift the second by 20 minutes.

    api() { curl -s -H "Authorization: Bearer $ADMIN_TOKEN" -X "$1" "127.0.0.1:8080$2" ${3:+--json "$3"}; echo; }

    api PUT /stations/YRK '{"clearance_seconds": 240}'
    api POST /versions '{"name": "May 2027"}'
    api PUT /versions/1/trains/101 '{"calls": [{"station": "YRK", "platform": "4", "arrival": "23:55:00", "departure": "23:58:00"}]}'
    api PUT /versions/1/trains/205 '{"calls": [{"station": "YRK", "platform": "4", "arrival": "23:41:00", "departure": "23:43:00"}]}'
    api POST /versions/1/trains/205/shift '{"seconds": 1200}'

Then download York's report.

    api GET /versions/1/stations/YRK/conflicts.csv

Train 205 now arrives at 00:01, three minutes after train 101 has left, so the sheet has one conflict.

```csv
station,platform,first_train,first_position,first_arrival,first_departure,second_train,second_position,second_arrival,second_departure,distance_seconds,clearance_seconds,first_days,second_days
YRK,4,101,1,23:55:00,23:58:00,205,1,00:01:00,00:03:00,180,240,Mon Tue Wed Thu Fri Sat Sun,Mon Tue Wed Thu Fri Sat Sun
```

A call's `position` is its place in its train, from 1. The distance is the shortest time between one call holding the platform and the other holding it, and is 0 if they overlap.

To use a database of your own, set `DATABASE_URL` and run tmp/main by itself. It creates its own tables, and any number of servers can share them. It listens on `HOST` and `PORT`, or else on 127.0.0.1:8080. It won't start without an `ADMIN_TOKEN` of at least 16 bytes.

## Days of running

Save a train with `days` beside its `calls`, as in `"days": ["Fri", "Sun"]`. They're one to seven of `Mon`, `Tue`, `Wed`, `Thu`, `Fri`, `Sat` and `Sun`, in any order and with no repeats. Left out, they're all seven, even when you replace a train that had fewer. Trains that were stored before there were days run daily. A reply always lists days from Monday to Sunday.

The train makes one run for each of its days, every week. That's the day on which its first call arrives. Its times are then read in order: arrival, departure, next arrival and so on. Whenever one is earlier than the one before, midnight has passed, and Sunday is followed by Monday. So a Friday train that calls at 23:40–23:42 and then 00:10–00:12 makes its second call on Saturday.

**A time that's entered out of order puts the later calls a day on.** If a Monday train leaves one station at 08:05 and you give it 08:04 at the next, it gets there on Tuesday. That isn't refused, and the rest of its calls are compared with Tuesday's trains.

A shift moves every run round the week. So the days move when the first arrival crosses midnight, in either direction, and 86,400 seconds makes a Monday train a Tuesday one.

Two calls on one platform conflict if some run of one is closer than the window to some run of the other. The pair is in the report once, with the least distance over all their runs. Each of its calls has `days`: those on which that call arrives, for just the runs that conflict. In the spreadsheet they're the last two columns, `first_days` and `second_days`, written as `Mon Tue Fri`.

Add `?day=Sat` to either form of the report for just the conflicts that have `Sat` in either call's `days`, or whose two calls both hold the platform in the same second of a Saturday. Each is shown as in the week's report, so two trains that stand there together from Friday night are in Saturday's, with `days` of `Fri`. The JSON then also has `day`, and the download's name ends in `-Sat.csv`.

## What a report covers

The JSON report always has two counts, so that a station that's clear can be told from one whose trains were never entered. Both are 0 if no train calls. The spreadsheet has neither.

- `call_count` is how many calls the version has at the station, on all of its platforms, whether or not they conflict. A call counts once, however many days it runs.
- `train_count` is how many different trains make those calls. A train that calls twice counts once.

With `?day=Sat`, they count only the calls that arrive at this station on a Saturday, on any of their runs, and the trains that make them. That may not be the day on which the train set out. A train that stands there from Friday night isn't counted for Saturday, even if one of Saturday's conflicts names it. So a day may have a conflict beside counts of 0.

They're counted afresh for each request, so they follow every edit, whatever its `discarded_reports`.

## Routes

Each route needs a bearer token, apart from `GET /healthz`. All planners share all stations and versions.

| Route | What it does |
|-|-|
| `POST /accounts` | Staff add an account, with a `name` and a `role` of `planner` or `staff`. `ADMIN_TOKEN` is staff |
| `POST /accounts/:id/token` | Staff get an account a new token, which ends its last one. Account 1 gets 409, since it signs in by `ADMIN_TOKEN` alone. To end that token, change the setting and restart every copy |
| `PUT /stations/:code` | Adds a station, or changes its `clearance_seconds`, for every version |
| `GET /stations` | Lists stations |
| `POST /versions` | Adds a draft with a `name`. With `copy_of`, it starts with that version's trains |
| `GET /versions`, `GET /versions/:id` | Lists versions, or shows one |
| `POST /versions/:id/publish` | Publishes a draft. Edits to its trains then get 409 |
| `GET /versions/:id/trains` | Lists train numbers |
| `GET`, `PUT`, `DELETE /versions/:id/trains/:number` | Shows, saves or removes a train with its `days` and all of its `calls` |
| `POST /versions/:id/trains/:number/shift` | Moves all of its runs round the week by `seconds`, which may be negative |
| `GET /versions/:id/stations/:code/conflicts` | The station's report, for the week or one `?day=`, with its `call_count` and `train_count`. Each conflict has its `first` and `second` calls and their `distance_seconds` |
| `GET /versions/:id/stations/:code/conflicts.csv` | The same conflicts, as a spreadsheet |

An edit replies with the train's `calls` and `days`, which are empty once it's removed, and the stations in `discarded_reports`. Send an `Idempotency-Key` header to retry a write safely. A list has `items`, and a `next` to pass as `?after=` if there are more. Add `?limit=` for shorter pages.

## Limits

- Times run from `00:00:00` to `23:59:59`, and a window from 1 to 86,400 seconds.
- A train's number is a whole number of up to nine digits, and it has 1 to 200 calls, at stations that have been added.
- Station codes and platforms are 1 to 16 capital letters or digits. A platform has no leading zero, so `0` is one and `01` isn't.
- A version may have 5,000 calls at one station, and each counts once whatever its days. A report of over 50,000 conflicts in the whole week gets 422, even with `?day=`, and is never cut short.

Writes that wait for one version, or for a copy, don't hold up reports or other versions. But a `PUT /stations` can. It waits for the edits that are under way in any version, and later edits wait for it. A server has 14 database connections for this work, and each version that has an edit waiting or under way takes one, as does the `PUT /stations`. **So once about a dozen versions have edits waiting behind it, every report on that server waits too.** With 14 versions an unrelated report has taken 18 seconds, and with 8 it came at once.

## Upgrades and restores

When you upgrade, replace all of the servers together. An older build that's still serving loses its index of stations' calls, and slows down. A build from before trains had days won't start once this one has. Stop any that are still serving before you give a train days, since they'd ignore or lose them.

Back up and restore the database with Postgres's own tools. Servers can keep running through a restore, and their reports are right as soon as it has finished. Until then a request may fail, or see only the rows that have been loaded. If an older build made the backup, restart one server afterward so that it's migrated, since large versions are slow until then.

## What's proved

The proofs cover what the service works out from the trains and windows that it has loaded. They don't see inside SQL or the libraries.

**A report has the right conflicts.** It has every pair of calls on one platform that's closer than the window, and no other. Each pair is there once, in order of train numbers, with its true distance round the week and the days of just the runs that conflict. Moving two calls by the same amount changes neither their distance nor whether they conflict, so midnight makes no difference. A report is refused for its size only if it would have over 50,000 conflicts.

**A day's report and the counts are exact.** Picking out a day keeps just the conflicts that belong to it, unchanged and in order. So two calls that hold one platform in the same second are in that day's report. The counts are those of the calls that were loaded, for the week or for a day.

**A train keeps its calls and days.** Numbering its calls to store them, and putting them back in order, loses, repeats and reorders none. Each call falls on the day that its train's days and times give. A shift moves every time round the week by just that many seconds, and the opposite shift undoes it.

**An edit discards the right reports.** It's checked at every station where the train called before or calls now. It discards a report exactly when an old or a new call is within the window of another, by the time of day. A report that it keeps has the conflicts that would be computed afresh, provided that no other train changed meanwhile and the train's stored calls were numbered with no gaps.

**Every route takes the same precautions,** including any that's added later. Each but the health check asks for a caller who is signed in. A version is locked before it's copied, and is locked and found to be a draft before one of its trains is saved. A station is locked before an edit is judged by its window. That those locks hold is only tested. Only the six functions that src/main.stet lists write to the database.

## What's checked as it runs

Postgres refuses any change to a published version's trains, and refuses to delete that version, renumber it or make it a draft again. That goes for any program that leaves the triggers in place. It also refuses to store a token for account 1.

The service checks that a train which it saves has its calls at positions 1, 2 and so on, and reads back as it was written. Before it computes a report, it checks that the calls were loaded in order.

## What's only tested

**The way from a request to its reply is tested.** That includes the SQL, which rows are loaded and saved, what each route passes to the proved functions, copying, and the spreadsheet. The server is compared with a plain model over generated edits, copies, publishings, windows and restores. Signing in, staff's routes and the limits have tests of their own.

**It's tested that a discarded report is really gone,** and that a change of window or a restore discards them all. Restores are tested with pg_dump, but not from Postgres's own files or a template database. Upgrades are tested on rows as older builds stored them.

**It's tested that the locks hold.** Edits race with each other, with copies, with publishing and with changes of window. Reports follow edits on a second server, and their counts are of the same moment as their conflicts. An edit is all or nothing through crashes and lost replies.

**The order of saves and the waiting are tested.** A version's saves on one server land in the order that they arrived, even when some time out. Other planners carry on while writes wait, up to the limit above.

**Size and speed are tested.** Scripts run the largest report and the largest edit, and several large edits at once. They also check that a new copy is as cheap to work in as its source.

## Running the checks

    stet prove --thorough
    stet test --thorough --scripts

The server's tests are in src/scenes/, with a file for each subject, and the scripts that run the built program are in test/. Those in slow/ take some minutes, so they're run by hand, with `slow/run.sh` after `stet build`. They copy and edit versions of a million calls, and try the order of saves on real cores. NOTES.md lists the rules that must always hold.
