# Timetable Conflict Register

An HTTP service on Postgres that stores timetable versions, and reports each pair of calls that use one of a station's platforms too close together at some time in the week, even across midnight. A station's conflicts are stored until a nearby call or a clearance window changes.

## Running it

Build it with `stet build`, which writes tmp/main. It needs Postgres 14 or later, and creates its own tables. Any number of copies can share a database. A build from before trains had days won't start once this one has. Stop any that are still serving before you give a train days, since they'd ignore or lose them. Any older build that's still serving also loses its index of stations' calls, and slows down, so replace them all together.

    export ADMIN_TOKEN=$(openssl rand -hex 16)
    kit/bin/with-database tmp/main &

That starts a development database too. To use your own, set `DATABASE_URL` and run tmp/main by itself. It listens on `HOST` and `PORT`, or else on 127.0.0.1:8080. Once it's ready:

    api() { curl -s -H "Authorization: Bearer $ADMIN_TOKEN" -X "$1" "127.0.0.1:8080$2" ${3:+--json "$3"}; }

    api PUT /stations/YRK '{"clearance_seconds": 240}'
    api POST /versions '{"name": "May 2027"}'
    api PUT /versions/1/trains/101 '{"calls": [{"station": "YRK", "platform": "4", "arrival": "23:55:00", "departure": "23:58:00"}]}'
    api PUT /versions/1/trains/205 '{"calls": [{"station": "YRK", "platform": "4", "arrival": "23:41:00", "departure": "23:43:00"}]}'
    api POST /versions/1/trains/205/shift '{"seconds": 1200}'
    api GET /versions/1/stations/YRK/conflicts.csv

Train 205 now arrives at 00:01, so the sheet has one conflict, of 180 seconds.

Back up and restore the database with Postgres's own tools. Servers can keep running through a restore, and their reports are right as soon as it has finished. If an older build made the backup, restart one of them afterward so that it's migrated, since large versions are slow until then.

## Days of running

Save a train with `days` beside its `calls`, as in `"days": ["Fri", "Sun"]`. They're one to seven of `Mon`, `Tue`, `Wed`, `Thu`, `Fri`, `Sat` and `Sun`, in any order and with no repeats. Left out, they're all seven, even when you replace a train that had fewer. Trains that were stored before there were days run daily. A reply always lists days from Monday to Sunday.

The train makes one run for each of its days, every week. That's the day on which its first call arrives. Its times are then read in order: arrival, departure, next arrival and so on. Whenever one is earlier than the one before, midnight has passed, and Sunday is followed by Monday. So a Friday train that calls at 23:40–23:42 and then 00:10–00:12 makes its second call on Saturday.

**A time that's entered out of order puts the later calls a day on.** If a Monday train leaves one station at 08:05 and you give it 08:04 at the next, it gets there on Tuesday. That isn't refused, and the rest of its calls are compared with Tuesday's trains.

A shift moves every run round the week. So the days move when the first arrival crosses midnight, in either direction, and 86,400 seconds makes a Monday train a Tuesday one.

Two calls on one platform conflict if some run of one is closer than the window to some run of the other. The pair is in the report once, with the least distance over all their runs. Each of its calls has `days`: those on which that call arrives, for just the runs that conflict. In the spreadsheet they're the last two columns, `first_days` and `second_days`, written as `Mon Tue Fri`.

Add `?day=Sat` to either form of the report for just the conflicts that have `Sat` in either call's `days`, or whose two calls both hold the platform in the same second of a Saturday. Each is shown as in the week's report, so two trains that stand there together from Friday night are in Saturday's, with `days` of `Fri`. The JSON then also has `day`, and the download's name ends in `-Sat.csv`.

## What a report covers

The JSON report always has two counts, so that a station that's clear can be told from one whose trains were never entered. Both are 0 if no train calls. The spreadsheet has neither.

- `call_count` is how many calls the version has at the station, on all of its platforms, whether or not they conflict. A call counts once, however many days it runs.
- `train_count` is how many different trains make those calls. A train that calls twice counts once.

With `?day=Sat`, they count only the calls that arrive at this station on a Saturday, on any of their runs, and the trains that make them. That may not be the day on which the train set out. A train that stands there from Friday night isn't counted for Saturday, even if one of Saturday's conflicts names it. So a day may have a conflict beside counts of 0.

They're counted afresh for each request, so they follow every edit, whatever its `discarded_reports`.

## Routes

Each needs a bearer token, apart from `GET /healthz`. All planners share all stations and versions.

| Route | What it does |
|-|-|
| `POST /accounts` | Staff add an account, with a `name` and a `role` of `planner` or `staff`. `ADMIN_TOKEN` is staff |
| `POST /accounts/:id/token` | Staff get an account a new token, which ends its last one. Account 1 gets 409, since it signs in by `ADMIN_TOKEN` alone. To end that token, change the setting and restart every copy |
| `PUT /stations/:code` | Adds a station, or changes its `clearance_seconds`, for every version |
| `GET /stations` | Lists stations |
| `POST /versions` | Adds a draft with a `name`. With `copy_of`, it starts with that version's trains |
| `GET /versions`, `GET /versions/:id` | Lists versions, or shows one |
| `POST /versions/:id/publish` | Publishes a draft. Edits to its trains then get 409 |
| `GET /versions/:id/trains` | Lists train numbers |
| `GET`, `PUT`, `DELETE /versions/:id/trains/:number` | Shows, saves or removes a train with its `days` and all of its `calls` |
| `POST /versions/:id/trains/:number/shift` | Moves all of its runs round the week by `seconds`, which may be negative |
| `GET /versions/:id/stations/:code/conflicts` | The station's report, for the week or one `?day=`, with its `call_count` and `train_count`. Each conflict has its `first` and `second` calls and their `distance_seconds` |
| `GET /versions/:id/stations/:code/conflicts.csv` | The same conflicts, as a spreadsheet |

An edit replies with the train's `calls` and `days`, which are empty once it's removed, and the stations in `discarded_reports`. Send an `Idempotency-Key` header to retry a write safely. A list has `items`, and a `next` to pass as `?after=` if there are more.

- Times run from `00:00:00` to `23:59:59`, and a window from 1 to 86,400 seconds.
- A train's number is a whole number of up to nine digits, and it has 1 to 200 calls, at stations that have been added.
- Station codes and platforms are 1 to 16 capital letters or digits. A platform has no leading zero, so `0` is one and `01` isn't.
- A version may have 5,000 calls at one station, and each counts once whatever its days. A report of over 50,000 conflicts in the whole week gets 422, even with `?day=`, and is never cut short.

## What's proved

The proofs cover what the service works out from the trains and windows that it has loaded. They don't see inside SQL or the libraries. So it's only tested that the right rows are loaded and saved, that locks are really taken and hold, and that a discarded report is really gone. So is the way from a request to these rules, and from their answers to the reply.

**Reports**
- The distance between two calls is the shortest time, round the week, between one holding its platform and the other holding its own. If both are daily, only the time of day matters.
- Moving two calls by the same amount changes neither their distance nor whether they conflict, so midnight makes no difference.
- A report has every pair of calls on one platform that's closer than the window, and no other. So two trains that are on one platform at once are always in it.
- Each pair is there once, with its distance, in order of both train numbers and then of the calls' places in their trains. So all the conflicts between two trains are together.
- A report is refused for its size only if it would have over 50,000 conflicts.
- Each call in a conflict shows the days of just the runs that conflict, from Monday to Sunday, and has at least one.
- Picking out a day keeps exactly the conflicts that show that day, or whose runs are on the platform together in a second of it, unchanged and in order. So if two calls hold one platform in the same second, that day's report has their conflict.
- `call_count` and `train_count` are exact, for the week or a day, and are 0 only if there's no call to count. If every call is daily, each day's counts are the week's.

**Edits**
- Numbering a train's calls to store them, and putting them back in order, loses, repeats and reorders none. That an edit passes all of its new calls to that step is only tested.
- A train's first call is on the train's own days. Each later call arrives at the first such time of day after the train left the one before.
- A shift moves every arrival and departure round the week by just that many seconds. It changes nothing else, and the opposite shift undoes it.

**Stored reports**
- An edit is checked at every station where the train called before, or calls now. It discards that station's report exactly when an old or a new call is within the window of another, by the time of day.
- A report that an edit keeps has the conflicts that would be computed afresh, whatever the edit did to the days. That assumes that no other train changed meanwhile, and that the train's stored calls were numbered with no gaps.
- A change of window discards every stored report, but that's only tested. What's proved is just that the step which discards them runs whenever the step which saves the window reports a change.

**Every route, including any that's added later**
- A train is only saved after its version has been locked and found to be a draft. The edit is only checked against windows that it has locked.
- A version is only copied after it has been locked, and `POST /versions` only copies it into a new version.
- The service's own code only writes to the database in the six functions that src/main.stet lists.
- Each route but the health check asks for a caller who is signed in.

## What's checked at run time

- Postgres refuses any insert, update, delete or truncate of a published version's trains or calls, with their days, and refuses to delete it, renumber it or make it a draft again. That goes for any program that leaves the triggers in place.
- Postgres refuses to store a token for account 1, whichever route or build asks.
- A train that's saved has its calls at positions 1, 2 and so on, and reads back as it was written.
- A station's calls were loaded in order, whenever a report is computed.

## What's only tested

- The SQL, the cache, how days are spelled and stored, copying a version, which train an edit saves and with which calls, which day a report is picked out for, what else each route passes to the proved functions, and the replies. The server is compared with a plain model over generated edits, copies, publishings and windows, with any days, times to the second and stays of up to a day. That compares every version's trains, its reports for the week and for a day as JSON and CSV, their counts, and each edit's `discarded_reports`.
- That reports follow a restore, on running servers, even if they were read while it was under way. The model's actions include restores, and test/restores.py uses pg_dump. No test restores Postgres's own files, or a template database.
- That the calls which are counted are of that version and station alone, and of the same moment as the report's conflicts.
- That trains which an older build stored run daily, published ones too.
- That reports follow edits which race with each other or with a change of window, on one server or two. That an edit doesn't land after its version is published, that a copy has all or none of an edit, and that an edit is all or nothing through crashes and lost replies.
- That writes which wait for a lock don't use up the database's connections, so other planners carry on, and that a later edit doesn't overtake them.
- That a version's saves on one server land in the order that they arrived, over generated waits for the version and for signing in, with some saves timing out. slow/order_of_saves.py tries it on real cores, and is run by hand.
- That edits and reports read as little in a new copy as in its source, whatever Postgres's statistics say. slow/full_versions.py times them at full size, and is run by hand.
- That large edits which are made at once are all saved. slow/full_versions.py does that at full size too.
- Signing in, including that only the present `ADMIN_TOKEN` signs in as account 1, and that a token which an older build gave it has ended.
- Which routes are for staff alone, and the other limits above. Copying a million calls is tested by slow/largest_copy.py, which is run by hand.
