# Timetable Conflict Register

An HTTP service on Postgres that stores timetable versions, and reports each pair of calls that use one of a station's platforms too close together, even across midnight. A station's report is stored until a nearby call or a clearance window changes.

## Running it

Build it with `stet build`, which writes tmp/main. It needs Postgres 14 or later, and creates its own tables. Any number of copies can share a database.

    export ADMIN_TOKEN=$(openssl rand -hex 16)
    kit/bin/with-database tmp/main &

That starts a development database too. To use your own, set `DATABASE_URL` and run tmp/main by itself. It listens on `HOST` and `PORT`, or else on 127.0.0.1:8080. Once it's ready:

    api() { curl -s -H "Authorization: Bearer $ADMIN_TOKEN" -X "$1" "127.0.0.1:8080$2" ${3:+--json "$3"}; }

    api PUT /stations/YRK '{"clearance_seconds": 240}'
    api POST /versions '{"name": "May 2027"}'
    api PUT /versions/1/trains/101 '{"calls": [{"station": "YRK", "platform": "4", "arrival": "23:55:00", "departure": "23:58:00"}]}'
    api PUT /versions/1/trains/205 '{"calls": [{"station": "YRK", "platform": "4", "arrival": "23:41:00", "departure": "23:43:00"}]}'
    api POST /versions/1/trains/205/shift '{"seconds": 1200}'
    api GET /versions/1/stations/YRK/conflicts.csv

Train 205 now arrives at 00:01, so the sheet has one conflict, of 180 seconds.

## Routes

Each needs a bearer token, apart from `GET /healthz`. All planners share all stations and versions.

| Route | What it does |
|-|-|
| `POST /accounts` | Staff add an account, with a `name` and a `role` of `planner` or `staff`. `ADMIN_TOKEN` is staff |
| `POST /accounts/:id/token` | Staff get an account a new token, which ends its last one |
| `PUT /stations/:code` | Adds a station, or changes its `clearance_seconds`, for every version |
| `GET /stations` | Lists stations |
| `POST /versions` | Adds a draft with a `name`. With `copy_of`, it starts with that version's trains |
| `GET /versions`, `GET /versions/:id` | Lists versions, or shows one |
| `POST /versions/:id/publish` | Publishes a draft. Edits to its trains then get 409 |
| `GET /versions/:id/trains` | Lists train numbers |
| `GET`, `PUT`, `DELETE /versions/:id/trains/:number` | Shows, saves or removes a train with all of its `calls` |
| `POST /versions/:id/trains/:number/shift` | Moves all of its calls by `seconds`, which may be negative |
| `GET /versions/:id/stations/:code/conflicts` | The station's report. Each conflict has its `first` and `second` calls and their `distance_seconds` |
| `GET /versions/:id/stations/:code/conflicts.csv` | The same, as a spreadsheet |

An edit replies with the train's `calls`, and the stations in `discarded_reports`. Send an `Idempotency-Key` header to retry a write safely. A list has `items`, and a `next` to pass as `?after=` if there are more.

- Times run from `00:00:00` to `23:59:59`, and a window from 1 to 86,400 seconds.
- A train's number is a whole number of up to nine digits, and it has 1 to 200 calls, at stations that have been added.
- Station codes and platforms are 1 to 16 capital letters or digits. A platform has no leading zero, so `0` is one and `01` isn't.
- A version may have 5,000 calls at one station. A report of over 50,000 conflicts gets 422, and is never cut short.

## What's proved

- The distance between two calls is that of the closest two seconds for which they hold their platforms. It's the same wherever on the clock they're moved together, so midnight makes no difference.
- Given a station's calls and window, a computed report has every pair on one platform that's closer than the window, and no other. Each is there once, with its distance, in order of train number. Two trains that are on one platform in the same second are always in it.
- Given a train's old and new calls at a station and the others there, the decision is to discard exactly when an old or a new call is within the window of another call. When it's to keep the report, that equals the one that would be computed afresh.
- A shifted time has moved by just that many seconds, modulo one day.

## What's only tested, or checked at run time

- Loading the right calls for those functions, acting on the decision to discard, discarding at a change of window, and writing a report as JSON or CSV. The server is compared with a plain model over generated edits.
- That reports follow edits which race with each other or with a change of window, on one server or two, and that an edit is all or nothing through crashes and lost replies.
- That a published version's trains don't change, who may call each route, and the limits above.
- That a station's calls were loaded in order is checked whenever a report is computed.
