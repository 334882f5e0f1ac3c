# Notes

## Rules that must always hold
1. A station's report has every pair of calls that are on one platform closer together than its clearance window at some time in the week, and no other pair. Midnight makes no difference: a departure at 23:58 on Sunday and an arrival at 00:01 on Monday are three minutes apart. So shifting every train by the same amount changes neither the pairs nor their distances, and where every train runs daily, the times of day alone give the report.
2. Each conflicting pair is in a report once, however many days it conflicts on. Its `first` is the call of the lower train number, or of the lower `position` if both are one train's. Pairs are ordered by the first's train, the second's train, the first's position and then the second's, all as numbers, so two trains' conflicts are together.
3. If two calls hold one platform at the same second, that day's report has their conflict.
4. A report counts its own version's calls at its own station, and no others, as they were at the same moment as its conflicts. Where every train runs daily, each day's counts are the week's.
5. The report that I read or download, for the week or one day, is the one that would be computed afresh, and so are its counts. That holds after any edit, even of only the days or of a time at another station, after a change of window, and after a restore from backup.
6. An edit changes a train, its days and all of its calls together, or not at all, and changes no other train or version.
7. A version's edits take turns. On one server they take effect in the order that they arrived, whichever others time out, and an edit has arrived once the server has read all of it. So of the saves of one train that got 200 from one server, the last to arrive is kept, whoever sent it, and shifts add up.
8. A write's reply is true, however long it has waited: 200 means that it was saved, and a 503 for waiting means that it wasn't.
9. A published version stays published, and its trains and their days never change.
10. A copy has its source's trains and their days as they were at one moment, and never part of an edit.
11. However many writes are waiting for one version or for a copy, I can still read reports and edit other versions.
12. Nothing but the present `ADMIN_TOKEN` signs in as account 1.

## Other rules
- A call holds its platform from its arrival to its departure, both included. If the departure is the earlier time of day, the train stands over midnight.
- A train can conflict with itself: two of its calls on one platform are reported like any other pair, on the same run or different ones. A call never conflicts with itself, even on another run.
- A train's calls are kept in the order that they were sent. A time that equals the one before it is on the same day. A run may last over a week, and then goes on round it.
- `"days": null` and an empty `?day=` get 400. A query parameter that a route doesn't have, such as `?days=Sat`, is ignored.
- In a spreadsheet, a platform that looks like a number, such as 1E5, is marked as text. A code that looks like a date, such as MAR12, isn't.
- The nearby call that makes an edit discard a report may be on any of the station's platforms, and on any day. An edit that changes nothing, such as a shift by 0 seconds, is judged like any other.
- A station's window applies to published versions too, so changing it changes their reports.
- Several versions may be published. Versions and stations are never deleted.
- Stored reports are in each server's memory, for up to a day, and a restart of Postgres discards them. No other program may write to the tables, since that needn't discard them.
- Each copy of a million calls takes about 130 MB. From the moment that it's made, its edits and reports take about as long as its source's, however many versions there are, and with no upkeep by hand.
- A version's edits wait while it's being copied. Each server makes up to four copies at once, and a copy that has begun has 5 minutes.
- A write that has waited 30 seconds normally gets 503. When many time out together, one may go on waiting, and be saved in its turn: one has been seen to get 200 after 55 seconds, and others 503 after 60. However many large edits are made at once, nothing else limits their time.
