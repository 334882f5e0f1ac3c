# Notes

## Rules that must always hold
1. A station's report has every pair of calls that are on one platform closer together than its clearance window at some time in the week, and no other pair.
2. Midnight makes no difference: a departure at 23:58 on Sunday and an arrival at 00:01 on Monday are three minutes apart. Shifting every train by the same amount changes neither a report's pairs nor their distances.
3. Each conflicting pair of calls is in a report once, however many days it conflicts on, and all the conflicts between the same two trains are together, in order of both train numbers.
4. The report that I read or download, for the week or one day, is the one that would be computed afresh, whoever has just edited a train or changed a window, and even after a restore from backup. That includes an edit that changed only the days, or only a time at another station. It goes for the counts too, even after an edit that discarded no report.
5. An edit changes a train, its days and all of its calls together, or not at all, and changes no other train or version.
6. A published version's trains, and their days, never change.
7. A copy has its source's trains and their days as they were at one moment, and never part of an edit.
8. However many writes are waiting for one version or for a copy, I can still read reports and edit other versions.
9. Nothing but the present `ADMIN_TOKEN` signs in as account 1.
10. Where every train runs daily, a report has the pairs, order and distances that the times of day alone would give.
11. A report counts its own version's calls at its own station, and no others.
12. Where every train runs daily, each day's counts are the week's.
13. Of my saves of one train that got 200 from one server, the last to arrive is the one that's kept.
14. If two calls hold one platform at the same second, that day's report has their conflict.

## Other rules
- A call holds its platform from its arrival to its departure, both included. If the departure is the earlier time of day, the train stands over midnight.
- The distance between two calls is the shortest time, either way round the week, between a second that any run of one holds and a second that any run of the other does. It's 0 if they overlap.
- A train can conflict with itself: two of its calls on one platform are reported like any other pair, on the same run or different ones. A call never conflicts with itself, even on another run.
- A report is ordered by the first call's train number, the second's train number, the first's `position` in its train (from 1) and then the second's, all as numbers. A pair's `first` is the call of the lower train number, or of the lower position if both are one train's.
- A report that's refused for its size isn't sent in pages either, and gives no counts.
- A report's counts and its conflicts are of the version as it was at one moment.
- In a spreadsheet, a code that looks like a date, such as MAR12, gets no special marking.
- An edit discards a station's report if an old or a new call is within the window of another call on any of that station's platforms. That goes by the time of day alone, whatever the days. A save that changes only the days is an edit like any other. A change in the counts alone doesn't put a station in `discarded_reports`.
- A train's calls are kept in the order that they were sent, and their times needn't rise. A time that equals the one before it is on the same day. A run may last over a week, and then goes on round it.
- `"days": null` and an empty `?day=` get 400. They aren't taken as left out.
- If two planners save one train, the later save replaces the earlier. Shifts add up.
- A station's window applies to published versions too, so changing it changes their reports. It discards every stored report.
- A change of window waits for the edits that are under way, in any version, and later edits wait for it.
- Stored reports are in each server's memory, for up to a day. No other program may write to the tables, since that needn't discard them. A restore from backup does discard them, on every running server, and so does a restart of Postgres. While a restore is under way, a request may fail, or see only the rows that have been loaded.
- Publishing can't be undone, and several versions may be published. A published version's trains can't be corrected by hand in the database either. Versions and stations are never deleted.
- Storage has no limit. Each copy of a million calls takes about 130 MB.
- From the moment that a copy is made, its edits and reports take about as long as its source's, however many versions there are, and with no upkeep by hand.
- A version's edits take turns, and wait while it's being copied. On one server they take effect in the order that they arrived, whichever others time out. An edit has arrived once the server has read all of it, so a slow upload can be overtaken. Each server makes up to four copies at once. A write that has waited 30 seconds gets 503 and isn't saved, but a copy that has begun has 5 minutes. However many large edits are made at once, that's the only limit on their time.
