# Notes

## Rules that must always hold
1. A station's report has every pair of calls that use one platform closer together than its clearance window, and no other pair.
2. Midnight makes no difference: a departure at 23:58 and an arrival at 00:01 are three minutes apart.
3. Each conflicting pair of calls is in a report once, and all the conflicts between the same two trains are together, in order of both train numbers.
4. The report that I read or download is the one that would be computed afresh, whoever has just edited a train or changed a window.
5. An edit changes a train and all of its calls together, or not at all, and changes no other train or version.
6. A published version's trains never change.
7. A copy has its source's trains as they were at one moment, and never part of an edit.
8. However many writes are waiting for one version or for a copy, I can still read reports and edit other versions.
9. Nothing but the present `ADMIN_TOKEN` signs in as account 1.

## Other rules
- A call holds its platform from its arrival to its departure, both included. If the departure is the earlier time of day, the train stands over midnight.
- The distance between two calls is the shortest time, either way round the clock, between a second that one holds and a second that the other does. It's 0 if they overlap.
- A train can conflict with itself: two of its calls on one platform are reported like any other pair.
- A report is ordered by the first call's train number, the second's train number, the first's `position` in its train (from 1) and then the second's, all as numbers. A pair's `first` is the call of the lower train number, or of the lower position if both are one train's.
- A report that's refused for its size isn't sent in pages either.
- In a spreadsheet, a code that looks like a date, such as MAR12, gets no special marking.
- An edit discards a station's report if an old or a new call is within the window of another call on any of that station's platforms.
- A train's calls are kept in the order that they were sent, and their times needn't rise.
- If two planners save one train, the later save replaces the earlier. Shifts add up.
- A station's window applies to published versions too, so changing it changes their reports. It discards every stored report.
- A change of window waits for the edits that are under way, in any version, and later edits wait for it.
- Stored reports are in each server's memory, for up to a day. No other program may write to the tables, since that wouldn't discard them.
- Publishing can't be undone, and several versions may be published. A published version's trains can't be corrected by hand in the database either. Versions and stations are never deleted.
- Storage has no limit. Each copy of a million calls takes about 170 MB.
- A version's edits take turns, and wait while it's being copied. Each server makes up to four copies at once. A write that has waited 30 seconds gets 503 and isn't saved, but a copy that has begun has 5 minutes.
