# Notes

## Open questions about the spec
- **May a published version be edited?** The spec doesn't say. Here it can't be, and a planner copies it to a new draft.
- **Can a train conflict with itself?** The spec asks for "every pair of calls", so two calls of one train on one platform are reported like any other pair.
- **Must "another call" be on the same platform for an edit to discard a report?** The spec doesn't say so, and here a call on any of the station's platforms counts. That discards some reports that wouldn't have changed.
- **May a clearance window be 0?** No distance is less than 0, so two trains on one platform at once would go unreported. Here a window is at least 1 second.
- **Must every report be readable?** The spec asks for every pair, but here one of over 50,000 conflicts gets 422, and 317 calls on one platform can make that many. It could be sent in pages.
- **Will another program write to the tables?** Here that leaves stored reports stale for up to a day. Triggers could discard them.
- **Should a planner's storage be limited?** Here it isn't, and nothing deletes a version. Each copy of a million calls takes about 170 MB.
- **Are there codes that look like dates?** A spreadsheet may show a station or a platform such as MAR12 as a date. Marking every code that mixes letters and digits would stop that, but Excel would then show platform 4A as '4A.

## Rules that must always hold
1. A station's report has every pair of calls that use one platform closer together than its clearance window, and no other pair.
2. Midnight makes no difference: a departure at 23:58 and an arrival at 00:01 are three minutes apart.
3. Each conflicting pair of calls is in a report once, and all the conflicts between the same two trains are together, in order of both train numbers.
4. The report that I read or download is the one that would be computed afresh, whoever has just edited a train or changed a window.
5. An edit changes a train and all of its calls together, or not at all, and changes no other train or version.
6. A published version's trains never change.
7. A copy has its source's trains as they were at one moment, and never part of an edit.
8. However many writes are waiting for one version or for a copy, I can still read reports and edit other versions.
9. Nothing but the present `ADMIN_TOKEN` signs in as account 1.

## Other rules
- A call holds its platform from its arrival to its departure, both included. If the departure is the earlier time of day, the train stands over midnight.
- The distance between two calls is the shortest time, either way round the clock, between a second that one holds and a second that the other does. It's 0 if they overlap.
- A report is ordered by the first call's train number, the second's train number, the first's `position` in its train (from 1) and then the second's, all as numbers. A pair's `first` is the call of the lower train number, or of the lower position if both are one train's.
- A train's calls are kept in the order that they were sent, and their times needn't rise.
- If two planners save one train, the later save replaces the earlier. Shifts add up.
- A station's window applies to published versions too, so changing it changes their reports. It discards every stored report.
- A change of window waits for the edits that are under way, in any version, and later edits wait for it.
- Stored reports are in each server's memory, for up to a day. A write to the tables by any other program doesn't discard them, so restart the servers after one.
- Publishing can't be undone, and several versions may be published. A published version's trains can't be corrected by hand in the database either. Versions and stations are never deleted.
- A version's edits take turns, and wait while it's being copied. Each server makes up to four copies at once. A write that has waited 30 seconds gets 503 and isn't saved, but a copy that has begun has 5 minutes.
