# Reviews

## 2027-01-07, of commit 8528da1

One bug. No report was wrong or stale, and no data was lost.

### Bug: long trains can't be edited in a new copy of a large version

**Input.** One server, on an empty Postgres 15 with autovacuum on, as `kit/bin/with-database` starts it.

1. Add stations `S0` to `S199`, with a window of 10 seconds, and two drafts.
2. Give version 1 4,999 trains that call at all 200, with the SQL of `the_largest_edit` in test/largest.py, which ends with `analyze`.
3. Six times, send `POST /versions` with `"copy_of": 1`, and at once send the copy `POST /versions/:id/trains/1/shift` with `{"seconds": 60}`. Retry a 503 until it passes.
4. Give version 2 2,500 trains in the same way, and wait for autovacuum to analyze `train_call`. Then copy version 2, and shift train 1 in that copy.

**The right answer** is 200, in about the time that the same shift takes in the source: 1.3 s in step 3, and 0.7 s in step 4. It's a draft within README.md's limits, and nobody else is writing. NOTES.md gives 503 only to a write that has waited.

**What it did.**
- In step 3, the shift took 6.7, 9.7 and 1.5 s in the first three copies. In the last three it ran for 30 s and got 503, "it can't be done now", and a retry passed 30 to 60 s after the copy. In another database it also got 503 from the fourth copy on, in seven copies in a row, and then passed in 3 to 16 s from the twelfth.
- In step 4 it didn't recover. All ten shifts over eight minutes got 503 after 30 s, the last of them after a restart of the server. So did deleting a train. Saving one of 20 calls took 3.9 s, against 0.07 s in the source. It ended only when I ran `analyze train_call` by hand.
- Other planners are held up too. During one of those shifts, a change of window at an unrelated station took 29 s, and so did an edit of another version that was sent after it.
- In step 3's copies, a report of 4,999 calls and no conflicts took up to 1.9 s. TICKET.md gives the largest report under a second.

It's milder at an ordinary size. With 10,000 trains of 20 calls, all saved through the API, a shift in a new copy took up to 0.56 s, against 0.01 to 0.04 s in the source.

### For the owner to decide

I saw each of these. All but the last are as README.md or NOTES.md says, but each could hurt a planner. The window is 240 seconds.

1. **A day can look clear while two trains share a platform on it.** One stands from 22:00 on Saturday to 06:00, and another from 23:00 to 05:00. `?day=Sun` has no conflicts, and counts of 0 and 0.
2. **A time that's a minute out of order hides a conflict.** A Monday train leaves DON at 08:05 and is given 08:04 at YRK, where another Monday train has the same platform and times. It's saved with no warning, and YRK's report is empty.
3. **A save can undo other work with no warning.** One without `days` makes a Monday train daily. One from an earlier `GET` undoes a shift that was made since, and `If-Match` is ignored.
4. **A call isn't compared with its own next run.** A daily train that stands from 08:00 to 07:59 isn't reported, though its next run arrives 60 seconds after it leaves.
5. **Any planner can change a published version's report,** by changing the window. At 60 seconds, a published conflict of 100 seconds was gone.
6. **A report that's too large shows nothing.** With 317 calls at once on Monday, even `?day=Sun` gets 422, and nothing says which trains to move.
7. **A correction by hand in SQL leaves a draft's stored report stale,** with no sign of it.
8. **A misspelled parameter is ignored.** `?days=Sun`, spelled like a train's field, gives the whole week's conflicts and counts. The only sign is that the reply has no `day`.

### What else was tried

- 12,000 random steps on two servers, against a model written for this review: saves, shifts of any 64-bit size, removals, windows, copies and publishing, with times at the edges of midnight and of the window. The JSON, the spreadsheet, the counts and `discarded_reports` all agreed.
- 18,000 requests from ten callers at once on two servers, with ten `kill -9`s and retries by `Idempotency-Key`. No shift was lost or made twice.
- Strangers, a planner on staff routes, reused keys, odd times, days, platforms, numbers and codes, and SQL against a published version.
- The report of 50,000 conflicts (0.45 s afresh, and 1.7 s for 30 at once), day-long stays at a full station, and an edit that touches 400 full stations (2.9 s).
- Five slips, planted together in a scratch copy, passed every proof. They were in `reports.discard_all`, `stations.change_window`, `train_edits.calls_of`, `versions.lock` and `Report.on_day`. None is in the program, but README.md called the first three proved, and has been corrected.
