# Reviews

Both reviews' bugs have since been fixed. So have the first's point 1, and the second's points 1 and 2.

## 2027-01-07, of commit 8528da1

One bug. No report was wrong or stale, and no data was lost.

### Bug: long trains can't be edited in a new copy of a large version

**Input.** One server, on an empty Postgres 15 with autovacuum on, as `kit/bin/with-database` starts it.

1. Add stations `S0` to `S199`, with a window of 10 seconds, and two drafts.
2. Give version 1 4,999 trains that call at all 200, with the SQL of `the_largest_edit` in test/largest.py, which ends with `analyze`.
3. Six times, send `POST /versions` with `"copy_of": 1`, and at once send the copy `POST /versions/:id/trains/1/shift` with `{"seconds": 60}`. Retry a 503 until it passes.
4. Give version 2 2,500 trains in the same way, and wait for autovacuum to analyze `train_call`. Then copy version 2, and shift train 1 in that copy.

**The right answer** is 200, in about the time that the same shift takes in the source: 1.3 s in step 3, and 0.7 s in step 4. It's a draft within README.md's limits, and nobody else is writing. NOTES.md gives 503 only to a write that has waited.

**What it did.**
- In step 3, the shift took 6.7, 9.7 and 1.5 s in the first three copies. In the last three it ran for 30 s and got 503, "it can't be done now", and a retry passed 30 to 60 s after the copy. In another database it also got 503 from the fourth copy on, in seven copies in a row, and then passed in 3 to 16 s from the twelfth.
- In step 4 it didn't recover. All ten shifts over eight minutes got 503 after 30 s, the last of them after a restart of the server. So did deleting a train. Saving one of 20 calls took 3.9 s, against 0.07 s in the source. It ended only when I ran `analyze train_call` by hand.
- Other planners are held up too. During one of those shifts, a change of window at an unrelated station took 29 s, and so did an edit of another version that was sent after it.
- In step 3's copies, a report of 4,999 calls and no conflicts took up to 1.9 s. TICKET.md gives the largest report under a second.

It's milder at an ordinary size. With 10,000 trains of 20 calls, all saved through the API, a shift in a new copy took up to 0.56 s, against 0.01 to 0.04 s in the source.

### For the owner to decide

I saw each of these. All but the last are as README.md or NOTES.md says, but each could hurt a planner. The window is 240 seconds.

1. **A day can look clear while two trains share a platform on it.** One stands from 22:00 on Saturday to 06:00, and another from 23:00 to 05:00. `?day=Sun` has no conflicts, and counts of 0 and 0.
2. **A time that's a minute out of order hides a conflict.** A Monday train leaves DON at 08:05 and is given 08:04 at YRK, where another Monday train has the same platform and times. It's saved with no warning, and YRK's report is empty.
3. **A save can undo other work with no warning.** One without `days` makes a Monday train daily. One from an earlier `GET` undoes a shift that was made since, and `If-Match` is ignored.
4. **A call isn't compared with its own next run.** A daily train that stands from 08:00 to 07:59 isn't reported, though its next run arrives 60 seconds after it leaves.
5. **Any planner can change a published version's report,** by changing the window. At 60 seconds, a published conflict of 100 seconds was gone.
6. **A report that's too large shows nothing.** With 317 calls at once on Monday, even `?day=Sun` gets 422, and nothing says which trains to move.
7. **A correction by hand in SQL leaves a draft's stored report stale,** with no sign of it.
8. **A misspelled parameter is ignored.** `?days=Sun`, spelled like a train's field, gives the whole week's conflicts and counts. The only sign is that the reply has no `day`.

### What else was tried

- 12,000 random steps on two servers, against a model written for this review: saves, shifts of any 64-bit size, removals, windows, copies and publishing, with times at the edges of midnight and of the window. The JSON, the spreadsheet, the counts and `discarded_reports` all agreed.
- 18,000 requests from ten callers at once on two servers, with ten `kill -9`s and retries by `Idempotency-Key`. No shift was lost or made twice.
- Strangers, a planner on staff routes, reused keys, odd times, days, platforms, numbers and codes, and SQL against a published version.
- The report of 50,000 conflicts (0.45 s afresh, and 1.7 s for 30 at once), day-long stays at a full station, and an edit that touches 400 full stations (2.9 s).
- Five slips, planted together in a scratch copy, passed every proof. They were in `reports.discard_all`, `stations.change_window`, `train_edits.calls_of`, `versions.lock` and `Report.on_day`. None is in the program, but README.md called the first three proved, and has been corrected.

## 2027-01-07, second review, of commit a3a3b1b

One new bug, which loses a planner's save. The code is the same as above, so that bug is still open too.

### Bug: an earlier save replaces later ones that all got 200

**Input.** One server. Every request goes through the API.

1. Add `YRK`, and give version 1 a million calls, as in steps 1 and 2 above.
2. Send three `POST /versions` with `"copy_of": 1` at once. They took 15 s each, one after another, and ended at about 45 s. On a faster or slower machine, send as many as last 40 to 50 s.
3. At 1, 3, 5 and so on to 39 s, send `PUT /versions/1/trains/9000`, without waiting for the reply before. Each has one call at `YRK`, and its platform is the second at which it's sent.
4. When all have replied, send `GET /versions/1/trains/9000`.

**The right answer** is platform `39`, the last save, which got 200. NOTES.md says that "the later save replaces the earlier", and README.md that a later edit doesn't overtake a write that's waiting.

**What it did.** The train was on platform `17` in one run, and `15` in the other three. The first seven or eight saves got 503 after 30 s, as NOTES.md says. All the rest got 200, but the oldest of them was the one that was kept. So a save that was sent 24 s later was lost, and nothing told its planner.

Two saves of one train are enough. During the same copies, save other trains at 8, 9 and 20 s, and train 9000 on platform 1 at 22 s and on platform 2 at 27 s. Both got 200, and it ended on platform 1 in two runs of three.

The version needn't be large. With an empty draft whose row was locked from psql for 45 s in place of the copies, step 3 also ended on `17`. I only saw it after other writes to that version had timed out. With the lock held for 29 s, the order was kept.

### For the owner to decide

1. **After a restore from backup, a running server can give another version's report.** Dump the database, add version 2 empty, and open its report for `YRK`. Restore with `pg_restore --clean`, and copy a version that has a conflict there. The copy is also given id 2, and its report has counts of 2 and 2 but no conflicts, as JSON or as a spreadsheet. A newly started server shows the conflict. NOTES.md forbids other programs' writes, but nothing says to restart every server after a restore.
2. **Many large edits at once can get 500,** "this needs more CPU time than a request's limit". Each was a shift of 200 calls in its own version of a million calls, which takes 0.6 s alone. Five of 30 failed, and one of 20. With 10 or 12 at once, one failed in two runs of nine, and with 8 or fewer none did. The failed shift that I checked wasn't saved. It's the library's limit, but NOTES.md only mentions 503.
3. **Adding a station can hold up every report.** It waits for the edits that are under way, and later edits wait for it. With edits to 14 versions waiting like that, an unrelated report waited too. That was 19 s when I stood in for a slow edit by holding its lock from psql, and 0.4 s behind real ones. README.md says that waiting writes don't use up the connections.

### What else was tried

- Cutting half of the database's connections 75 times, during 31,000 shifts with retries and as many reports, on two servers. No shift was lost or made twice, and no report had a caller's train at an old time.
- An upgrade from the build before days (06533fb), with both builds serving, a retry across the two, and going back, which is refused.
- Hanging up during a copy and retrying with its key, which made one copy. SIGTERM during a copy gave 504, though the version was saved.
- Paging each list one item at a time, and with wrong cursors. Names with NUL or emoji, unknown and repeated fields, a repeated `?day=`, and codes such as `007`, `1E5` and `TRUE` in the spreadsheet.
- 200 reports at once, and the largest report with `STET_MEMORY` down to 256M. There it passes alone, and 7 of 12 at once got 503 or 507.
- Once, a save that was waiting for a lock got 200 after 35 s, where NOTES.md gives 503 at 30 s. I couldn't repeat it.
