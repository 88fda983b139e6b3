# Reviews

## 2027-01-07, of 92fddbd

I found no wrong answer, lost edit or panic in the server. There's one small bug, in README.md's steps for restoring a backup.

### Bug: a backup can't be restored where there's no data folder
- **Input:** Save a paddock and a herd, and make a backup as README.md says. Put backup.tar.gz in an empty folder, as on a new machine or after losing the disk. Run the commands under "To restore one", and start the service.
- **Right answer:** The paddock and the herd are back. README.md says to copy the backup to another machine, and these are its only steps for restoring one.
- **What happened:** The commands stopped with `mv: cannot stat 'data': No such file or directory`. The service then started an empty farm, with a warning in its log, and `GET /herds` gave `{"herds": []}`. Running them again stopped with `mkdir: cannot create directory 'data.restored': File exists`. Nothing was lost: the backup is untouched.

### For the owner to decide
I saw each of these. All but the first follow README.md or NOTES.md, but each could hurt a user.
1. **`dry_run` in a query is ignored, and the edit is saved.** `POST /revisions?dry_run=true` canceled a stay, and `DELETE /herds/:id?with_stays=true&dry_run=true` removed the herd and its stays, which can't be undone. README.md offers `dry_run` only in a revision's body, but `with_stays` goes in the query, so it's an easy slip. An unknown field in a body gets 400.
2. **A removed herd's past stays remain** (NOTES.md's open question). On the day of removal, `GET /stays` still lists the stay that was cut short as `under_way`. Canceling it says that "only the day of leaving can change", but changing that gets `unknown_herd`. Its paddock can never be removed, and nor can any other that has been grazed.
3. **A stay that begins today leaves no trace if its herd is removed,** even if the herd has gone in. With a rest of 21 days, another herd was accepted into that paddock the same day. Only the manager's `last_left` can bring the rest back.
4. **Cover is judged only as a herd leaves.** Four head were accepted for 60 days into 2 ha with a cover of 0 and a residual of 1,500, since it regrows to that by the end.
5. **A true measurement or `last_left` is refused if it leaves a stay short.** After a cover of 1,600 was refused, the paddock still showed 3,050, and its stay still stood. Graziers see no sign of it.
6. **The clock is trusted.** One edit under a clock that was a day ahead made the real today `in_the_past`. With the clock set back, a stay that had been shown as over was canceled.
7. **A list in pages can miss a stay.** One that was shifted earlier between two pages was on neither.

### What I tried
- **A model of my own,** in exact fractions, against about 58,000 random edits, revisions, dry runs and removals on 200 farms, with restarts. Every acceptance, shortfall, list and projection agreed. Each farm's first 40 days ran on an uncommitted copy with a shifted date, and its last two on the committed program, which opened the same data.
- **Input:** repeated, unknown and null fields, odd numbers, names, dates, cursors and time zones, many spellings of `with_stays`, strangers, and a grazier on the manager's routes.
- **Repeats, races and crashes:** keys reused after a refusal, after a restart and by another caller, 100 removals that raced with new stays and revisions, and 40 kills around a removal of 800 stays. Each removal was whole or not made, and no stay was left behind.
- **Stored data:** a second server on the same folder is refused. A damaged journal is refused too, except that one cut short after a kill is taken for a torn write, which is logged.
- **Size:** a nearly full farm with ten years of history (about 108,000 stays), and 1,000 paddocks with twenty years (about 206,000). A lone request took under 0.2 s, and 64 callers at once got no errors. 150 keyed holds that each moved 10,000 stays took 0.4 s each, and a repeat after a restart wasn't made twice.
