# Reviews

## 2027-01-07, of 92fddbd

I found no wrong answer, lost edit or panic in the server. There's one small bug, in README.md's steps for restoring a backup.

### Bug: a backup can't be restored where there's no data folder
- **Input:** Save a paddock and a herd, and make a backup as README.md says. Put backup.tar.gz in an empty folder, as on a new machine or after losing the disk. Run the commands under "To restore one", and start the service.
- **Right answer:** The paddock and the herd are back. README.md says to copy the backup to another machine, and these are its only steps for restoring one.
- **What happened:** The commands stopped with `mv: cannot stat 'data': No such file or directory`. The service then started an empty farm, with a warning in its log, and `GET /herds` gave `{"herds": []}`. Running them again stopped with `mkdir: cannot create directory 'data.restored': File exists`. Nothing was lost: the backup is untouched.

### For the owner to decide
I saw each of these. All but the first follow README.md or NOTES.md, but each could hurt a user.
1. **`dry_run` in a query is ignored, and the edit is saved.** `POST /revisions?dry_run=true` canceled a stay, and `DELETE /herds/:id?with_stays=true&dry_run=true` removed the herd and its stays, which can't be undone. README.md offers `dry_run` only in a revision's body, but `with_stays` goes in the query, so it's an easy slip. An unknown field in a body gets 400.
2. **A removed herd's past stays remain** (NOTES.md's open question). On the day of removal, `GET /stays` still lists the stay that was cut short as `under_way`. Canceling it says that "only the day of leaving can change", but changing that gets `unknown_herd`. Its paddock can never be removed, and nor can any other that has been grazed.
3. **A stay that begins today leaves no trace if its herd is removed,** even if the herd has gone in. With a rest of 21 days, another herd was accepted into that paddock the same day. Only the manager's `last_left` can bring the rest back.
4. **Cover is judged only as a herd leaves.** Four head were accepted for 60 days into 2 ha with a cover of 0 and a residual of 1,500, since it regrows to that by the end.
5. **A true measurement or `last_left` is refused if it leaves a stay short.** After a cover of 1,600 was refused, the paddock still showed 3,050, and its stay still stood. Graziers see no sign of it.
6. **The clock is trusted.** One edit under a clock that was a day ahead made the real today `in_the_past`. With the clock set back, a stay that had been shown as over was canceled.
7. **A list in pages can miss a stay.** One that was shifted earlier between two pages was on neither.

### What I tried
- **A model of my own,** in exact fractions, against about 58,000 random edits, revisions, dry runs and removals on 200 farms, with restarts. Every acceptance, shortfall, list and projection agreed. Each farm's first 40 days ran on an uncommitted copy with a shifted date, and its last two on the committed program, which opened the same data.
- **Input:** repeated, unknown and null fields, odd numbers, names, dates, cursors and time zones, many spellings of `with_stays`, strangers, and a grazier on the manager's routes.
- **Repeats, races and crashes:** keys reused after a refusal, after a restart and by another caller, 100 removals that raced with new stays and revisions, and 40 kills around a removal of 800 stays. Each removal was whole or not made, and no stay was left behind.
- **Stored data:** a second server on the same folder is refused. A damaged journal is refused too, except that one cut short after a kill is taken for a torn write, which is logged.
- **Size:** a nearly full farm with ten years of history (about 108,000 stays), and 1,000 paddocks with twenty years (about 206,000). A lone request took under 0.2 s, and 64 callers at once got no errors. 150 keyed holds that each moved 10,000 stays took 0.4 s each, and a repeat after a restart wasn't made twice.

## 2027-01-07, of 444096c

A second review of the same code, which looked where the first didn't. I found no wrong answer, lost edit or panic in the server. There's one more small bug in README.md's steps for restoring a backup. The first review's bug is still open.

### Bug: a restore moves the farm off its disk if `data` is a link
- **Input:** Make `data` a symbolic link to a folder elsewhere, as for a separate disk. Save herd A, make a backup, and save herd B. Run the commands under "To restore one", start the service, and save herd C.
- **Right answer:** The linked folder has A and C, and the replaced data is in `data.replaced.*`, as README.md says. Or else the commands stop and say why.
- **What happened:** The commands succeeded without a word, and `data` became a plain folder, so A and C were saved outside the linked one. `data.replaced.*` held only the link. The linked folder still had A and B, and a service that was started on it served those. Nothing was lost at once, but whatever keeps or copies that disk now has a stale farm.

### For the owner to decide
I saw each of these. They're in addition to the first review's seven.
1. **A herd that overstays can't be put back in the plan a day late.** Cows were to leave yesterday, but are still there. Extending or holding the stay gets `stay_over`, and a new stay from today is 20 days `short_of_rest` after their own. A `last_left` of tomorrow gets `in_the_future`. So the paddock is shown as empty and growing, and only the manager can correct it, as by sending a cover and a `last_left` each day.
2. **A DELETE's body is ignored, as its query's unknown names are.** `DELETE /herds/:id?with_stays=true` with `{"dry_run": true}` in the body, where a revision takes it, really removed the herd. A stay was canceled in the same way.
3. **A cursor doesn't remember `from`.** A herd had 301 stays from a date in the past. After the first 100, asking for `herd` and `cursor` without `from` gave only the last one, with no sign of the 200 between. README.md doesn't say to repeat the other options.
4. **`/healthz` says `ok` while nothing can be saved.** Every edit that I sent was getting 507 at the time, so a monitor wouldn't notice.
5. **`TZ=UTC+13` means 13 hours behind UTC,** as in POSIX, and is accepted. It showed January 6 when it was the 7th in Auckland. The opposite slip, on a farm that's west of Greenwich, would put the clock ahead, which locks days.
6. **Very long rests on a very long history can stop single edits.** With 360,000 past stays, the manager gave 4,000 paddocks a rest of 3,650 days, which was accepted. The next day each single edit got 422 `over_cpu`, even adding a herd or lowering a rest, until a revision had been saved. It's within the stated limits, but I doubt that a real farm gets there. With rests of 20 days, the same farm's edits took under 0.1 s.

### What I tried
- **Upgrades:** data from four earlier versions, each after a clean stop and after a kill. Lists, projections, a cursor and an idempotency key all carried over, and holds and removals then worked. Once a herd with a past had been removed, each old version refused the data and left it unharmed.
- **Midnight on the running server,** set by `TZ`, while eight callers sent about 14,000 revisions. Each paddock was charged for just the herd size that was saved last before midnight.
- **Stored data:** writes that fail for lack of room and then work again, a folder that's replaced or removed while in use, a link that leads nowhere, a backup made after a kill, and one that's cut short. No edit was reported as saved when it wasn't. The backup that was cut short stopped the restore before it touched the data.
- **Repeats:** 64 copies of one keyed hold, 32 at a time, callers that hang up, a manager who has become a grazier, and 16 kills and SIGTERMs during about 900 keyed holds of 2,000 stays. Each hold was made exactly once.
- **Load:** 32 of the largest revisions at once, half of them dry runs, during which another edit took 0.3 s. 300 keyed holds of 10,000 stays with `STET_MEMORY=256M`. The ten years of history above were made by an uncommitted copy with a shifted date, and then opened by the committed program.
- **Input and settings:** the largest shortfalls, the last day of 9999, ids of up to 60,000 bytes, odd keys, a repeated or escaped `do`, other methods and encodings, malformed lists of tokens, and misspelled zones. No token reached the log.
