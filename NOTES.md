# Notes

## What must always hold
1. No herd is planned into a paddock before it has had its minimum rest, counted from both its previous stay and its `last_left`.
2. No stay with a day of grazing still to come is planned to leave less than the residual cover, whichever edit took the grass: its own, another herd's or the manager's.
3. A paddock holds one herd at a time, even if its minimum rest is 0, and a herd is in one paddock at a time.
4. No grazing is ever left planned for a herd that has been removed, and no later edit gives it any.
5. An edit is accepted just when it breaks no limit or other rule, and a revision just when each step is allowed and the final plan keeps every limit. Either then does what was asked and nothing else. So setting `last_left` changes no stay and no grass, and removing a herd changes no other herd and no other herd's stay.
6. A refusal or a dry run changes nothing. A refusal for a limit names a stay that really falls short, and by how much, and one for cover never names a stay that has no grazing left.
7. Every edit, including a revision or a herd's removal, is saved whole or not at all, and nobody ever sees part of one, even during another edit or after a crash. One that was accepted isn't lost, and two made at once can't both succeed if together they break a limit.
8. Nobody sees or changes anything without a token, and only the manager changes a paddock, its limits or its `last_left`. All that a grazier's edit or revision may do to a paddock is to bring its grass up to a new day, as projected.
9. The past can't be rewritten: no edit, and no mix of a revision's steps, changes where a herd was, or what it ate, before today. No route, old or new, can rewrite the days that have passed since the last edit.
10. `last_left` is never set to a day after today.
11. A measurement is this morning's cover, whatever comes with it. A paddock that a change neither measures nor resizes has exactly the grass that the old plan projected for this morning.
12. A write is never saved with an option or a field that it ignored.
13. A restore either puts the backup's farm where the service was saving, or stops, says why, and leaves the farm as it was. It never destroys the farm that it replaces.
14. While no stay changes, following `next` gives every stay that the first page asked for exactly once, with or without repeating `from`, even across midnight.

## Other rules that a user would notice

### People
- Herds have no owners, so any grazier may change any herd and any stay.
- There can be several managers, but no name or token can be both a manager's and a grazier's.

### Rest and grass
- A new paddock counts as rested, unless it's given a `last_left`. Two stays of the same herd need the rest between them too.
- A stay that begins today is judged by `last_left`, even if its herd has already gone in. So that stay has to be shifted first, or the date sent tomorrow.
- A new minimum rest applies to stays that begin today or later, counted from `last_left` and from the last stay, even if that's over. A new residual applies to stays that end tomorrow or later.
- A measurement that leaves grazing still to come short is refused, until the stay that's named has been shortened or canceled.
- Days that have passed are taken to have gone as planned, and their grass isn't kept. The manager corrects the grass by sending a measured cover.
- Grass that's over the ceiling stays, and grows again once it's been eaten down to it.
- A paddock that's resized keeps its cover in kg/ha, rounded down to the gram of grass.
- Covers are shown rounded down to 0.1 kg/ha, and shortfalls rounded up.

### Refusals
- If an edit causes several conflicts, one is named: a herd in two places before anything else, and in a paddock an overlap or a short rest before short cover.
- A stay that a refused edit would have added is named without an id. A removed herd's stay is named with the name that the herd last had.
- A write's unknown option is refused after 401 and a paddock route's 403, and before anything in its body is judged. Of several, the first is named.
- A `last_left`, an `until` or a `dry_run` of `null` is refused, and so is an empty `with_stays`. So a `last_left` can be changed, but not cleared.
- A DELETE's `{}` may have JSON's white space, but white space alone isn't an empty body.

### Revisions
- To a hold, a later stay is one that arrives after the held stay arrives, even if earlier steps have left the two overlapping. One that arrives on the same day doesn't move. The held stay's leaving moves whatever `until` is.
- A step can't name a stay that an earlier step added, since that has no id yet. A hold of an earlier stay does move it.
- A dry run doesn't use up its `idempotency-key`, so the real request may have the same one. Under a key that's already used, it gets 409 `key_reused`.

### Lists and removals
- Stays are listed in order of leaving. One whose day of leaving changes between two pages of a list can be on both, or on neither.
- A paddock can't be removed while it has any stay, even a past one of a herd that has been removed.
- A removed herd's stay that ends today is shown as `under_way`, and counts toward the limit on stays, until tomorrow. Shifting or holding it gets 400 `unknown_herd`.

### Sizes
- A name has 1 to 100 characters, and needn't be unique. An area is 0.01 to 100,000 ha, a cover is at most 100,000 kg/ha, and regrowth at most 1,000 kg/ha a day. A rest is at most 3,650 days. A herd has 1 to 1,000,000 head, and each eats 0.01 to 1,000 kg a day. Areas and intakes have two decimal places, and kg/ha has one.
- A farm holds 5,000 paddocks, 5,000 herds and 10,000 stays that aren't over.
- A body over 64 KiB gets 413, except that a revision's may be up to 1 MiB.
