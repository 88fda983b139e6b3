# Notes

## Open questions about the spec
None.

## What must always hold
1. No herd is planned into a paddock before it has had its minimum rest, counted from both its previous stay and its `last_left`.
2. No stay with a day of grazing still to come is planned to leave less than the residual cover, whichever edit took the grass: its own, another herd's or the manager's.
3. A paddock holds one herd at a time, and a herd is in one paddock at a time.
4. A refused edit changes nothing, and names a stay that really falls short, and by how much. A refusal for cover never names a stay that has no grazing left.
5. Two edits made at once can't both succeed if together they break a limit, and an edit that was accepted isn't lost.
6. Only the manager changes a paddock or its limits, and nobody sees or changes anything without a token. A grazier's edit or revision may only bring the grass up to a new day, as projected.
7. The past can't be rewritten: no edit, and no mix of a revision's steps, changes where a herd was, or what it ate, before today. No route, old or new, can rewrite the days that have passed since the last edit.
8. An edit that's accepted does what was asked and nothing else, and one that breaks no limit or other rule is accepted.
9. Only the manager sets `last_left`, and never to a day after today. Setting it changes no stay and no grass.
10. A revision is saved whole or not at all, and nobody ever sees part of one, even during another edit or after a crash. A refusal or a dry run changes nothing.
11. A revision is accepted just when each step is allowed and the final plan keeps every limit. It then does what its steps ask and nothing else.
12. A measurement is this morning's cover, whatever comes with it. A paddock that a change neither measures nor resizes has exactly the grass that the old plan projected for this morning.
13. A herd's removal is saved whole or not at all, even during another edit or after a crash.
14. No grazing is ever left planned for a herd that has been removed, and no later edit gives it any.
15. A herd's removal changes no other herd, and no other herd's stay.
16. A write is never saved with an option or a field that it ignored.
17. A restore either puts the backup's farm where the service was saving, or stops, says why, and leaves the farm as it was. It never destroys the farm that it replaces.
18. While no stay changes, following `next` gives every stay that the first page asked for exactly once, with or without repeating `from`, even across midnight.

## Other rules that a user would notice
- Each paddock has its own minimum rest and residual cover.
- Any grazier may change any herd and any stay. Herds have no owners.
- Herds never share a paddock, even if its minimum rest is 0.
- A measurement or a larger herd that leaves grazing still to come short is refused like any other edit, until the stay that's named has been shortened or canceled.
- The manager may do all that a grazier may. There can be several managers, but no name or token can be in both lists.
- A new paddock counts as rested, unless it's given a `last_left`. Two stays of the same herd need the rest between them too.
- A `last_left` of `null` is refused in a POST as well as in a PATCH. Once it's set, it can be changed but not cleared.
- A stay that begins today is judged by `last_left`, even if its herd has already gone in. So that stay has to be shifted first, or the date sent tomorrow.
- A new minimum rest applies to stays that begin today or later, counted from `last_left` and from the last stay, even if that's over. A new residual applies to stays that end tomorrow or later.
- If an edit causes several conflicts, one is named: a herd in two places before anything else, and in a paddock an overlap or a short rest before short cover.
- A stay that a refused edit would have added is named without an id.
- To a hold, a later stay is one that arrives after the held stay arrives, even if earlier steps have left the two overlapping. One that arrives on the same day doesn't move. The held stay's leaving moves whatever `until` is.
- An `until` or a `dry_run` of `null` is refused.
- A step can't name a stay that an earlier step added, since that has no id yet. A hold of an earlier stay does move it.
- A dry run doesn't use up its `idempotency-key`, so the real request may have the same one. Under a key that's already used, it gets 409 `key_reused`.
- Grass that's over the ceiling stays, and grows again once it's been eaten down to it.
- A paddock that's resized keeps its cover in kg/ha, rounded down to the gram of grass.
- Covers are shown rounded down to 0.1 kg/ha, and shortfalls rounded up. Past days' grass isn't kept, but past stays are.
- Days that have passed are taken to have gone as planned. The manager corrects the grass by sending a measured cover.
- Stays are listed in order of leaving. One whose day of leaving changes between two pages of a list can be on both, or on neither.
- A paddock can't be removed while it has any stay, even a past one of a herd that has been removed. Without `with_stays=true`, nor can a herd. Names needn't be unique.
- A write's unknown option is refused after 401 and a paddock route's 403, and before anything in its body is judged. Of several, the first is named.
- A DELETE's `{}` may have JSON's white space, but white space alone isn't an empty body. A body over 64 KiB gets 413, as it does on a PATCH.
- `with_stays` is exactly `true` or `false`. An empty one is refused.
- A removed herd's stay that ends today is shown as `under_way` until tomorrow, and counts toward the limit on stays until then, like any other. Shifting or holding it gets 400 `unknown_herd`.
- A refusal that names a removed herd's stay gives the name that the herd last had.
- A name has 1 to 100 characters, an area is 0.01 to 100,000 ha, a cover is at most 100,000 kg/ha, and regrowth at most 1,000 kg/ha a day. A rest is at most 3,650 days. A herd has 1 to 1,000,000 head, and each eats 0.01 to 1,000 kg a day. Areas and intakes have two decimal places, and kg/ha has one.
- A farm holds 5,000 paddocks, 5,000 herds and 10,000 stays that aren't over.
