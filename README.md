# Paddock Rest and Forage Planner

This is an HTTP service that keeps a livestock farm's grazing plan, which says where each herd will be and when. It works out how much grass every field will have on each day to come. If an edit would graze a field too soon or too hard, even months later and under another herd, the service refuses it, and says which part of the plan would fall short and by how much.

## The words that it uses

- A **paddock** is a fenced field. Its **cover** is how much grass is standing on it, in kilograms per hectare (kg/ha), and its **regrowth** is how much it gains in a day.
- A **herd** is a group of animals that move together. Its size is counted in **head**, and its **intake** is what each head eats in a day.
- A **stay** is one herd's time in one paddock, from the day that it arrives to the day that it leaves.
- A paddock's **rest** is the days that it stands empty between two stays, so that the grass can recover.
- Its **residual cover** is the cover that has to be left when a herd leaves.
- The **manager** enters the paddocks, and sets each one's two **limits**, which are its minimum rest and its residual cover. **Graziers** tend the herds and plan their stays, which the manager may do too.

## Running it

Build the service, and start it with a token for each person:

    stet build
    MANAGER_TOKENS=mia:[REDACTED] GRAZIER_TOKENS=gus:[REDACTED] tmp/main

| Setting | Meaning |
|-|-|
| `MANAGER_TOKENS`, `GRAZIER_TOKENS` | These are `name:token` pairs, with commas between them. Use long random tokens. To add or remove someone, change the list and restart. |
| `TZ` | This is the farm's time zone, such as `Pacific/Auckland`, which decides what day it is. The default is the machine's. Give a name, since `UTC+13` means 13 hours behind UTC. |
| `HOST`, `PORT`, `DATA` | These say where it listens and saves. The defaults are 127.0.0.1, 8080 and data/. |

## Planning a stay

Run this page's examples in order, in a second terminal. They need curl 7.82 or later. The first commands add a paddock and a herd, plan a stay of nine days, and keep the id that each reply begins with:

    manager='Authorization: Bearer [REDACTED]'
    grazier='Authorization: Bearer [REDACTED]'
    new_id() { cut -d '"' -f 4; }
    north=$(curl -sS 127.0.0.1:8080/paddocks -H "$manager" --json '{"name": "North", "area_ha": 2, "cover_kg_per_ha": 3000, "regrowth_kg_per_ha": 50, "min_rest_days": 21, "residual_kg_per_ha": 1500}' | new_id)
    cows=$(curl -sS 127.0.0.1:8080/herds -H "$grazier" --json '{"name": "Cows", "size": 50, "intake_kg_per_head": 12}' | new_id)
    stay=$(curl -sS 127.0.0.1:8080/stays -H "$grazier" --json '{"herd": "'"$cows"'", "paddock": "'"$north"'", "arrive": "2050-04-01", "leave": "2050-04-10"}' | new_id)

You can now see the grass on any day to come. On the cows' last day of grazing, they take North down to 1,700 kg/ha, which is above its residual cover of 1,500:

    curl "127.0.0.1:8080/paddocks/$north/grass?from=2050-04-09&days=1" -H "$grazier"

    {"residual_kg_per_ha": 1500.0,
     "days": [{"date": "2050-04-09", "stay": "…", "morning_kg_per_ha": 1950.0, "grown_kg": 100.000, "eaten_kg": 600.000, "evening_kg_per_ha": 1700.0}]}

Sixty head would eat too much, so this edit is refused with 409, and changes nothing:

    curl -X PATCH "127.0.0.1:8080/herds/$cows" -H "$grazier" --json '{"size": 60}'

    {"error": "short_of_cover",
     "message": "The stay of Cows in North from 2050-04-01 to 2050-04-10 would be 340.0 kg/ha short of the residual cover.",
     "stay": {"id": "…", "herd": "…", "herd_name": "Cows", "paddock": "…", "paddock_name": "North", "arrive": "2050-04-01", "leave": "2050-04-10"},
     "shortfall": {"kg": 680.000, "kg_per_ha": 340.0}}

## Growth, rest and the past

- **Growth levels off at a ceiling,** which is 4,000 kg/ha unless the manager sets another. Each day the grass grows by its regrowth, but not past the ceiling, and then the herd eats its size times its intake. Weights are dry matter.
- **A herd grazes on the day that it arrives, and not on the day that it leaves.** After it leaves on the 10th, a rest of 21 days lets the next herd arrive on the 31st.
- **The manager can record when a paddock was really left,** as its `last_left`, after grazing that wasn't planned or that came before the paddock was entered. It's `null` until it's given, and a date after today gets 400 `in_the_future`. A stay that begins today or later needs its rest from the later of `last_left` and the previous stay's leaving, and on a tie a refusal names the stay. A `last_left` that would leave a planned stay short is refused until that stay has been shifted. It changes no stay and no grass, so send a measured cover too. To correct it, send another date.
- **A stay that ends today has done its grazing, and isn't judged for cover.** So a stay under way can always be ended today, and is then in the way of no measurement or other edit. It's judged again if it's extended.
- **Days before today are locked.** A stay can be shifted or canceled through the day that it begins. After that only its day of leaving can change, to today or later, and once that day has passed nothing can. A change to a herd or a paddock applies from this morning.

## Routes

Every route but `/healthz` needs a token. "Either" means a grazier or the manager.

| Route | Who | Takes |
|-|-|-|
| `POST /paddocks`, `PATCH /paddocks/:id` | The manager | `name`, `area_ha`, `cover_kg_per_ha` (this morning), `regrowth_kg_per_ha` (a day), `min_rest_days`, `residual_kg_per_ha`, and optionally `ceiling_kg_per_ha` and `last_left` |
| `DELETE /paddocks/:id` | The manager | |
| `POST /herds`, `PATCH /herds/:id` | Either | `name`, `size`, `intake_kg_per_head` (a day) |
| `POST /stays`, `PATCH /stays/:id` | Either | `herd` (POST only), `paddock`, `arrive`, `leave` |
| `DELETE /herds/:id` | Either | Optionally `with_stays` (`true` or `false`) in the query |
| `DELETE /stays/:id` | Either | |
| `POST /revisions` | Either, but only the manager may change a paddock | `steps`, and optionally `dry_run` |
| `GET /paddocks`, `GET /herds`, and `/:id` under these and `/stays` | Either | |
| `GET /stays` | Either | Optionally `herd`, `paddock`, `from` (the earliest day of leaving, which for a first page is today by default), `limit` (up to 1,000) and `cursor` (the last page's `next`) |
| `GET /paddocks/:id/grass` | Either | Optionally `from` (today or later) and `days` (30, or up to 366) |
| `GET /healthz` | Anyone | |

To get the next page of stays, send the last page's `next` as `cursor`, and **repeat `herd`, `paddock` and `limit`,** which apply only when they're sent. You needn't repeat `from`, since the list goes on from where that page stopped, even if that's before today. If you do send one, stays that leave before it are left out. An empty cursor, or text that's no cursor, gives the first page.

A write gets 400 `unknown_name` if its body has a field, or its query an option, that isn't listed for it above, and `field` says which. So `?dry_run=true` is refused, since a dry run is offered only in a revision's body. A DELETE gets 400 for any body that isn't empty or `{}`. These refusals save nothing, and don't use up an `idempotency-key`. Reads ignore unknown options.

A PATCH changes only the fields that it sends. A write that repeats an `idempotency-key` header within 24 hours isn't made twice.

Besides `short_of_cover`, a plan can be refused as `short_of_rest`, as `paddock_occupied` if two stays would share a paddock, or as `herd_double_booked` if a herd would be in two at once. These three give the shortfall in `days`, and the `other_stay`. If the rest is counted from the paddock's `last_left`, the reply has that in place of `other_stay`.

## Revising the plan in one go

A **revision** makes 1 to 200 steps as one edit, which is saved whole or not at all. One kind of step is a **hold**, which keeps a herd in its paddock for longer, and puts off its later stays by as much. North hasn't the grass for a tenth day of 50 cows, so a hold of one day would be refused by itself. It's accepted along with a smaller herd:

    curl 127.0.0.1:8080/revisions -H "$grazier" --json '{"steps": [{"do": "hold", "id": "'"$stay"'", "days": 1}, {"do": "change_herd", "id": "'"$cows"'", "size": 45}]}'

    {"stays": [{"id": "…", "herd": "…", "paddock": "…", "arrive": "2050-04-01", "leave": "2050-04-11", "status": "planned"}],
     "canceled": []}

| A step's `do` | Takes |
|-|-|
| `add_stay` | The fields of `POST /stays` |
| `shift_stay`, `change_herd`, `change_paddock` | `id`, and the fields of that PATCH |
| `cancel_stay` | `id` |
| `hold` | A stay's `id`, `days` (-365 to 365, but not 0), and optionally `until` |

- **A hold** moves the stay's leaving by `days`, and both dates of each later stay of the same herd, except those that were to arrive on `until` or after it. A date that's pushed past the year 9999 gets 400 `out_of_range`.
- **Steps apply in order.** A malformed request gets 400, and otherwise a grazier's that has a `change_paddock` gets 403. Then the first step that's refused gives the status and error of its single edit, with its number from 1 as `step`.
- **Overlap, rest and cover are judged only on the final plan.** In such a refusal, a stay that the revision would add has `step` in place of `id`.
- **The reply's** `stays` are those that were added or end up different, in order of leaving, and an added one also has `step`. `canceled` has the canceled ids, in step order.
- **With `"dry_run": true`,** the status and reply are the same, except that added stays have no `id`. Nothing is saved or reserved.

## Removing a herd

Removing a herd that has stays is refused as `has_stays`, unless the request has `with_stays=true`. This removes the herd and takes its stays out of the plan, as one edit, and gets 204:

    curl -X DELETE "127.0.0.1:8080/herds/$cows?with_stays=true" -H "$grazier"

- **The herd is gone.** It isn't listed, and doesn't count toward the limit on herds. Reading, changing or removing it gets 404, and a new stay for it gets 400 `unknown_herd`.
- **Its days from today on are free,** and the grass that it would have eaten is back in the projection. A stay that begins today or later is canceled, and one that's under way ends today.
- **The days that it has already grazed stay on record,** since the past is locked. Those stays can still be read, with the herd's old id, and their paddocks still need their rest after them.

## Known limits

- **A herd that overstays can't be extended a day late.** Once its day of leaving has passed, the stay is locked, and a new stay in the same paddock is short of rest. The manager can get round that with one revision, which lowers the paddock's `min_rest_days` to the days since the stay ended, gives its measured cover, and adds a stay from today. The rest can be put back the next day, and until then the lower one applies to every stay in that paddock.
- **`/healthz` says `ok` even while edits get 507,** as they do when the disk is full. So a monitor should watch for 507 too.
- **`TZ=UTC+13` means 13 hours behind UTC,** and not ahead of it. A zone's name, such as `Pacific/Auckland`, is safer, since the service won't start if that's misspelled.
- **Very long rests can stop single edits on a very large farm.** With ten-year rests on thousands of paddocks and a very long history, single edits can get 422 `over_cpu` on a new day, until a revision has been saved.
- **A removed herd's stay that ends today can't change,** though the refusal to cancel it says that its day of leaving can.

## The clock, and backups

The service trusts the machine's clock and `TZ`, except that its today is never earlier than the date of the last saved edit.

- **A clock that's ahead** shows a later today, with the stays until then as over and their grass as eaten. If no edit is saved meanwhile, putting the clock right undoes that. But one saved edit locks every day before its date, and today stays at that date until the clock reaches it. The only cure is to restore a backup from before that edit.
- **A clock that's set back** takes today back with it, as far as the date of the last saved edit. That reopens the days since then, so a stay that was shown as over can be shifted or canceled. Putting the clock right locks them again, with whatever was changed. The only cure for such a change is a backup from before it.

In these steps, `data` is the `DATA` folder, so if yours is another, name it after `-C` and `farm=`. Give each backup a new name, and keep the older ones, since the newest may have been made after the clock went wrong.

**To make a backup,** stop the service with SIGTERM, and wait for it to exit. Then run this, start the service again, and copy the file to another machine:

    (umask 077 && tar -czf backup.tar.gz -C data .)

**To restore one,** stop the service in the same way, and put the clock and `TZ` right. Then run this, and start the service again:

    (
      set -e
      farm=data
      stop() { echo "Nothing was restored: $1" >&2; exit 1; }
      [ -d "$farm" ] || [ ! -L "${farm%/}" ] || stop "$farm is a link that leads to no folder. Is its disk mounted?"
      farm=$(realpath "$farm")
      new=$(mktemp -d "${farm%/*}/data.restored.XXXXXX")
      trap '[ ! -e "$new" ] || rm -r "$new"' EXIT
      tar -xzf backup.tar.gz -C "$new" || stop "the backup couldn't be unpacked."
      ls "$new" | grep -q '^state\.' || stop "the backup has no farm in it."
      trap '' HUP INT TERM
      if [ -e "$farm" ]; then
        old=$(mktemp -d "${farm%/*}/data.replaced.XXXXXX")
        mv "$farm" "$old/data" || { rmdir "$old"; stop "$farm couldn't be moved."; }
        mv "$new" "$farm" || { mv "$old/data" "$farm"; rmdir "$old"; stop "the backup couldn't be moved in."; }
        echo "The farm that was replaced is in $old/data"
      else
        mv "$new" "$farm"
      fi
    )

This works on a new machine too, where there's no data folder yet. If it stops, it says why and leaves the farm as it was, so put that right and run it again. Every edit since the backup is lost, and has to be entered again. Tokens are settings, so they aren't in a backup.

- **The farm that was replaced is kept** in `data.replaced.*/data` until you remove it. That's beside the data folder, and the commands print its path.
- **If `data` is a link,** it stays as it is, and the folder that it leads to is replaced. The old farm is kept beside that folder, on the same disk. A link that leads nowhere stops the commands.
- **The data folder is swapped by renaming it.** So you have to be able to write in the folder that holds it, and it has to be a folder inside its disk, and not the mount point. If the machine loses power between the two moves, move `data.replaced.*/data` back, and run the commands again.

## What's proved, and what's tested

In short, it's proved that, starting from a new farm, no route can save a plan that would break a paddock's rest or residual cover from today on, or double-book a herd or a paddock. Nor can one rewrite where a herd has been. It's also proved that a refusal for rest, cover or a double booking names a stay that really falls short, and the right shortfall. Reading requests, checking tokens, most of each reply, and saving safely through crashes and simultaneous edits are only tested. The proofs trust the machine's clock, and the library that stores the data.

The rest of this section gives the details. Something that's proved holds for every input, whereas a test tries only some.

**These are proved of whatever any route saves,** starting from a new farm:
- A stay that begins today or later has its rest, both from earlier stays and from `last_left`.
- A stay with grazing still to come ends with at least the residual cover.
- From today on, a paddock holds one herd at a time, and a herd is in one paddock at a time.
- Every stay has its paddock, and its herd or the record of a removed one. A removed herd has no grazing today or later.
- An edit is dated by the farm's clock, or by the last edit if that's later. Where a herd was before that date never changes.
- A change to a herd or a stay doesn't alter what has been eaten. It saves each paddock with the grass that was projected for that morning, unless the manager also measures or resizes that paddock.
- A grazier adds, removes and changes no paddock, except to bring its grass up to a new day, as projected.
- `last_left` is never set to a day after today.

The service also checks these on every change as it runs. It's proved that those checks never turn away an edit that a route has accepted.

**These are proved of a single edit:**
- If it's accepted, it does what was asked and nothing else, except to bring the grass up to a new day. So setting `last_left` changes no stay and no grass.
- Removing a herd with its stays keeps just their days before today, and changes no other herd and no other herd's stay. That it's never refused for a limit is only tested.
- An edit is refused just when it would break a limit or double-book a herd or a paddock, or when it:
  - is for a herd, paddock or stay that isn't there, or shifts a removed herd's stay
  - leaves a stay with no days, changes what's locked, or gives a `last_left` after today
  - removes a paddock or a herd that has stays, unless the herd's stays are to go with it
  - adds to a full farm. Counting the stays for their limit of 10,000 is only tested.

**These are proved of a revision:**
- It's accepted just when each step is allowed after the ones before it, and the final plan keeps every limit and has no double booking. It then does what its steps ask and nothing else, except to bring the grass up to a new day.
- A paddock for which no step gives a cover or an area has exactly the grass that was projected for this morning.
- The step that's refused is the first that isn't allowed. That a hold gives the held stay's reason first is only tested.

**These are proved of a refusal,** whether of a single edit or of a revision:
- It leaves the farm as it was, and its reason is one that applies.
- A refusal for overlap, rest or cover names stays that would really break the limit. Its `shortfall` is exact in days or kg, and rounded up in kg/ha.
- A short rest is counted from the later of `last_left` and the previous stay. The reply names that one, or the stay on a tie.
- A refusal for cover never names a stay that has no grazing left.

**These are proved of the grass:**
- The grass that's checked, saved and projected is what growing and eating one day at a time gives, to the gram. Covers are shown rounded down.
- In a plan that keeps its limits, no herd eats grass that isn't there, on any day.
- The passing of days never leaves a stay short or double-booked, and changes no later day's projection.

**The proofs stop in these places:**
- **Requests.** Turning a request into the right edit is only tested. That includes a new paddock's starting grass and limits, `with_stays`, and dry runs. So is turning away a malformed request, or a write with an option or a field that it doesn't take.
- **Replies.** Apart from the refusals and the grass above, replies are only tested. That includes a revision's two lists, the pages of stays, which days a projection covers, a refusal's `message`, and whether it names a stay by `id` or by `step`.
- **Saving.** It's only tested that an edit, revision or removal is saved whole and once, despite other requests, repeats and crashes. So is the rule that two edits made at once can't both succeed if together they break a limit.
- **Tokens.** The proofs take the caller's role as given. That a token is needed, and that a grazier's doesn't count as the manager's, is only tested.
- **The clock.** They trust it, and turning its time into the farm's date is only tested.
- **The store library.** They take its word for how its tables behave. It doesn't promise that an index lists a stay only once, so the code checks at run time that none comes twice in a row.
- **Panics and time limits.** They don't rule these out. Such a request gets an error.

**The rest is only tested.** A plain model goes through generated histories of all ten kinds of edit, and of revisions with all six kinds of step, with round and uneven numbers. It's compared with the farm's rows, and with the real server over HTTP and across restarts, which covers reading each request, the replies, and the words of a refusal's message. Its farms are small, and its numbers are of everyday size. Every route that writes is sent generated options and bodies that it doesn't take, and `next` is followed through generated plans and across midnight. Other tests cover tokens and roles, time zones, a clock that jumps, the ends of the ranges, a full farm, lists of stays, edits made at the same time, and crashes. test/readme.py runs the examples above, and test/misspelled_zone.py starts the service with a bad `TZ`. test/run.py tries the built server with a large farm, the largest revisions and the largest removal, and slow/largest.sh with the largest farm. test/backup.py makes and restores a backup by running the commands above, with no data folder, through links, with damaged backups, and with each command failing in turn.
