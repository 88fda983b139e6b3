# Paddock Rest and Forage Planner

An HTTP service for planning herd moves among paddocks. It projects each paddock's grass day by day, and refuses any edit that would leave a stay short of rest or cover, naming the stay and the shortfall.

## Running it

    stet build
    MANAGER_TOKENS=mia:[REDACTED] GRAZIER_TOKENS=gus:[REDACTED] tmp/main

| Setting | Meaning |
|-|-|
| `MANAGER_TOKENS`, `GRAZIER_TOKENS` | Comma-separated `name:token` pairs. Use long random tokens. To add or remove someone, change the list and restart |
| `TZ` | The farm's time zone, such as `Pacific/Auckland`, which decides what day it is. The default is the machine's |
| `HOST`, `PORT`, `DATA` | Where it listens and saves. The defaults are 127.0.0.1, 8080 and data/ |

Add a paddock and a herd, and then use the ids that come back in place of PADDOCK and HERD:

    manager='Authorization: Bearer [REDACTED]'
    grazier='Authorization: Bearer [REDACTED]'
    curl 127.0.0.1:8080/paddocks -H "$manager" --json '{"name": "North", "area_ha": 2, "cover_kg_per_ha": 3000, "regrowth_kg_per_ha": 50, "min_rest_days": 21, "residual_kg_per_ha": 1500}'
    curl 127.0.0.1:8080/herds -H "$grazier" --json '{"name": "Cows", "size": 50, "intake_kg_per_head": 12}'
    curl 127.0.0.1:8080/stays -H "$grazier" --json '{"herd": "HERD", "paddock": "PADDOCK", "arrive": "2035-04-01", "leave": "2035-04-10"}'
    curl '127.0.0.1:8080/paddocks/PADDOCK/grass?from=2035-04-01&days=10' -H "$grazier"
    curl -X PATCH 127.0.0.1:8080/herds/HERD -H "$grazier" --json '{"size": 60}'

The last is refused with 409, since 60 head would eat too much:

    {"error": "short_of_cover",
     "message": "The stay of Cows in North from 2035-04-01 to 2035-04-10 would be 340.0 kg/ha short of the residual cover.",
     "stay": {"id": "…", "herd": "…", "herd_name": "Cows", "paddock": "…", "paddock_name": "North", "arrive": "2035-04-01", "leave": "2035-04-10"},
     "shortfall": {"kg": 680.000, "kg_per_ha": 340.0}}

## Routes

| Route | Who | Takes |
|-|-|-|
| `POST /paddocks`, `PATCH /paddocks/:id` | The manager | `name`, `area_ha`, `cover_kg_per_ha` (this morning), `regrowth_kg_per_ha` (a day), `min_rest_days`, `residual_kg_per_ha`, and optionally `ceiling_kg_per_ha` |
| `DELETE /paddocks/:id` | The manager | |
| `POST /herds`, `PATCH /herds/:id` | Either | `name`, `size`, `intake_kg_per_head` (a day) |
| `POST /stays`, `PATCH /stays/:id` | Either | `herd` (POST only), `paddock`, `arrive`, `leave` |
| `DELETE /herds/:id`, `DELETE /stays/:id` | Either | |
| `GET /paddocks`, `GET /herds`, and `/:id` under these and `/stays` | Either | |
| `GET /stays` | Either | Optionally `herd`, `paddock`, `from` (the earliest day of leaving, by default today), `limit` (up to 1,000) and `cursor` (the last page's `next`) |
| `GET /paddocks/:id/grass` | Either | Optionally `from` (today or later) and `days` (30, or up to 366) |
| `GET /healthz` | Anyone | |

A PATCH changes only the fields that it sends. A write that repeats an `idempotency-key` header isn't made twice. Besides `short_of_cover`, a plan can be refused as `short_of_rest`, `paddock_occupied` or `herd_double_booked`, which give the shortfall in `days`, and the `other_stay`.

## Growth, rest and the past

- **Growth levels off at a ceiling,** which is 4,000 kg/ha unless the manager sets another. Each day the grass grows by its regrowth, but not past the ceiling, and then the herd eats its size times its intake. Weights are dry matter.
- **A herd grazes on the day that it arrives, and not on the day that it leaves.** After it leaves on the 10th, a rest of 21 days lets the next herd arrive on the 31st.
- **A stay that ends today has done its grazing, and isn't judged for cover.** So a stay under way can always be ended today, and is then in the way of no measurement or other edit. It's judged again if it's extended.
- **Days before today are locked.** A stay can be shifted or canceled through the day that it begins. After that only its day of leaving can change, to today or later, and once that day has passed nothing can. A change to a herd or a paddock applies from this morning.

## What's proved, and what's tested

These are proved, taking the store library's word for how its tables behave:
- No route can save a plan in which a stay that hasn't begun lacks its rest, a stay with grazing still to come leaves less than the residual cover, or two stays that aren't over share a day and a paddock or a herd.
- In such a plan, no paddock's grass runs out on any day, and the passing of days can't make a paddock's stays break its limits.
- The grass in the check and in the projection is what growing and eating one day at a time gives, to the gram.
- Given a paddock's stays in order, the check objects only if they overlap or break a limit. The stay that it names for rest or cover is short by exactly the amount that it finds.
- A refusal for cover never names a stay that has no grazing left.
- An edit that's refused leaves the farm as it was.
- No route changes where a herd was before the farm's today, and that day never goes back.

These are checked at run time on every change, and tested: only the manager changes what's entered for a paddock, and every stay has its herd and its paddock.

The rest is only tested. A plain model checks, over generated histories, that each edit does what was asked, that no fair edit is refused, and that the grass is carried forward rightly as days pass. Other tests cover tokens, the date, the units and words in replies, edits made at the same time, and crashes. test/run.py tries the built server with a large farm, and slow/largest.sh with the largest.
