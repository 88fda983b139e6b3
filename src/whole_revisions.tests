// A revision is saved whole and once, whatever happens at the same time.
import tasks
import server/scenarios { Reply, kill, power_loss, start }
import ./revision_steps { add, cancel, dry_run, hold, send, step }
import ./rotation { Rotation, as_planned, with_rotation }
import ./scene { Lettered, grazier, signed_in }

with scenarios

fn hold_by_two(ids: Rotation, caller: Int) -> Reply {
  name = ["gus", "gil"][caller]
  send([hold(ids.a, 2)], signed_in(name).with_header("idempotency-key", "key-{name}"))
}

test "of two holds at once that are too much together, one is made, and its repeat isn't" {
  with_rotation(ids => {
    replies = simulate(only: [], () => tasks.map_index(2, i => hold_by_two(ids, i)))
    winner = if replies[0].status() == 200 { 0 } else { 1 }
    (accepted, refused) = (replies[winner], replies[1 - winner])
    expect accepted.status() == 200 and refused.text_at("error") == "short_of_cover"
    expect ids.stay_at(refused, "stay") == "D 11-13"
    expect refused.text_at("shortfall.kg_per_ha") == "300.0"

    expect hold_by_two(ids, winner).body == accepted.body
    kill()
    start([])
    expect ids.saved() == "A 1-5, B 5-7, C 7-9, D 9-11"
  })
}

test "a read, a dry run and another edit see all of a revision or none of it" {
  with_rotation(ids => {
    steps = [hold(ids.a, 1), step("shift_stay", ids.d, `"leave":"2027-03-09"`)]
    replies = simulate(only: [], () => tasks.map_index(4, i => match i {
      0 => send(steps)
      1 => scene.plan(ids.cows, ids.south, 10, 11)
      2 => dry_run([hold(ids.a, -1)])
      else => grazier().get("/stays")
    }))

    revised = "A 1-4, B 4-6, C 6-8, D 8-9"
    expect ids.stays_in(replies[0]).starts_with(revised) and replies[1].status() == 201
    expect ["A 1-2, B 2-4, C 4-6, D 6-8", "A 1-3, B 3-5, C 5-7, D 7-8"].has(
      ids.stays_in(replies[2]).cut_text(", other").0
    )
    expect [as_planned, revised].has(ids.stays_in(replies[3]).cut_text(", other").0)

    was_held = replies[0].int_at("stays.size") == 5
    expect ids.saved() == "{revised}, other {if was_held { "11-12" } else { "10-11" }}"
  })
}

fn herd_and_stays(ids: Rotation) -> Text {
  "{grazier().get("/herds/{ids.cows}").int_at("size")} head, {ids.saved()}"
}

test "whatever fails, a revision is saved whole or not at all, and a retry doesn't make it twice" {
  with_rotation(ids => {
    steps = [
      hold(ids.a, 3),
      step("change_herd", ids.cows, `"size":40`),
      cancel(ids.c),
      add(ids.cows, ids.east, 20, 22),
    ]
    caller = grazier().with_header("idempotency-key", "key-1")
    reply = simulate(() => send(steps, caller))
    power_loss()
    start([])

    revised = "40 head, A 1-6, B 6-8, D 10-12, other 20-22"
    saved = herd_and_stays(ids)
    expect saved == revised or (saved == "50 head, {as_planned}" and reply.end is not :status(200))
    expect send(steps, caller).status() == 200 and herd_and_stays(ids) == revised
  })
}
