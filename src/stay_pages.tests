// Listing stays a page at a time. Days are days of March.
import random
import server/scenarios { Reply, day, move_clock }
import ./samples { march }
import ./scene { Ids, day_at, expect_bad_field, grazier, plan, with_one_stay }

with scenarios

fn list(query: Str) -> Reply { grazier().get("/stays?{query}") }

// The day that each stay on the page ends, as in "5 7".
fn leaving(page: Reply) -> Text {
  List.filled_by(page.int_at("stays.size"), i => day_at(page, "stays.{i}.leave")).join(" ")
}

test "a page has 100 stays, unless it's asked for 1 to 1,000" {
  with_one_stay(rest_days: 4, arrive: 3, leave: 5, (ids, _) => {
    for i in 1..=100 {
      expect plan(ids.cows, ids.south, i * 10, i * 10 + 1).status() == 201
    }

    (usual, longest) = (grazier().get("/stays"), list("limit=1000"))
    expect usual.int_at("stays.size") == 100 and usual.json_at("next") != "null"
    expect longest.int_at("stays.size") == 101 and longest.json_at("next") == "null"
    for limit in [0, 1_001] { expect_bad_field(list("limit={limit}"), "limit") }
  })
}

test "a cursor goes on from a page of past stays, unless there's a later `from`" {
  with_one_stay(rest_days: 4, arrive: 3, leave: 5, (ids, _) => {
    for arrive in [6, 11, 16, 25] {
      expect plan(ids.cows, ids.south, arrive, arrive + 1).status() == 201
    }

    move_clock(day * 19)
    first = list("from={march(1)}&limit=2")
    expect leaving(first) == "5 7"

    cursor = "cursor={first.text_at("next")}"
    expect leaving(list(cursor)) == "12 17 26"
    expect leaving(list("{cursor}&from={march(1)}")) == "12 17 26"
    expect leaving(list("{cursor}&from={march(15)}")) == "17 26"
    for no_cursor in ["cursor=junk", "cursor="] {
      expect leaving(list(no_cursor)) == "26"
      expect leaving(list("{no_cursor}&from={march(10)}")) == "12 17 26"
    }
  })
}

test "a cursor goes on after midnight, even if the stay that it stopped at has changed" {
  is_extended = each(false, true)
  with_one_stay(rest_days: 4, arrive: 3, leave: 5, (ids, _) => {
    other = plan(ids.heifers, ids.south, 3, 5).text_at("id")
    expect plan(ids.cows, ids.south, 10, 11).status() == 201
    move_clock(day * 4)
    first = list("limit=1")
    expect leaving(first) == "5" and first.text_at("stays.0.id") != other

    // No stay then comes before the cursor.
    if is_extended {
      path = "/stays/{first.text_at("stays.0.id")}"
      expect grazier().patch(path, `{"leave":"2027-03-06"}`).status() == 200
    }

    move_clock(day)
    rest = list("cursor={first.text_at("next")}")
    expect leaving(rest) == if is_extended { "5 6 11" } else { "5 11" }
    expect rest.text_at("stays.0.id") == other
  })
}

data Planned { id: Text, herd: Text, paddock: Text, leave: Int }

// Adds stays that are small enough to fit, of which many end on the same day as another.
fn plan_at_random(ids: Ids, a: Str, edit rng: random.Rng) -> List<Planned> {
  var planned: List<Planned> = [Planned { id: a, herd: ids.cows, paddock: ids.north, leave: 5 }]
  for _ in 0..16 {
    herd = [ids.cows, ids.heifers][rng.below(2)]
    paddock = [ids.north, ids.south][rng.below(2)]
    leave = 5 * (1 + rng.below(6))
    added = plan(herd, paddock, leave - 1, leave)
    if added.status() == 201 {
      planned.push(Planned { id: added.text_at("id"), herd, paddock, leave })
    }
  }

  planned
}

test "following `next` gives each stay that the first page asked for, once and in order" (
  seed: u32,
  text: Text,
) {
  with_one_stay(rest_days: 4, arrive: 3, leave: 5, (ids, a) => {
    var rng = random.new(seed), today = 1
    planned = plan_at_random(ids, a, edit rng)
    while today <= 31 {
      from = if rng.below(2) == 0 { some(today + 5 - rng.below(25)) } else { none }
      herd = if rng.below(3) == 0 { ids.cows } else { "" }
      paddock = if rng.below(3) == 0 { ids.south } else { "" }
      wanted = planned.filter(stay => {
        stay.leave >= (from else today)
          and stay.herd.starts_with(herd)
          and stay.paddock.starts_with(paddock)
      })

      // Text that's no cursor asks for the first page.
      var cursor: Text = ["", text.percent_encode()][rng.below(2)]
      var listed = List<Text>()
      loop {
        var query = "herd={herd}&paddock={paddock}&limit={1 + rng.below(3)}&cursor={cursor}"
        if from is some(date) and (listed.is_empty() or rng.below(2) == 0) {
          query.add("&from={march(date)}")
        }

        page = list(query)
        listed.append(List.filled_by(page.int_at("stays.size"), i => page.text_at("stays.{i}.id")))
        expect listed.size <= wanted.size
        if rng.below(2) == 0 {
          move_clock(day)
          today += 1
        }

        if page.json_at("next") == "null" { break }
        cursor = page.text_at("next")
      }

      expect listed == wanted.sorted_by(stay => (stay.leave, stay.id[..])).map(stay => stay.id)
    }
  })
}
