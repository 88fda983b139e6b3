// Lists stays a page at a time, in order of leaving.
import time { Date }
import server/http
import server/store { Page }
import ./farm { Farm, Stay }

type PageSize = Int where 1 <= it <= 1_000

pub data Wanted is http.Query {
  herd: Text?,
  paddock: Text?,
  from: Date?,
  cursor: Text = "",
  limit: PageSize = 100,
}

fn Wanted.matches(self, stay: Stay) -> Bool {
  (@herd is none or @herd == stay.herd) and (@paddock is none or @paddock == stay.paddock)
}

// The earliest day of leaving, if there is one. Without a `from`, a first page starts at today,
// and a later one goes on from its cursor, even if that's before today.
fn Wanted.earliest(self, farm: Farm, today: Date) -> Date? {
  @from else (if is_cursor(farm, @cursor) { none } else { today })
}

pub fn page_of<Item: Owned>(
  farm: Farm,
  wanted: Wanted,
  today: Date,
  to_item: fn(Str, Stay) -> Item,
) -> Page<Item> {
  var rows = farm.stays.all_by(it => it.leave)
  if wanted.earliest(farm, today) is some(day) { rows = rows.from(day) }
  rows.page(wanted.cursor, wanted.limit, (id, stay) => {
    if wanted.matches(stay) { some(to_item(id, stay)) } else { none }
  })
}

// It comes before every real stay, since a farm's today is never before 1970.
const trial_stay = Stay {
  herd: "",
  paddock: "",
  arrive: Date { year: 1969, month: 1, day: 1 },
  leave: Date { year: 1969, month: 1, day: 2 },
}

// The store starts again if it's given text that's no cursor, but doesn't say that it has. So this
// tries the text on a copy, whose first row only a real cursor would skip.
fn is_cursor(farm: Farm, text: Str) -> Bool {
  if text.is_empty() { return false }
  var stays = copy farm.stays

  // allow(lost-edit): The row is only for this trial.
  stays.put("", trial_stay)
  not stays.all_by(it => it.leave).page(text, 1, (_, stay) => some(stay)).items.has(trial_stay)
}
