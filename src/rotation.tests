// A rotation to revise. Days are days of March.
import ./samples { march }
import ./scene { Lettered, add_herd, add_paddock, grazier, plan, with_server }

pub data Rotation {
  north: Text,
  south: Text,
  east: Text,
  cows: Text,
  a: Text,
  b: Text,
  c: Text,
  d: Text,
}

pub const as_planned = "A 1-3, B 3-5, C 5-7, D 7-9"

// The cows go to North, South, East and North again. Each paddock needs 4 days of rest.
pub fn with_rotation(steps: fn(Rotation)) {
  with_server(() => {
    north = add_paddock("North", rest_days: 4)
    south = add_paddock("South", rest_days: 4)
    east = add_paddock("East", rest_days: 4)
    cows = add_herd("Cows")
    a = plan(cows, north, 1, 3).text_at("id")
    b = plan(cows, south, 3, 5).text_at("id")
    c = plan(cows, east, 5, 7).text_at("id")
    d = plan(cows, north, 7, 9).text_at("id")
    steps(Rotation { north, south, east, cows, a, b, c, d })
  })
}

pub Rotation is Lettered {
  fn letters(self) -> List<(Text, Text)> { [(@a, "A"), (@b, "B"), (@c, "C"), (@d, "D")] }
}

pub fn Rotation.saved(self) -> Text { @stays_in(grazier().get("/stays?from={march(1)}")) }
