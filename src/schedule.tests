// Today is day 100. The paddock has 600, grows 10 a day up to 800, rests for 10 days and has to
// be left with 300.
fn with_visits(visits: [Visit]) -> Schedule {
  growth = Growth { per_day: 10, ceiling: 800 }
  Schedule { today: 100, grass: 600, growth, min_rest: 10, residual: 300, visits }
}

fn visit(arrive: DayNumber, leave: DayNumber, demand: GramsPerDay = 10) -> Visit {
  Visit { stay: "from {arrive}", arrive, leave, demand }
}

fn shortfall(visits: [Visit]) -> Shortfall? { with_visits(visits).first_breach()?.shortfall }

test "a paddock has to stand empty for its minimum rest, and no longer" {
  first = visit(100, 103)
  expect shortfall([first, visit(113, 114)]) is none
  expect shortfall([first, visit(112, 114)]) == :rest(first, 1)
  expect shortfall([first, visit(103, 114)]) == :rest(first, 10)
  expect shortfall([first, visit(102, 114)]) == :occupied(first)
  expect shortfall([first, first]) == :occupied(first)
}

test "a visit that's over still needs its rest, but a rest that's over isn't judged" {
  past = visit(90, 95)
  expect shortfall([past, visit(100, 101)]) == :rest(past, 5)
  expect shortfall([past, visit(99, 101)]) is none
}

fn shortfall_if_left(last_left: DayNumber, visits: [Visit]) -> Shortfall? {
  Schedule { ..with_visits(visits), last_left }.first_breach()?.shortfall
}

test "a rest is counted from the later of last_left and the previous visit" {
  (past, next) = (visit(90, 95), visit(104, 105))
  expect shortfall_if_left(94, [past, next]) == :rest(past, 1)
  expect shortfall_if_left(95, [past, next]) == :rest(past, 1)
  expect shortfall_if_left(96, [past, next]) == :rest_since(96, 2)
  expect shortfall_if_left(96, [next]) == :rest_since(96, 2)
  expect shortfall_if_left(94, [next]) is none
}

test "last_left judges a visit that begins today, but not one that began before" {
  expect shortfall_if_left(100, [visit(100, 102)]) == :rest_since(100, 10)
  expect shortfall_if_left(100, [visit(99, 102)]) is none
}

test "a herd may leave exactly the residual, and not a gram less" {
  expect shortfall([visit(100, 101, 310)]) is none
  expect shortfall([visit(100, 101, 311)]) == :cover(1)
}

test "a visit that fits by itself can leave a later one short" {
  later = visit(115, 118, 150)
  expect shortfall([later]) is none
  expect with_visits([visit(100, 102, 50), later]).first_breach()
    == Breach { visit: later, shortfall: :cover(70) }
}

test "a long rest gives no more grass than the ceiling" {
  expect shortfall([visit(2_000_000, 2_000_001, 501)]) == :cover(1)
}

test "only the days that are left of a visit take grass" {
  expect shortfall([visit(50, 60, 999), visit(90, 102, 160)]) is none
  expect shortfall([visit(50, 60, 999), visit(90, 103, 160)]) == :cover(150)
}

test "a visit is judged for cover until the day that it ends" {
  expect Schedule { ..with_visits([visit(90, 100)]), grass: 0 }.first_breach() is none
  expect Schedule { ..with_visits([visit(90, 101)]), grass: 0 }.first_breach()?.shortfall
    == :cover(300)
}

test "the grass is known on any morning" {
  schedule = with_visits([visit(80, 85), visit(98, 102, 60), visit(112, 114, 110)])
  mornings = [100, 101, 102, 103, 112, 113, 114, 115, 900].map(day => Int(schedule.grass_on(day)))
  expect mornings == [600, 550, 500, 510, 600, 500, 400, 410, 800]
}

test "an outlook has each day's herd, and its grass in the morning and the evening" {
  grazing = visit(102, 103, 60)
  expect with_visits([grazing]).outlook(101, 103) == [
    Outlook { day: 101, visit: none, morning: 610, evening: 620 },
    Outlook { day: 102, visit: grazing, morning: 620, evening: 570 },
    Outlook { day: 103, visit: none, morning: 570, evening: 580 },
  ]
}
