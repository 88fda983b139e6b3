// A slow, plain model of the farm. It lives through each day in turn, looks at every pair of stays,
// and calls none of the real code. Its paddocks, herds and stays are fields, mobs and bookings, so
// that they can't be taken for the real ones.
import json
import ./edits { Edit }
import ./farm { Farm, Herd, Paddock, Stay, Terms }
import ./samples { march }
import ./units { Hectares, KgPerHead, KgPerHectare }

// The area is in hundredths of a hectare, and the grass in grams. The growth, the ceiling and the
// residual are in tenths of a kg/ha.
pub data Field {
  name: Text = "North",
  area: Int = 200,
  grass: Int = 6_000_000,
  growth: Int = 500,
  ceiling: Int = 40_000,
  residual: Int = 15_000,
  rest_days: Int = 10,
  last_left: Int? = none,
  corrections: Int = 0,
}

// The intake is in hundredths of a kilogram.
pub data Mob { name: Text = "Cows", size: Int = 50, intake: Int = 1_200 }

pub data Booking { herd: Text, field: Text, arrive: Int, leave: Int }

// Days are days of March.
pub data Model {
  today: Int,
  fields: Map<Text, Field> = Map(),
  mobs: Map<Text, Mob> = Map(),
  removed: Map<Text, Mob> = Map(),  // only those that had grazed
  bookings: Map<Text, Booking> = Map(),
}

// This is the farm that `scene.with_farm` enters, given a rest of 10 days.
pub fn Model.sample(today: Int) -> Model {
  Model {
    today,
    fields: Map.of_pairs([("north", Field {}), ("south", Field { name: "South" })]),
    mobs: Map.of_pairs([("cows", Mob {}), ("heifers", Mob { name: "Heifers" })]),
  }
}

pub fn Field.grams(self, tenths_per_hectare: Int) -> Int {
  grams_per_hectare = tenths_per_hectare * 100
  grams_per_hectare * @area / 100
}

pub fn Model.grass_on(self, id: Str, wanted: Int) -> Int {
  field = @fields[id]
  var grass = field.grass
  for day in @today..wanted {
    grass += max(0, min(field.grams(field.growth), field.grams(field.ceiling) - grass))
    for _, booking in @bookings {
      if booking.field == id and booking.arrive <= day < booking.leave {
        mob = @mobs[booking.herd]
        grass -= mob.size * mob.intake * 1_000 / 100
      }
    }
  }

  grass
}

pub fn Model.wait(edit self, days: Int) {
  for id in @fields.keys() { @fields[id].grass = @grass_on(id, @today + days) }
  @today += days
}

fn Model.in_words(self, booking: Booking) -> Text {
  mob = @removed.get(booking.herd) else @mobs[booking.herd]
  "{mob.name} in {@fields[booking.field].name} from {march(booking.arrive)} to {march(booking.leave)}"
}

fn in_days(count: Int) -> Text {
  if count == 1 { "1 day" } else { "{count} days" }
}

// Returns everything that's wrong with the plan, each as `summary` would give its refusal.
pub fn Model.problems(self) -> List<Text> {
  var found = List<Text>()
  for id, booking in @bookings {
    field = @fields[booking.field]
    lacking = field.grams(field.residual) - @grass_on(booking.field, booking.leave)
    grazing_days_left = booking.leave - max(booking.arrive, @today)
    if grazing_days_left > 0 and lacking > 0 {
      tenths = lacking / field.area + if lacking % field.area > 0 { 1 } else { 0 }
      kg = "{lacking / 1_000}.{(lacking % 1_000).zero_pad(3)}"
      cover = "{tenths / 10}.{tenths % 10}"
      found.push(
        "short_of_cover \{\"kg\":{kg},\"kg_per_ha\":{cover}} The stay of {@in_words(booking)} would be {cover} kg/ha short of the residual cover."
      )
    }

    if @problem_since_left(booking) is some(problem) { found.push(problem) }
    for other_id, other in @bookings {
      if other_id != id { found.append(@problems_between(booking, other)) }
    }
  }

  found
}

// If an earlier booking ends on `last_left` or after it, the rest is counted from that one.
fn Model.problem_since_left(self, booking: Booking) -> Text? {
  field = @fields[booking.field]
  left = try field.last_left
  lacking = field.rest_days - (booking.arrive - left)
  is_grazed_since = @bookings.any((_, other) => {
    other.field == booking.field and left <= other.leave <= booking.arrive
  })

  if booking.arrive < @today or lacking <= 0 or is_grazed_since { return none }
  "short_of_rest \{\"days\":{lacking}} The stay of {@in_words(booking)} would be {in_days(lacking)} short of rest after the paddock was last left on {march(left)}."
}

fn Model.problems_between(self, booking: Booking, other: Booking) -> List<Text> {
  var found = List<Text>(), shared = 0
  for day in booking.arrive..booking.leave {
    if other.arrive <= day < other.leave { shared += 1 }
  }

  if shared > 0 {
    overlap = "\{\"days\":{shared}} The stay of {@in_words(booking)} would overlap that of {@in_words(other)} by {in_days(shared)}."
    if other.herd == booking.herd { found.push("herd_double_booked {overlap}") }
    if other.field == booking.field { found.push("paddock_occupied {overlap}") }
  }

  rest = booking.arrive - other.leave
  lacking = @fields[booking.field].rest_days - rest
  is_left_since = @fields[booking.field].last_left is some(left) and left > other.leave
  if other.field == booking.field
      and booking.arrive >= @today
      and rest >= 0
      and lacking > 0
      and not is_left_since {
    found.push(
      "short_of_rest \{\"days\":{lacking}} The stay of {@in_words(booking)} would be {in_days(lacking)} short of rest after that of {@in_words(other)}."
    )
  }

  found
}

// Each of the herd's bookings loses its days from today on, and goes if it has none left.
pub fn Model.remove_with_stays(edit self, herd: Str) {
  mob = @mobs.swap_remove(herd) else return
  for _, edit booking in @bookings {
    if booking.herd == herd { booking.leave = min(booking.leave, @today) }
  }

  @bookings.retain((_, booking) => booking.arrive < booking.leave)
  if @bookings.any((_, booking) => booking.herd == herd) { @removed[herd] = mob }
}

// Where each herd was on each day before today.
fn Model.history(self) -> Set<(Text, Text, Int)> {
  var days = Set<(Text, Text, Int)>()
  for id, booking in @bookings {
    for day in booking.arrive..min(booking.leave, @today) { days.add((id, booking.field, day)) }
  }

  days
}

// Whether the edit is for a row that isn't there, touches a stay that's over or a removed herd's,
// rewrites the past, says that a paddock was left on a day to come, or leaves a stay with no days,
// no herd or no paddock.
pub fn Model.forbids(self, proposed: Model, change: Edit) -> Bool {
  is_out_of_reach = match change {
    :add_paddock(_, _) | :add_herd(_, _) | :add_stay(_, _) => false
    :change_paddock(id, _) | :remove_paddock(id) => not @fields.has(id)
    :change_herd(id, _) | :remove_herd(id) | :remove_herd_with_stays(id) => not @mobs.has(id)
    :shift_stay(id, _) | :cancel_stay(id) =>
      not @bookings.has(id) or @bookings[id].leave < @today or @removed.has(@bookings[id].herd)
  }

  if proposed.fields.any((_, field) => field.last_left is some(left) and left > @today) {
    return true
  }

  is_out_of_reach or proposed.history() != @history() or proposed.bookings.any((_, booking) => {
    booking.leave <= booking.arrive
      or not (proposed.mobs.has(booking.herd) or proposed.removed.has(booking.herd))
      or not proposed.fields.has(booking.field)
  })
}

pub fn Field.row(self) -> Paddock {
  terms = Terms {
    name: @name,
    area_ha: Hectares.units(@area),
    regrowth_kg_per_ha: KgPerHectare.units(@growth),
    ceiling_kg_per_ha: KgPerHectare.units(@ceiling),
    min_rest_days: @rest_days,
    residual_kg_per_ha: KgPerHectare.units(@residual),
    last_left: @last_left.map(day => march(day)),
  }

  Paddock { terms, grass: @grass, corrections: @corrections }
}

pub fn Mob.row(self) -> Herd {
  Herd { name: @name, size: @size, intake_kg_per_head: KgPerHead.units(@intake) }
}

pub fn Model.as_farm(self) -> Farm {
  var farm = Farm { today: march(@today) }
  for id, field in @fields { farm.paddocks.insert(id, field.row()) }
  for id, mob in @mobs { farm.herds.insert(id, mob.row()) }
  for id, mob in @removed { farm.removed_herds.insert(id, mob.row()) }
  for id, booking in @bookings {
    farm.stays.insert(id, Stay {
      herd: booking.herd,
      paddock: booking.field,
      arrive: march(booking.arrive),
      leave: march(booking.leave),
    })
  }

  farm
}

// What a user reads in the refusal of a conflict.
pub fn summary(body: [u8]) -> Text {
  reply = json.parse(body)
  "{reply.at("error").text()} {reply.at("shortfall").json()} {reply.at("message").text()}"
}

// All of a farm's rows, to compare with those of the model's.
pub fn rows(farm: Farm) -> Text {
  "{farm.today} {farm.paddocks.all().to_list()} {farm.herds.all().to_list()} {farm.stays.all().to_list()} {farm.removed_herds.all().to_list()}"
}
