// Compares the real farm with a slow, plain model, over generated histories. The model lives
// through each day in turn, looks at every pair of stays, and calls none of the real code.
import json
import random { Rng }
import ./edits { Edit, HerdChanges, NewStay, PaddockChanges, Refusal, StayChanges, Unsound }
import ./farm { Farm, Herd, Paddock, Stay, Terms }
import ./refusals
import ./samples { march }
import ./units { Hectares, KgPerHead, KgPerHectare }

// The area is in hundredths of a hectare, the grass in grams, and the rest in tenths of a kg/ha.
// No two fields or mobs get the same name, so a message tells which stay it's about.
pub data Field {
  name: Text = "North",
  area: Int = 200,
  grass: Int = 6_000_000,
  growth: Int = 500,
  ceiling: Int = 40_000,
  residual: Int = 15_000,
  rest_days: Int = 10,
  last_left: Int? = none,
  corrections: Int = 0,
}

// The intake is in hundredths of a kilogram.
pub data Mob { name: Text = "Cows", size: Int = 50, intake: Int = 1_200 }

pub data Booking { herd: Text, field: Text, arrive: Int, leave: Int }

// Days are days of March.
pub data Model {
  today: Int,
  fields: Map<Text, Field> = Map(),
  mobs: Map<Text, Mob> = Map(),
  removed: Map<Text, Mob> = Map(),  // only those that had grazed
  bookings: Map<Text, Booking> = Map(),
}

// This is the farm that `scene.with_farm` enters, given a rest of 10 days.
pub fn Model.sample(today: Int) -> Model {
  Model {
    today,
    fields: Map.of_pairs([("north", Field {}), ("south", Field { name: "South" })]),
    mobs: Map.of_pairs([("cows", Mob {}), ("heifers", Mob { name: "Heifers" })]),
  }
}

fn Field.grams(self, tenths_per_hectare: Int) -> Int {
  grams_per_hectare = tenths_per_hectare * 100
  grams_per_hectare * @area / 100
}

pub fn Model.grass_on(self, id: Str, wanted: Int) -> Int {
  field = @fields[id]
  var grass = field.grass
  for day in @today..wanted {
    grass += max(0, min(field.grams(field.growth), field.grams(field.ceiling) - grass))
    for _, booking in @bookings {
      if booking.field == id and booking.arrive <= day < booking.leave {
        mob = @mobs[booking.herd]
        grass -= mob.size * mob.intake * 1_000 / 100
      }
    }
  }

  grass
}

pub fn Model.wait(edit self, days: Int) {
  for id in @fields.keys() { @fields[id].grass = @grass_on(id, @today + days) }
  @today += days
}

fn Model.in_words(self, booking: Booking) -> Text {
  mob = @removed.get(booking.herd) else @mobs[booking.herd]
  "{mob.name} in {@fields[booking.field].name} from {march(booking.arrive)} to {march(booking.leave)}"
}

fn in_days(count: Int) -> Text {
  if count == 1 { "1 day" } else { "{count} days" }
}

// Returns everything that's wrong with the plan, each as `summary` would give its refusal.
pub fn Model.problems(self) -> List<Text> {
  var found = List<Text>()
  for id, booking in @bookings {
    field = @fields[booking.field]
    lacking = field.grams(field.residual) - @grass_on(booking.field, booking.leave)
    grazing_days_left = booking.leave - max(booking.arrive, @today)
    if grazing_days_left > 0 and lacking > 0 {
      tenths = lacking / field.area + if lacking % field.area > 0 { 1 } else { 0 }
      kg = "{lacking / 1_000}.{(lacking % 1_000).zero_pad(3)}"
      cover = "{tenths / 10}.{tenths % 10}"
      found.push(
        "short_of_cover \{\"kg\":{kg},\"kg_per_ha\":{cover}} The stay of {@in_words(booking)} would be {cover} kg/ha short of the residual cover."
      )
    }

    if @problem_since_left(booking) is some(problem) { found.push(problem) }
    for other_id, other in @bookings {
      if other_id != id { found.append(@problems_between(booking, other)) }
    }
  }

  found
}

// If an earlier booking ends on `last_left` or after it, the rest is counted from that one.
fn Model.problem_since_left(self, booking: Booking) -> Text? {
  field = @fields[booking.field]
  left = try field.last_left
  lacking = field.rest_days - (booking.arrive - left)
  is_grazed_since = @bookings.any((_, other) => {
    other.field == booking.field and left <= other.leave <= booking.arrive
  })

  if booking.arrive < @today or lacking <= 0 or is_grazed_since { return none }
  "short_of_rest \{\"days\":{lacking}} The stay of {@in_words(booking)} would be {in_days(lacking)} short of rest after the paddock was last left on {march(left)}."
}

fn Model.problems_between(self, booking: Booking, other: Booking) -> List<Text> {
  var found = List<Text>(), shared = 0
  for day in booking.arrive..booking.leave {
    if other.arrive <= day < other.leave { shared += 1 }
  }

  if shared > 0 {
    overlap = "\{\"days\":{shared}} The stay of {@in_words(booking)} would overlap that of {@in_words(other)} by {in_days(shared)}."
    if other.herd == booking.herd { found.push("herd_double_booked {overlap}") }
    if other.field == booking.field { found.push("paddock_occupied {overlap}") }
  }

  rest = booking.arrive - other.leave
  lacking = @fields[booking.field].rest_days - rest
  is_left_since = @fields[booking.field].last_left is some(left) and left > other.leave
  if other.field == booking.field
      and booking.arrive >= @today
      and rest >= 0
      and lacking > 0
      and not is_left_since {
    found.push(
      "short_of_rest \{\"days\":{lacking}} The stay of {@in_words(booking)} would be {in_days(lacking)} short of rest after that of {@in_words(other)}."
    )
  }

  found
}

// What a user reads in the refusal of a conflict.
pub fn summary(body: [u8]) -> Text {
  reply = json.parse(body)
  "{reply.at("error").text()} {reply.at("shortfall").json()} {reply.at("message").text()}"
}

// Where each herd was on each day before today.
fn Model.history(self) -> Set<(Text, Text, Int)> {
  var days = Set<(Text, Text, Int)>()
  for id, booking in @bookings {
    for day in booking.arrive..min(booking.leave, @today) { days.add((id, booking.field, day)) }
  }

  days
}

// Whether the edit is for a row that isn't there, touches a stay that's over or a removed herd's,
// rewrites the past, says that a paddock was left on a day to come, or leaves a stay with no days,
// no herd or no paddock.
pub fn Model.forbids(self, proposed: Model, change: Edit) -> Bool {
  is_out_of_reach = match change {
    :add_paddock(_, _) | :add_herd(_, _) | :add_stay(_, _) => false
    :change_paddock(id, _) | :remove_paddock(id) => not @fields.has(id)
    :change_herd(id, _) | :remove_herd(id) | :remove_herd_with_stays(id) => not @mobs.has(id)
    :shift_stay(id, _) | :cancel_stay(id) =>
      not @bookings.has(id) or @bookings[id].leave < @today or @removed.has(@bookings[id].herd)
  }

  if proposed.fields.any((_, field) => field.last_left is some(left) and left > @today) {
    return true
  }

  is_out_of_reach or proposed.history() != @history() or proposed.bookings.any((_, booking) => {
    booking.leave <= booking.arrive
      or not (proposed.mobs.has(booking.herd) or proposed.removed.has(booking.herd))
      or not proposed.fields.has(booking.field)
  })
}

// Makes an edit of any kind to the model, without checking it, and returns the same for the farm.
pub fn Model.propose(edit self, edit rng: Rng, new_id: Str) -> Edit {
  field = pick(edit rng, @fields.keys())
  herd = pick(edit rng, @mobs.keys())
  stay = pick(edit rng, @bookings.keys().last_items(5))
  match rng.below(26) {
    0 => {
      var added = Field { name: new_id }
      _ = added.propose(edit rng, new_id, @today)
      added.grass = added.grams(amount(edit rng, 56_000))
      added.corrections = 0
      @fields[new_id] = added
      :add_paddock(new_id, added.row())
    }
    1..=6 => {
      var changed = @fields.get(field) else Field {}
      changes = changed.propose(edit rng, new_id, @today)
      if @fields.has(field) { @fields[field] = changed }
      :change_paddock(field, changes)
    }
    7 => {
      _ = @fields.swap_remove(field)
      :remove_paddock(field)
    }
    8 | 23 => {
      var added = Mob { name: new_id }
      _ = added.propose(edit rng, new_id)
      @mobs[new_id] = added
      :add_herd(new_id, added.row())
    }
    9..=10 => {
      var changed = @mobs.get(herd) else Mob {}
      changes = changed.propose(edit rng, new_id)
      if @mobs.has(herd) { @mobs[herd] = changed }
      :change_herd(herd, changes)
    }
    11 => {
      _ = @mobs.swap_remove(herd)
      :remove_herd(herd)
    }
    12..=18 => {
      arrive = @today - 1 + rng.below(25)
      leave = arrive + rng.below(7)
      @bookings[new_id] = Booking { herd, field, arrive, leave }
      :add_stay(new_id, NewStay {
        herd,
        paddock: field,
        arrive: march(arrive),
        leave: march(leave),
      })
    }
    19..=22 => {
      var shifted = @bookings.get(stay) else Booking { herd, field, arrive: @today, leave: @today }
      changes = shifted.propose(edit rng, field)
      if @bookings.has(stay) { @bookings[stay] = shifted }
      :shift_stay(stay, changes)
    }
    24 => {
      @remove_with_stays(herd)
      :remove_herd_with_stays(herd)
    }
    else => {
      @bookings.retain((id, _) => id != stay)
      :cancel_stay(stay)
    }
  }
}

// Each of the herd's bookings loses its days from today on, and goes if it has none left.
fn Model.remove_with_stays(edit self, herd: Str) {
  mob = @mobs.swap_remove(herd) else return
  for _, edit booking in @bookings {
    if booking.herd == herd { booking.leave = min(booking.leave, @today) }
  }

  @bookings.retain((_, booking) => booking.arrive < booking.leave)
  if @bookings.any((_, booking) => booking.herd == herd) { @removed[herd] = mob }
}

// Now and then it's an id that nothing has.
pub fn pick(edit rng: Rng, ids: [Text]) -> Text {
  if ids.is_empty() or rng.below(20) == 0 { "missing" } else { ids[rng.below(ids.size)] }
}

// Round numbers meet a limit exactly, and others need rounding, so this gives both.
fn amount(edit rng: Rng, most: Int) -> Int {
  if rng.below(3) == 0 { rng.below(17) * (most / 16) } else { rng.below(most + 1) }
}

fn sometimes(edit rng: Rng) -> Bool { rng.below(4) == 0 }

// Each of these three changes any number of its fields.
fn Field.propose(edit self, edit rng: Rng, name: Str, today: Int) -> PaddockChanges {
  old_area = @area
  var changes = PaddockChanges {}
  if sometimes(edit rng) {
    @name = name
    changes.name = name
  }

  if sometimes(edit rng) {
    area = max(1, amount(edit rng, 640))
    @grass = @grass * area / @area
    @area = area
    changes.area_ha = Hectares.units(area)
  }

  if sometimes(edit rng) {
    cover = amount(edit rng, 56_000)
    @grass = @grams(cover)
    changes.cover_kg_per_ha = KgPerHectare.units(cover)
  }

  if @area != old_area or changes.cover_kg_per_ha is not none { @corrections += 1 }

  if sometimes(edit rng) {
    @growth = amount(edit rng, 3_200)
    changes.regrowth_kg_per_ha = KgPerHectare.units(@growth)
  }

  if sometimes(edit rng) {
    @ceiling = amount(edit rng, 56_000)
    changes.ceiling_kg_per_ha = KgPerHectare.units(@ceiling)
  }

  if sometimes(edit rng) {
    @residual = amount(edit rng, 24_000)
    changes.residual_kg_per_ha = KgPerHectare.units(@residual)
  }

  if sometimes(edit rng) {
    @rest_days = rng.below(16)
    changes.min_rest_days = @rest_days
  }

  if sometimes(edit rng) {
    left = today + 1 - rng.below(10)
    @last_left = left
    changes.last_left = march(left)
  }

  changes
}

fn Mob.propose(edit self, edit rng: Rng, name: Str) -> HerdChanges {
  var changes = HerdChanges {}
  if sometimes(edit rng) {
    @name = name
    changes.name = name
  }

  if rng.below(2) == 0 {
    @size = 1 + rng.below(100)
    changes.size = @size
  }

  if rng.below(2) == 0 {
    @intake = max(1, amount(edit rng, 2_400))
    changes.intake_kg_per_head = KgPerHead.units(@intake)
  }

  changes
}

fn Booking.propose(edit self, edit rng: Rng, field: Str) -> StayChanges {
  var changes = StayChanges {}
  if sometimes(edit rng) {
    @field = field
    changes.paddock = field
  }

  if rng.below(2) == 0 {
    @arrive += rng.below(7) - 3
    changes.arrive = march(@arrive)
  }

  if not sometimes(edit rng) {
    @leave += rng.below(7) - 3
    changes.leave = march(@leave)
  }

  changes
}

pub fn Field.row(self) -> Paddock {
  terms = Terms {
    name: @name,
    area_ha: Hectares.units(@area),
    regrowth_kg_per_ha: KgPerHectare.units(@growth),
    ceiling_kg_per_ha: KgPerHectare.units(@ceiling),
    min_rest_days: @rest_days,
    residual_kg_per_ha: KgPerHectare.units(@residual),
    last_left: @last_left.map(day => march(day)),
  }

  Paddock { terms, grass: @grass, corrections: @corrections }
}

pub fn Mob.row(self) -> Herd {
  Herd { name: @name, size: @size, intake_kg_per_head: KgPerHead.units(@intake) }
}

pub fn rows(farm: Farm) -> Text {
  "{farm.today} {farm.paddocks.all().to_list()} {farm.herds.all().to_list()} {farm.stays.all().to_list()} {farm.removed_herds.all().to_list()}"
}

pub fn Model.as_farm(self) -> Farm {
  var farm = Farm { today: march(@today) }
  for id, field in @fields { farm.paddocks.insert(id, field.row()) }
  for id, mob in @mobs { farm.herds.insert(id, mob.row()) }
  for id, mob in @removed { farm.removed_herds.insert(id, mob.row()) }
  for id, booking in @bookings {
    farm.stays.insert(id, Stay {
      herd: booking.herd,
      paddock: booking.field,
      arrive: march(booking.arrive),
      leave: march(booking.leave),
    })
  }

  farm
}

// Takes both through one history, and returns each kind of edit and outcome that it came to.
fn compare(seed: u32) -> Set<(Text, Text)> {
  var model = Model.sample(today: 10)
  var rng = random.new(seed), farm = model.as_farm(), seen = Set<(Text, Text)>()
  for step in 0..80 {
    if rng.below(4) == 0 { model.wait(1 + rng.below(4)) }

    var proposed = copy model
    change = proposed.propose(edit rng, "new{step}")
    before = rows(farm)
    is_forbidden = model.forbids(proposed, change)
    outcome: Text = {
      edits.apply(edit farm, change, march(model.today))
      "accepted"
    } catch e {
      match e {
        Refusal(refusal) => {
          expect is_forbidden
          refusal.name
        }
        Unsound(unsound) => {
          told = summary(refusals.conflict(farm, unsound).bytes() else [])
          expect not is_forbidden and proposed.problems().has(told)
          if told.contains("last left") { "short_since_left" } else { told.cut(' ').0 }
        }
      }
    }

    seen.add((kind_of(change), outcome))
    expect (outcome == "accepted") == (not is_forbidden and proposed.problems().is_empty())
    if outcome == "accepted" { model = proposed }
    expect rows(farm) == if outcome == "accepted" { rows(model.as_farm()) } else { before }

    first = march(model.today).day_number()
    for id, _ in model.fields {
      for i, day in farm.schedule(id, farm.paddock(id)).outlook(first, first + 30) {
        expect day.evening == model.grass_on(id, model.today + i + 1)
      }
    }
  }

  seen
}

fn kind_of(change: Edit) -> Text { "{change}".cut('(').0 }

test "the farm accepts, refuses, saves and projects just what the model does" (seed: u32) {
  _ = compare(seed)
}

// Without this, a change to `propose` could leave the test above with little to compare.
test "the model's histories reach each outcome of each edit, short of a full farm" {
  var seen = Set<(Text, Text)>()
  for seed in 0..100 { seen.add_all(compare(u32(seed))) }

  conflicts = "herd_double_booked paddock_occupied short_of_rest short_since_left short_of_cover"
  outcomes: List<(Text, Text)> = [
    ("add_paddock", "accepted in_the_future"),
    ("change_paddock", "accepted not_found short_of_rest short_of_cover"),
    ("change_paddock", "in_the_future short_since_left"),
    ("remove_paddock", "accepted not_found has_stays"),
    ("add_herd", "accepted"),
    ("change_herd", "accepted not_found short_of_cover"),
    ("remove_herd", "accepted not_found has_stays"),
    ("remove_herd_with_stays", "accepted not_found"),
    ("add_stay", "accepted unknown_herd unknown_paddock no_days in_the_past {conflicts}"),
    ("shift_stay", "accepted not_found unknown_paddock no_days in_the_past {conflicts}"),
    ("shift_stay", "stay_under_way stay_over unknown_herd"),
    ("cancel_stay", "accepted not_found stay_under_way stay_over"),
  ]
  for (kind, names) in outcomes {
    for name in names.words() { expect seen.has((kind, name)) }
  }
}
