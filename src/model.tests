// Compares the real farm with a slow, plain model, over generated histories. The model lives
// through each day in turn, looks at every pair of stays, and calls none of the real code.
import random
import ./edits { Edit, HerdChanges, NewStay, PaddockChanges, Refusal, StayChanges, Unsound }
import ./farm { Conflict, Farm }
import ./samples { march }
import ./schedule { Breach }
import ./units { KgPerHectare }

const paddock_ids: List<Text> = ["north", "south"]
const herd_ids: List<Text> = ["cows", "steers"]

// Weights are in kilograms. Each paddock has two hectares, and each animal eats 12 kg a day.
data Field {
  grass: Int = 6_000,
  growth: Int = 100,
  ceiling: Int = 8_000,
  rest: Int = 10,
  residual: Int = 3_000,
}

data Booking { id: Text, herd: Int, field: Int, arrive: Int, leave: Int }

data Model {
  today: Int = 10,
  fields: List<Field> = [Field {}, Field {}],
  herd_sizes: List<Int> = [50, 50],
  bookings: List<Booking> = [],
}

fn Model.grass_on(self, at: Int, wanted: Int) -> Int {
  field = @fields[at]
  var grass = field.grass
  for day in @today..wanted {
    grass += max(0, min(field.growth, field.ceiling - grass))
    for booking in @bookings {
      if booking.field == at and booking.arrive <= day < booking.leave {
        grass -= @herd_sizes[booking.herd] * 12
      }
    }
  }

  grass
}

// Returns everything that's wrong with the plan.
fn Model.problems(self) -> List<Text> {
  var found = List<Text>()
  for booking in @bookings {
    field = @fields[booking.field]
    lacking = field.residual - @grass_on(booking.field, booking.leave)
    grazing_days_left = booking.leave - max(booking.arrive, @today)
    if grazing_days_left > 0 and lacking > 0 {
      found.push("{booking.id} lacks {lacking * 1_000} g")
    }

    for other in @bookings {
      if other.id == booking.id { continue }
      overlaps = other.arrive < booking.leave and booking.arrive < other.leave
      if overlaps and other.herd == booking.herd { found.push("{booking.id} is during {other.id}") }
      if other.field != booking.field { continue }
      if overlaps { found.push("{booking.id} meets {other.id}") }
      rest = booking.arrive - other.leave
      if booking.arrive >= @today and 0 <= rest < field.rest {
        found.push("{booking.id} lacks {field.rest - rest} days after {other.id}")
      }
    }
  }

  found
}

fn in_words(conflict: Conflict) -> Text {
  match conflict {
    :double_booked(visit, after) => "{visit.stay} is during {after.stay}"
    :in_paddock(Breach { visit, shortfall }) => match shortfall {
      :occupied(after) => "{visit.stay} meets {after.stay}"
      :rest(after, days) => "{visit.stay} lacks {days} days after {after.stay}"
      :cover(grams) => "{visit.stay} lacks {grams} g"
    }
  }
}

// Where each herd was on each day before today.
fn Model.history(self) -> List<(Text, Int, Int)> {
  var days = List<(Text, Int, Int)>()
  for booking in @bookings {
    for day in booking.arrive..min(booking.leave, @today) {
      days.push((booking.id, booking.field, day))
    }
  }

  days
}

// Makes an edit of any kind to the model, without checking it, and returns the same for the farm.
fn Model.propose(edit self, edit rng: random.Rng, new_id: Str) -> Edit {
  (field, herd) = (rng.below(2), rng.below(2))
  kind = rng.below(if @bookings.is_empty() { 10 } else { 15 })
  if kind < 4 {
    arrive = @today - 1 + rng.below(25)
    leave = arrive + rng.below(7)
    @bookings.push(Booking { id: new_id, herd, field, arrive, leave })
    return :add_stay(new_id, NewStay {
      herd: herd_ids[herd],
      paddock: paddock_ids[field],
      arrive: march(arrive),
      leave: march(leave),
    })
  }

  if kind == 4 {
    @herd_sizes[herd] = 1 + rng.below(100)
    return :change_herd(herd_ids[herd], HerdChanges { size: @herd_sizes[herd] })
  }

  if kind < 10 {
    return :change_paddock(paddock_ids[field], @fields[field].propose(edit rng))
  }

  at = @bookings.size - 1 - rng.below(min(@bookings.size, 5))
  if kind == 10 { return :cancel_stay(@bookings.remove(at).id) }

  edit booking = @bookings[at]
  booking.leave += rng.below(7) - 3
  if kind >= 13 { booking.arrive += rng.below(7) - 3 }
  if kind == 14 { booking.field = field }
  :shift_stay(booking.id, StayChanges {
    paddock: paddock_ids[booking.field],
    arrive: march(booking.arrive),
    leave: march(booking.leave),
  })
}

fn Field.propose(edit self, edit rng: random.Rng) -> PaddockChanges {
  n = rng.below(16)
  match rng.below(5) {
    0 => {
      @rest = n
      PaddockChanges { min_rest_days: n }
    }
    1 => {
      @residual = n * 300
      PaddockChanges { residual_kg_per_ha: KgPerHectare(n * 150) }
    }
    2 => {
      @growth = n * 40
      PaddockChanges { regrowth_kg_per_ha: KgPerHectare(n * 20) }
    }
    3 => {
      @ceiling = n * 700
      PaddockChanges { ceiling_kg_per_ha: KgPerHectare(n * 350) }
    }
    else => {
      @grass = n * 700
      PaddockChanges { cover_kg_per_ha: KgPerHectare(n * 350) }
    }
  }
}

// Whether the edit rewrites the past, touches a stay that's over, or leaves a stay with no days.
fn Model.forbids(self, proposed: Model, change: Edit) -> Bool {
  is_over = change is :shift_stay(id, _)
    and @bookings.any(booking => booking.id == id and booking.leave < @today)
  is_over
    or proposed.history() != @history()
    or proposed.bookings.any(booking => booking.leave <= booking.arrive)
}

fn rows(farm: Farm) -> Text {
  "{farm.today} {farm.paddocks.all().to_list()} {farm.herds.all().to_list()} {farm.stays.all().to_list()}"
}

test "the farm accepts, refuses and projects just what the model does" (seed: u32) {
  var rng = random.new(seed), farm = samples.farm(), model = Model {}
  for step in 0..60 {
    if rng.below(3) == 0 {
      later = model.today + 1 + rng.below(4)
      for at in 0..2 { model.fields[at].grass = model.grass_on(at, later) }
      model.today = later
    }

    var proposed = copy model
    change = proposed.propose(edit rng, "stay{step}")
    before = rows(farm)
    is_forbidden = model.forbids(proposed, change)
    is_accepted = {
      edits.apply(edit farm, change, march(model.today))
      true
    } catch e {
      match e {
        Refusal(_) => expect is_forbidden
        Unsound(unsound) =>
          expect not is_forbidden and proposed.problems().has(in_words(unsound.conflict))
      }

      false
    }

    expect is_accepted == (not is_forbidden and proposed.problems().is_empty())
    if is_accepted { model = proposed } else { expect rows(farm) == before }

    first = march(model.today).day_number()
    for at, id in paddock_ids {
      for i, day in farm.schedule(id, farm.paddock(id)).outlook(first, first + 30) {
        expect day.evening == model.grass_on(at, model.today + i + 1) * 1_000
      }
    }
  }
}
