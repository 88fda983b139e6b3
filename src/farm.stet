// The farm's records, and the plan that they add up to.
import json { Json }
import time { Date, DayNumber }
import server/store
import ./growth { Growth }
import ./schedule { Breach, Schedule, Visit }
import ./soundness
import ./units { Area, Cover, Grams, HeadCount, Intake, Name, Regrowth, RestDays }

// What the manager has set for a paddock.
pub data Terms {
  name: Name,
  area_ha: Area,
  regrowth_kg_per_ha: Regrowth,
  ceiling_kg_per_ha: Cover,
  min_rest_days: RestDays,
  residual_kg_per_ha: Cover,
  last_left: Date? = none,  // when animals last left it, whatever the plan says
}

pub Terms is Json { writes_null = true }

// `corrections` goes up whenever it's measured or resized. That's how the store's rules tell those
// from an edit that has worked out the grass wrongly.
pub data Paddock { terms: Terms, grass: Grams, corrections: Int = 0 }

pub data Herd is Json { name: Name, size: HeadCount, intake_kg_per_head: Intake }

// The herd grazes on the day that it arrives, and not on the day that it leaves.
pub data Stay { herd: Text, paddock: Text, arrive: Date, leave: Date } where arrive < leave

pub type Status = planned | under_way | over
pub Status is Json

// Today's moves can still be changed, so a stay is planned all through the day that it begins, and
// under way all through the day that it ends.
pub fn Stay.status(self, today: Date) -> Status {
  if @arrive >= today { :planned } else if @leave >= today { :under_way } else { :over }
}

// Each is in order of leaving, so that a walk can skip the stays that are long past.
pub data StayIndexes {
  paddock: store.Index<(Text, Int)>,
  herd: store.Index<(Text, Int)>,
  leave: store.Index<Date>,     // Its keys are in the cursors that clients hold.
  leave_day: store.Index<Int>,  // A proof knows the order of these keys, and not that of dates.
}

pub StayIndexes is store.Indexes<Text, Stay> {
  fn add_keys(edit self, _id: Text, stay: Stay) {
    @paddock.add((stay.paddock, stay.leave.day_number()))
    @herd.add((stay.herd, stay.leave.day_number()))
    @leave.add(stay.leave)
    @leave_day.add(stay.leave.day_number())
  }
}

// `today` is the day of the latest edit, and each paddock's grass is as it stood that morning.
// Nothing is worked out again from an earlier day, so no edit can change what has already happened.
pub data Farm {
  today: Date = Date { year: 1970, month: 1, day: 1 },
  paddocks: store.Table<Text, Paddock> = store.Table(),
  herds: store.Table<Text, Herd> = store.Table(),
  stays: store.Table<Text, Stay, store.InMemory, StayIndexes> = store.Table(),
  removed_herds: store.Table<Text, Herd> = store.Table(),  // those that past stays name
}

// Saved data and backups have that table under its first name.
pub Farm is store.Tables { removed_herds as "former_herds" }

// The farm's day never goes back, even if the clock does.
pub fn Farm.today_at(self, clock: Date) -> Date {
  if clock > @today { clock } else { @today }
}

// These two are for an id that a stay holds.
pub fn Farm.herd(self, id: Str) -> Herd {
  @herds.get(id) else @removed_herds.get(id) else panic("a herd that has stays is never forgotten")
}

pub fn Farm.paddock(self, id: Str) -> Paddock {
  @paddocks.get(id) else panic("a paddock that has stays is never removed")
}

pub fn Farm.has_stays_of(self, herd: Str) -> Bool {
  claim result == soundness.has_stays_of(self, herd)

  @stays.all_by(it => it.herd).under(herd).first() is not none
}

// Whether the herd is to graze today, or on some later day.
pub fn Farm.has_grazing_for(self, herd: Str) -> Bool {
  claim result == any id: Text {
    @stays.row(id)?.herd == herd and soundness.has_grazing_left(self, id)
  }

  not @stays_for(:herd(herd), @today.day_number() + 1).is_empty()
}

pub fn Farm.has_stays_in(self, paddock: Str) -> Bool {
  claim result == soundness.has_stays_in(self, paddock)

  @stays.all_by(it => it.paddock).under(paddock).first() is not none
}

// Returns the stays that aren't over, in order of leaving.
pub fn Farm.stays_ahead(self) -> List<(Text, Stay)> {
  claim every (id, stay) in result { @stays.row(id) == stay and stay.leave >= @today }
  claim every id: Text {
    if @stays.row(id) is some(stay) and stay.leave >= @today {
      any row in result { row.0 == id }
    }
  }

  rows = @stays.all_by(it => it.leave_day).from(@today.day_number()).to_list()
  prove every id: Text {
    if @stays.row(id) is some(stay) and stay.leave >= @today { rows.map(row => row.0).has(id) }
  }

  rows
}

// How many `stays_ahead` would return on this day. It takes just the table, so that a proof can see
// that bringing the grass up to a new day doesn't change the count.
pub fn count_stays_ahead(
  stays: store.Table<Text, Stay, store.InMemory, StayIndexes>,
  today: Date,
) -> Size {
  stays.all_by(it => it.leave_day).from(today.day_number()).count()
}

// The herd or the paddock whose stays are wanted.
pub type Subject = herd(Str) | paddock(Str)

// Returns the stays that end on `since` or later, in order of leaving.
pub fn Farm.stays_for(self, subject: Subject, since: Int) -> List<(Text, Stay)> {
  claim every (id, stay) in result {
    @stays.row(id) == stay and soundness.is_for(stay, subject) and stay.leave.day_number() >= since
  }

  claim every id: Text {
    if @stays.row(id) is some(stay)
        and soundness.is_for(stay, subject)
        and stay.leave.day_number() >= since {
      any row in result { row.0 == id }
    }
  }

  claim every i in 1..result.size {
    result[i - 1].1.leave.day_number() <= result[i].1.leave.day_number()
  }

  // Each arm has its own step and returns, since the proof loses track of the index if they join.
  match subject {
    :herd(herd) => {
      rows = @stays.all_by(it => it.herd).under(herd).from((herd, since)).to_list()
      prove every id: Text {
        if @stays.row(id) is some(stay) and stay.herd == herd and stay.leave.day_number() >= since {
          rows.map(row => row.0).has(id)
        }
      }

      return rows
    }
    :paddock(paddock) => {
      rows = @stays.all_by(it => it.paddock).under(paddock).from((paddock, since)).to_list()
      prove every id: Text {
        if @stays.row(id) is some(stay)
            and stay.paddock == paddock
            and stay.leave.day_number() >= since {
          rows.map(row => row.0).has(id)
        }
      }

      return rows
    }
  }
}

fn Farm.visits(self, stays: [(Text, Stay)]) -> List<Visit> {
  proved require every (id, stay) in stays { @stays.row(id) == stay }

  // An index has each stay once, but the store's claims don't say so, so it's checked here.
  require every i in 1..stays.size { stays[i - 1].0 != stays[i].0 }
  claim result.size == stays.size
  claim every i, visit in result { visit.stay == stays[i].0 and soundness.is_visit(self, visit) }

  stays.map(((id, stay)) => @visit(id, stay))
}

fn Farm.visit(self, id: Str, stay: Stay) -> Visit {
  herd = @herd(stay.herd)
  Visit {
    stay: id,
    arrive: stay.arrive.day_number(),
    leave: stay.leave.day_number(),
    demand: units.grams_eaten(herd.size, herd.intake_kg_per_head),
  }
}

pub fn Farm.schedule(self, id: Str, paddock: Paddock) -> Schedule {
  claim soundness.is_schedule(self, id, paddock, result)

  terms = paddock.terms

  // The paddock has had its rest from any stay that ended earlier than this.
  since = @today.day_number() - terms.min_rest_days
  Schedule {
    today: @today.day_number(),
    grass: paddock.grass,
    growth: Growth {
      per_day: units.grams_grown(terms.area_ha, terms.regrowth_kg_per_ha),
      ceiling: units.grams_on(terms.area_ha, terms.ceiling_kg_per_ha),
    },
    min_rest: terms.min_rest_days,
    last_left: terms.last_left.map(day => day.day_number()),
    residual: units.grams_on(terms.area_ha, terms.residual_kg_per_ha),
    visits: @visits(@stays_for(:paddock(id), since)),
  }
}

// Returns the paddock's grass on the morning of `day`.
pub fn Farm.grass_on(self, id: Str, paddock: Paddock, day: Date) -> Grams {
  require day >= @today
  claim if soundness.is_sound(self) and @paddocks.row(id) == paddock {
    result == soundness.grass_on(self, id, paddock, day.day_number())
  }

  found = @schedule(id, paddock)
  proof if soundness.is_sound(self) and @paddocks.row(id) == paddock {
    soundness.has_no_overlap(self, id, paddock, found)
    soundness.same_grass(self, id, paddock, found, day.day_number())
  }

  found.grass_on(day.day_number())
}

// A herd's stays that aren't over, in order of leaving.
fn Farm.visits_of(self, herd: Str) -> List<Visit> {
  claim if schedule.are_apart(result) { soundness.herd_is_in_one_place(self, herd) }
  claim soundness.are_in_order(result, @today.day_number())
  claim every visit in result {
    soundness.is_visit(self, visit) and @stays.row(visit.stay)?.herd == herd
  }

  @visits(@stays_for(:herd(herd), @today.day_number()))
}

// `earlier` is the first of the two to end, unless they end on the same day.
pub type Conflict = double_booked(visit: Visit, earlier: Visit) | in_paddock(Breach)

// Checks the whole plan, so that no edit has to know which stays it can affect.
pub fn Farm.first_conflict(self) -> Conflict? {
  claim if result is none { soundness.is_sound(self) }
  claim if result is some(conflict) { soundness.has_conflict(self, conflict) }
  claim if result is not none { not soundness.is_sound(self) } by {
    if result is some(found) { soundness.a_conflict_is_unsound(self, found) }
  }

  for herd in @herds.all().keys() {
    visits = @visits_of(herd)
    if schedule.first_overlap(visits) is some(i) { return :double_booked(visits[i], visits[i - 1]) }
  }

  for (id, paddock) in @paddocks.all().to_list() {
    found = @schedule(id, paddock)
    if found.first_breach() is some(breach) {
      proof soundness.same_breach(self, id, paddock, found, breach)
      return :in_paddock(breach)
    }
  }

  none
}

// Takes the days since the last edit to have gone as planned.
pub fn Farm.catch_up(edit self, clock: Date) {
  claim if soundness.is_sound(old self) { soundness.is_caught_up(old self, clock, self) }
  claim @paddocks.size() == (old self).paddocks.size()

  if clock <= @today { return }
  was = copy self
  rows = was.paddocks.all().to_list()
  for done, (id, paddock) in rows {
    invariant if soundness.is_sound(was) {
      every i in 0..done {
        soundness.is_carried(was, rows[i].0, clock, @paddocks.row(rows[i].0))
      }
    }

    @paddocks.put(id, Paddock { ..paddock, grass: was.grass_on(id, paddock, clock) })
  }

  @today = clock
}
