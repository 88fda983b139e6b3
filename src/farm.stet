// The farm's records, and the plan that they add up to.
import json { Json }
import time { Date }
import server/store
import ./growth { Growth }
import ./schedule { Schedule }
import ./units { Area, Cover, Grams, HeadCount, Intake, Name, Regrowth, RestDays }

// What the manager has set for a paddock.
pub data Terms is Json {
  name: Name,
  area_ha: Area,
  regrowth_kg_per_ha: Regrowth,
  ceiling_kg_per_ha: Cover,
  min_rest_days: RestDays,
  residual_kg_per_ha: Cover,
}

pub data Paddock { terms: Terms, grass: Grams }

pub data Herd is Json { name: Name, size: HeadCount, intake_kg_per_head: Intake }

// `today` is the day of the latest edit, and each paddock's grass is as it stood that morning.
// Nothing is worked out again from an earlier day, so no edit can change what has already happened.
pub data Farm {
  today: Date = Date { year: 1970, month: 1, day: 1 },
  paddocks: store.Table<Text, Paddock> = store.Table(),
  herds: store.Table<Text, Herd> = store.Table(),
}

pub Farm is store.Tables

// The farm's day never goes back, even if the clock does.
pub fn Farm.today_at(self, clock: Date) -> Date {
  if clock > @today { clock } else { @today }
}

pub fn Farm.schedule(self, paddock: Paddock) -> Schedule {
  terms = paddock.terms
  Schedule {
    today: @today.day_number(),
    grass: paddock.grass,
    growth: Growth {
      per_day: units.grams_grown(terms.area_ha, terms.regrowth_kg_per_ha),
      ceiling: units.grams_on(terms.area_ha, terms.ceiling_kg_per_ha),
    },
    min_rest: terms.min_rest_days,
    residual: units.grams_on(terms.area_ha, terms.residual_kg_per_ha),
    visits: [],
  }
}

// Takes the days since the last edit to have gone as planned.
pub fn Farm.catch_up(edit self, clock: Date) {
  if clock <= @today { return }
  for (id, paddock) in @paddocks.all().to_list() {
    grass = @schedule(paddock).grass_on(clock.day_number())
    @paddocks.put(id, Paddock { ..paddock, grass })
  }

  @today = clock
}
