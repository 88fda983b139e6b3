// The route that shows a paddock's grass, projected day by day.
import error
import json { Json }
import time { Date }
import server/http { Request }
import server/verbs { Verbs }
import ./access { Worker }
import ./calendar
import ./farm { Farm, Paddock }
import ./schedule { Outlook }
import ./soundness
import ./state { database }
import ./units { Area, Cover, Kg, KgPerHectare }

pub fn add_routes(edit router: http.Router<Text>) { router.read("GET /paddocks/:id/grass", show) }

type PageOfDays = Int where 1 <= it <= 366
data Period is http.Query { from: Date?, days: PageOfDays = 30 }

data GrassReply is Json { residual_kg_per_ha: Cover, days: List<DayReply> }

data DayReply {
  date: Date,
  stay: Text?,
  morning_kg_per_ha: KgPerHectare,
  grown_kg: Kg,
  eaten_kg: Kg,
  evening_kg_per_ha: KgPerHectare,
}

DayReply is Json { writes_null = true }

fn reply_for(outlook: Outlook, area: Area) -> DayReply {
  eaten = outlook.visit?.demand else 0
  DayReply {
    date: Date.from_day_number(outlook.day),
    stay: outlook.visit?.stay,
    morning_kg_per_ha: units.per_hectare(outlook.morning, area),
    grown_kg: units.in_kg(outlook.evening + eaten - outlook.morning),
    eaten_kg: units.in_kg(eaten),
    evening_kg_per_ha: units.per_hectare(outlook.evening, area),
  }
}

// The reply has the stay, the grass and the feed that the farm's rows give for this day.
spec fn is_true(reply: DayReply, farm: Farm, id: Text, paddock: Paddock, day: Int) -> Bool {
  morning = soundness.grass_on(farm, id, paddock, day)
  evening = soundness.grass_on(farm, id, paddock, day + 1)
  eaten = soundness.eaten_on(farm, id, day)
  area = paddock.terms.area_ha.units
  reply.date.day_number() == day
    and reply.morning_kg_per_ha.units == morning / area
    and reply.evening_kg_per_ha.units == evening / area
    and reply.eaten_kg.units == eaten
    and reply.grown_kg.units == evening + eaten - morning
    and if reply.stay is some(stay_id) {
      farm.stays.row(stay_id) is some(stay) and soundness.grazes(stay, id, day)
    } else {
      eaten == 0
    }
}

fn project(farm: Farm, id: Str, paddock: Paddock, first: Date, last: Date) -> List<DayReply> {
  spec is_stored = soundness.is_sound(farm) and farm.paddocks.row(id) == paddock
  claim result.size == last.day_number() - first.day_number() + 1
  claim if is_stored {
    every i, reply in result { is_true(reply, farm, id, paddock, first.day_number() + i) }
  }

  schedule = farm.schedule(id, paddock)
  outlook = schedule.outlook(first.day_number(), last.day_number())
  days = outlook.map(day => reply_for(day, paddock.terms.area_ha))
  prove if is_stored {
    every i, reply in days { is_true(reply, farm, id, paddock, first.day_number() + i) }
  } by {
    soundness.has_no_overlap(farm, id, paddock, schedule)
    prove every i, reply in days { is_true(reply, farm, id, paddock, first.day_number() + i) } by {
      soundness.same_demand(farm, id, paddock, schedule, outlook[i].day)
      soundness.same_grass(farm, id, paddock, schedule, outlook[i].day)
      soundness.same_grass(farm, id, paddock, schedule, outlook[i].day + 1)
    }
  }

  days
}

fn show(_: Worker, request: Request, id: Str, period: Period) -> GrassReply {
  clock = calendar.date_at(Clock.now())
  database.read(request, state => {
    paddock = error.found(state.farm.paddocks.get(id))
    today = state.farm.today_at(clock)
    first = period.from else today
    if first < today {
      fail error.with_field(error.bad_request("can't be before today"), "from")
    }

    last =
      error.check_field("days", first.plus_days(period.days - 1), "can't go past the year 9999")

    GrassReply {
      residual_kg_per_ha: paddock.terms.residual_kg_per_ha,
      days: project(state.farm, id, paddock, first, last),
    }
  })
}
