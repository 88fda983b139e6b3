// The route that shows a paddock's grass, projected day by day.
import error
import json { Json }
import time { Date }
import server/http { Request }
import server/verbs { Verbs }
import ./access { Worker }
import ./calendar
import ./schedule { Outlook }
import ./state { database }
import ./units { Area, Cover, Kg, KgPerHectare }

pub fn add_routes(edit router: http.Router<Text>) { router.read("GET /paddocks/:id/grass", show) }

type PageOfDays = Int where 1 <= it <= 366
data Period is http.Query { from: Date?, days: PageOfDays = 30 }

data GrassReply is Json { residual_kg_per_ha: Cover, days: List<DayReply> }

data DayReply {
  date: Date,
  stay: Text?,
  morning_kg_per_ha: KgPerHectare,
  grown_kg: Kg,
  eaten_kg: Kg,
  evening_kg_per_ha: KgPerHectare,
}

DayReply is Json { writes_null = true }

fn reply_for(outlook: Outlook, area: Area) -> DayReply {
  eaten = outlook.visit?.demand else 0
  DayReply {
    date: Date.from_day_number(outlook.day),
    stay: outlook.visit?.stay,
    morning_kg_per_ha: units.per_hectare(outlook.morning, area),
    grown_kg: units.in_kg(outlook.evening + eaten - outlook.morning),
    eaten_kg: units.in_kg(eaten),
    evening_kg_per_ha: units.per_hectare(outlook.evening, area),
  }
}

fn show(_: Worker, request: Request, id: Str, period: Period) -> GrassReply {
  clock = calendar.date_at(Clock.now())
  database.read(request, state => {
    paddock = error.found(state.farm.paddocks.get(id))
    today = state.farm.today_at(clock)
    first = period.from else today
    if first < today {
      fail error.with_field(error.bad_request("can't be before today"), "from")
    }

    last =
      error.check_field("days", first.plus_days(period.days - 1), "can't go past the year 9999")

    outlook = state.farm.schedule(id, paddock).outlook(first.day_number(), last.day_number())
    GrassReply {
      residual_kg_per_ha: paddock.terms.residual_kg_per_ha,
      days: outlook.map(day => reply_for(day, paddock.terms.area_ha)),
    }
  })
}
