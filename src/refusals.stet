// What a client is told when its edit is refused.
import json { Json }
import time { Date }
import server/http { Response }
import ./edits { Refusal, Unsound }
import ./farm { Farm }
import ./schedule { Breach, Visit }
import ./units { Kg, KgPerHectare }

data RefusalReply is Json { error: Text, message: Text }

pub fn refused(refusal: Refusal) -> Response {
  http.json(refusal.status, json.encode(RefusalReply {
    error: refusal.name,
    message: refusal.message,
  }))
}

// `stay` is the one that falls short, and `other_stay` is the one that it follows too soon.
data ConflictReply is Json {
  error: Text,
  message: Text,
  stay: NamedStay,
  other_stay: NamedStay? = none,
  shortfall: Amount,
}

data Amount { days: Int? = none, kg: Kg? = none, kg_per_ha: KgPerHectare? = none }

// It's as the edit would have left it. A stay that the edit would have added has no id.
data NamedStay {
  id: Text?,
  herd: Text,
  herd_name: Text,
  paddock: Text,
  paddock_name: Text,
  arrive: Date,
  leave: Date,
}

fn NamedStay.in_words(self) -> Text { "{@herd_name} in {@paddock_name} from {@arrive} to {@leave}" }

fn name_stay(saved: Farm, proposed: Farm, visit: Visit) -> NamedStay {
  stay = proposed.stays.get(visit.stay) else panic("a visit is made from a stay")
  NamedStay {
    id: if saved.stays.has(visit.stay) { visit.stay } else { none },
    herd: stay.herd,
    herd_name: proposed.herd(stay.herd).name,
    paddock: stay.paddock,
    paddock_name: proposed.paddock(stay.paddock).terms.name,
    arrive: stay.arrive,
    leave: stay.leave,
  }
}

pub fn conflict(saved: Farm, unsound: Unsound) -> Response {
  proposed = unsound.proposed
  reply = match unsound.conflict {
    :double_booked(visit, after) => overlap(
      "herd_double_booked",
      name_stay(saved, proposed, visit),
      name_stay(saved, proposed, after),
    )
    :in_paddock(Breach { visit, shortfall }) => {
      stay = name_stay(saved, proposed, visit)
      match shortfall {
        :occupied(after) => overlap("paddock_occupied", stay, name_stay(saved, proposed, after))
        :rest(after, days) => short_of_rest(stay, name_stay(saved, proposed, after), days)
        :cover(grams) => short_of_cover(proposed, stay, grams)
      }
    }
  }

  http.json(409, json.encode(reply))
}

// The shortfall is the number of days that the two have in common.
fn overlap(code: Str, stay: NamedStay, other: NamedStay) -> ConflictReply {
  days = time.days_between(max(stay.arrive, other.arrive), other.leave)
  message = "The stay of {stay.in_words()} would overlap that of {other.in_words()} by {days.with_noun("day", "days")}."
  ConflictReply { error: code, message, stay, other_stay: other, shortfall: Amount { days } }
}

fn short_of_rest(stay: NamedStay, other: NamedStay, days: Int) -> ConflictReply {
  message = "The stay of {stay.in_words()} would be {days.with_noun("day", "days")} short of rest after that of {other.in_words()}."
  ConflictReply {
    error: "short_of_rest",
    message,
    stay,
    other_stay: other,
    shortfall: Amount { days },
  }
}

fn short_of_cover(proposed: Farm, stay: NamedStay, grams: Int) -> ConflictReply {
  paddock = proposed.paddock(stay.paddock)
  kg = units.in_kg(grams)
  kg_per_ha = units.lacking_per_hectare(grams, paddock.terms.area_ha)
  message = "The stay of {stay.in_words()} would be {kg_per_ha} kg/ha short of the residual cover."
  ConflictReply { error: "short_of_cover", message, stay, shortfall: Amount { kg, kg_per_ha } }
}
