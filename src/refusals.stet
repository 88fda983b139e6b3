// What a client is told when its edit is refused.
import json { Json }
import time { Date }
import server/http { Response }
import ./edits { Refusal, Unsound }
import ./farm { Conflict, Farm }
import ./refusal_intent { is_true }
import ./revisions { Step }
import ./schedule { Breach, Visit }
import ./soundness
import ./units { Kg, KgPerHectare }

data RefusalReply is Json { error: Text, message: Text, step: Int? }

pub fn refused(refusal: Refusal, step: Int? = none) -> Response {
  http.json(refusal.status, json.encode(RefusalReply {
    error: refusal.name,
    message: refusal.message,
    step,
  }))
}

// `stay` is the one that falls short, and `other_stay` is the one that it follows too soon. If
// the rest is counted from the paddock's `last_left`, the reply has that instead.
pub data ConflictReply is Json {
  error: Text,
  message: Text,
  stay: NamedStay,
  other_stay: NamedStay? = none,
  last_left: Date? = none,
  shortfall: Amount,
}

pub data Amount { days: Int? = none, kg: Kg? = none, kg_per_ha: KgPerHectare? = none }

// It's as the edit would have left it. A stay that the edit would have added has no id, and in a
// revision it has the number of its step.
pub data NamedStay {
  id: Text?,
  step: Int?,
  herd: Text,
  herd_name: Text,
  paddock: Text,
  paddock_name: Text,
  arrive: Date,
  leave: Date,
}

fn NamedStay.in_words(self) -> Text { "{@herd_name} in {@paddock_name} from {@arrive} to {@leave}" }

// Each stay of a refused plan is either saved already, or was to be added.
pub data Origins { saved: Farm, steps: List<Step> }

fn name_stay(origins: Origins, proposed: Farm, visit: Visit) -> NamedStay {
  stay = proposed.stays.get(visit.stay) else panic("a visit is made from a stay")
  NamedStay {
    id: if origins.saved.stays.has(visit.stay) { visit.stay } else { none },
    step: revisions.step_that_adds(origins.steps, visit.stay),
    herd: stay.herd,
    herd_name: proposed.herd(stay.herd).name,
    paddock: stay.paddock,
    paddock_name: proposed.paddock(stay.paddock).terms.name,
    arrive: stay.arrive,
    leave: stay.leave,
  }
}

pub fn conflict(saved: Farm, unsound: Unsound, steps: List<Step> = []) -> Response {
  proved require soundness.has_conflict(unsound.proposed, unsound.conflict)
  claim result.status == 409
  claim before http.json(_, body) {
    json.try_decode<ConflictReply>(body) is some(reply)
      and is_true(reply, Origins { saved, steps }, unsound.proposed, unsound.conflict)
  }

  origins = Origins { saved: copy saved, steps }
  http.json(409, json.encode(reply_for(origins, unsound.proposed, unsound.conflict)))
}

fn reply_for(origins: Origins, proposed: Farm, conflict: Conflict) -> ConflictReply {
  proved require soundness.has_conflict(proposed, conflict)
  claim is_true(result, origins, proposed, conflict)

  match conflict {
    :double_booked(visit, earlier) => overlap(
      "herd_double_booked",
      name_stay(origins, proposed, visit),
      name_stay(origins, proposed, earlier),
    )
    :in_paddock(Breach { visit, shortfall }) => {
      stay = name_stay(origins, proposed, visit)
      match shortfall {
        :occupied(earlier) =>
          overlap("paddock_occupied", stay, name_stay(origins, proposed, earlier))
        :rest(earlier, days) => short_of_rest(stay, name_stay(origins, proposed, earlier), days)
        :rest_since(day, days) => short_of_rest_since(stay, Date.from_day_number(day), days)
        :cover(grams) => short_of_cover(proposed, stay, grams)
      }
    }
  }
}

// The shortfall is the number of days that the two have in common.
fn overlap(code: Str, stay: NamedStay, other: NamedStay) -> ConflictReply {
  days = time.days_between(max(stay.arrive, other.arrive), other.leave)
  message = "The stay of {stay.in_words()} would overlap that of {other.in_words()} by {days.with_noun("day", "days")}."
  ConflictReply { error: code, message, stay, other_stay: other, shortfall: Amount { days } }
}

fn short_of_rest(stay: NamedStay, other: NamedStay, days: Int) -> ConflictReply {
  message = "The stay of {stay.in_words()} would be {days.with_noun("day", "days")} short of rest after that of {other.in_words()}."
  ConflictReply {
    error: "short_of_rest",
    message,
    stay,
    other_stay: other,
    shortfall: Amount { days },
  }
}

fn short_of_rest_since(stay: NamedStay, last_left: Date, days: Int) -> ConflictReply {
  message = "The stay of {stay.in_words()} would be {days.with_noun("day", "days")} short of rest after the paddock was last left on {last_left}."
  ConflictReply { error: "short_of_rest", message, stay, last_left, shortfall: Amount { days } }
}

fn short_of_cover(proposed: Farm, stay: NamedStay, grams: Int) -> ConflictReply {
  paddock = proposed.paddock(stay.paddock)
  kg = units.in_kg(grams)
  kg_per_ha = units.lacking_per_hectare(grams, paddock.terms.area_ha)
  message = "The stay of {stay.in_words()} would be {kg_per_ha} kg/ha short of the residual cover."
  ConflictReply { error: "short_of_cover", message, stay, shortfall: Amount { kg, kg_per_ha } }
}
