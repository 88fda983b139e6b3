// What the refusal of a conflict has to say. Only claims use this. It reads the rows themselves,
// and calls none of the code that words the reply.
import ./farm { Conflict, Farm }
import ./refusals { ConflictReply, NamedStay, Origins }
import ./revision_intent
import ./schedule { Breach }
import ./soundness

// The reply names the conflict's stays, and says how far their rows are from the limit.
pub spec fn is_true(
  reply: ConflictReply,
  origins: Origins,
  proposed: Farm,
  conflict: Conflict,
) -> Bool {
  match conflict {
    :double_booked(visit, earlier) => reply.error == "herd_double_booked"
      and tells_days(reply, origins, proposed, visit.stay, earlier.stay)
    :in_paddock(Breach { visit, shortfall }) => match shortfall {
      :occupied(earlier) => reply.error == "paddock_occupied"
        and tells_days(reply, origins, proposed, visit.stay, earlier.stay)
      :rest(earlier, _) => reply.error == "short_of_rest"
        and tells_days(reply, origins, proposed, visit.stay, earlier.stay)
      :rest_since(_, _) =>
        reply.error == "short_of_rest" and tells_last_left(reply, origins, proposed, visit.stay)
      :cover(_) =>
        reply.error == "short_of_cover" and tells_cover(reply, origins, proposed, visit.stay)
    }
  }
}

spec fn tells_days(
  reply: ConflictReply,
  origins: Origins,
  proposed: Farm,
  id: Text,
  other_id: Text,
) -> Bool {
  stay = proposed.stays.row(id) else return false
  other = proposed.stays.row(other_id) else return false
  paddock = proposed.paddocks.row(stay.paddock) else return false
  days = if reply.error == "short_of_rest" {
    paddock.terms.min_rest_days - (stay.arrive.day_number() - other.leave.day_number())
  } else {
    soundness.shared_days(stay, other)
  }

  names(reply.stay, origins, proposed, id)
    and reply.other_stay is some(named)
    and names(named, origins, proposed, other_id)
    and reply.last_left is none
    and days > 0
    and reply.shortfall.days == days
}

spec fn tells_last_left(reply: ConflictReply, origins: Origins, proposed: Farm, id: Text) -> Bool {
  stay = proposed.stays.row(id) else return false
  paddock = proposed.paddocks.row(stay.paddock) else return false
  left = paddock.terms.last_left else return false
  days = paddock.terms.min_rest_days - (stay.arrive.day_number() - left.day_number())
  names(reply.stay, origins, proposed, id)
    and reply.other_stay is none
    and reply.last_left == left
    and days > 0
    and reply.shortfall.days == days
}

// The weight is exact, and the cover is the fewest tenths of a kg/ha that would make it up.
spec fn tells_cover(reply: ConflictReply, origins: Origins, proposed: Farm, id: Text) -> Bool {
  stay = proposed.stays.row(id) else return false
  paddock = proposed.paddocks.row(stay.paddock) else return false
  grams = soundness.cover_lacking(proposed, stay, paddock)
  area = paddock.terms.area_ha.units
  names(reply.stay, origins, proposed, id)
    and grams > 0
    and reply.shortfall.kg is some(kg)
    and kg.units == grams
    and reply.shortfall.kg_per_ha is some(cover)
    and (cover.units - 1) * area < grams <= cover.units * area
}

spec fn names(named: NamedStay, origins: Origins, proposed: Farm, id: Text) -> Bool {
  proposed.stays.row(id) is some(stay)
    and (if origins.saved.stays.row(id) is none { named.id is none } else { named.id == id })
    and revision_intent.is_step_of(origins.steps, id, named.step)
    and named.herd == stay.herd
    and named.paddock == stay.paddock
    and named.arrive == stay.arrive
    and named.leave == stay.leave
    and soundness.herd_of(proposed, stay) is some(herd)
    and named.herd_name == herd.name
    and proposed.paddocks.row(stay.paddock) is some(paddock)
    and named.paddock_name == paddock.terms.name
}
