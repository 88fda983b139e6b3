// The stored data, and the rules that every change to it has to pass.
import time { Date }
import server/saved_state { Tx }
import server/store
import ./access
import ./calendar
import ./farm { Farm, Stay }
import ./soundness

pub type State { pub farm: Farm = Farm {} }
pub State is store.Tables

pub const database = saved_state.Database<State>.new()

pub State is saved_state.Stored {
  fn rules(before: State, after: State, edit tx: Tx) {
    (was, farm) = (before.farm, after.farm)

    // Two rules need this, and on a new day it goes through every paddock.
    grass_as_planned = has_planned_grass(was, farm)

    // A new farm is sound, and each change keeps it so. Keep this line here, since a function
    // passes its callees' proofs on to the routes only if it has such a line of its own.
    proved require if is_to_prove(was, tx) { soundness.is_sound(farm) }

    only_the_manager_changes_a_paddock(was, farm, grass_as_planned, edit tx)
    what_was_eaten_stays_eaten(was, farm, grass_as_planned, edit tx)
    an_edit_is_dated_by_the_clock(was, farm, edit tx)
    the_past_never_changes(was, farm, edit tx)
    last_left_is_never_after_today(was, farm, edit tx)
    are_linked = every_stay_has_its_herd_and_paddock(was, farm, edit tx)
    a_removed_herd_never_grazes(was, farm, edit tx)
    the_plan_keeps_every_limit(was, farm, are_linked, edit tx)
  }
}

// What a rule says under this condition is proved of every route. That includes its own guard, so
// no guard turns away an edit that a route has accepted.
spec fn is_to_prove(was: Farm, tx: Tx) -> Bool { not tx.skips_proof and soundness.is_sound(was) }

// Anyone's edit may bring the grass up to a new day.
fn only_the_manager_changes_a_paddock(was: Farm, farm: Farm, grass_as_planned: Bool, edit tx: Tx) {
  same_terms = farm.paddocks.all_changes(was.paddocks, (_, old_row, new_row) => {
    old_row?.terms == new_row?.terms and old_row?.corrections == new_row?.corrections
  })

  holds = access.is_manager(tx.role) or (same_terms and grass_as_planned)
  tx.guard_rule("only the manager changes a paddock or its limits", holds)
  proved require if is_to_prove(was, tx) and not access.is_manager(tx.role) {
    every id: Text {
      soundness.is_carried(was, id, farm.today, farm.paddocks.row(id))
    }
  }

  proved require if is_to_prove(was, tx) { holds }
}

// The manager may measure or resize a paddock in the same change as a herd or a stay.
fn what_was_eaten_stays_eaten(was: Farm, farm: Farm, grass_as_planned: Bool, edit tx: Tx) {
  same_herds_and_stays = has_same_herds_and_stays(was, farm)
  holds = grass_as_planned or same_herds_and_stays
  tx.guard_rule("a change to a herd or a stay leaves what has been eaten as it was", holds)
  proved require if is_to_prove(was, tx) and not same_herds_and_stays {
    soundness.has_planned_grass(was, farm)
  }

  proved require if is_to_prove(was, tx) { holds }
}

// The other rules take `today` as given, so an edit with an old date could rewrite the days since
// then. A refusal changes nothing, and needs no date.
fn an_edit_is_dated_by_the_clock(was: Farm, farm: Farm, edit tx: Tx) {
  holds = is_same_farm(was, farm) or farm.today == max(was.today, calendar.date_at(tx.now))
  kept = tx.keeps_rule("an edit is dated by the clock", holds)
  proved require kept
}

fn the_past_never_changes(was: Farm, farm: Farm, edit tx: Tx) {
  today = farm.today
  holds = today >= was.today and farm.stays.all_changes(was.stays, (_, old_row, new_row) => {
    past_part(old_row, today) == past_part(new_row, today)
  })

  kept = tx.keeps_rule("where a herd was before today never changes", holds)
  proved require kept
}

fn last_left_is_never_after_today(was: Farm, farm: Farm, edit tx: Tx) {
  holds = farm.paddocks.all_changes(was.paddocks, (_, old_row, new_row) => {
    left = new_row?.terms.last_left else return true
    left <= farm.today or old_row?.terms.last_left == left
  })

  tx.guard_rule("last_left is never set to a day after today", holds)
  proved require if is_to_prove(was, tx) { holds }
}

// A removed herd is kept on record for its stays, and gets no new one. Returns whether this holds.
fn every_stay_has_its_herd_and_paddock(was: Farm, farm: Farm, edit tx: Tx) -> Bool {
  Farm { paddocks, herds, stays, removed_herds, .. } = farm
  holds = stays.all_new_values(was.stays, stay => stay.herd, id => herds.has(id))
    and stays.all_new_values(was.stays, stay => stay.paddock, id => paddocks.has(id))
    and herds.all_changes(
      was.herds,
      (id, _, _) => herds.has(id) or removed_herds.has(id) or not farm.has_stays_of(id),
    )
    and removed_herds.all_changes(was.removed_herds, (id, _, _) => removed_herds.has(id))
    and paddocks.all_changes(
      was.paddocks,
      (id, _, _) => paddocks.has(id) or not farm.has_stays_in(id),
    )
  kept = tx.keeps_rule("every stay has its herd and its paddock", holds)
  proved require kept

  holds
}

fn a_removed_herd_never_grazes(was: Farm, farm: Farm, edit tx: Tx) {
  only_herds_graze = farm.stays.all_changes(was.stays, (_, _, new_row) => {
    stay = new_row else return true
    stay.leave <= farm.today or farm.herds.has(stay.herd)
  })

  none_left_grazing = farm.herds.all_changes(was.herds, (id, _, _) => {
    farm.herds.has(id) or not farm.has_grazing_for(id)
  })

  holds = only_herds_graze and none_left_grazing
  kept = tx.keeps_rule("no grazing is planned for a removed herd", holds)
  proved require kept
  proved require if not tx.skips_proof and soundness.no_removed_herd_grazes(was) {
    soundness.no_removed_herd_grazes(farm)
  }
}

// Routes refuse a conflict themselves, and name it. This is for one that forgets to. The plan can't
// be worked out unless each stay is linked to its herd and its paddock.
fn the_plan_keeps_every_limit(was: Farm, farm: Farm, are_linked: Bool, edit tx: Tx) {
  holds = are_linked and farm.first_conflict() is none
  tx.guard_rule("the plan keeps every limit", holds)
  proved require if is_to_prove(was, tx) { holds }
}

pub proof fn a_new_farm_is_sound() {
  claim soundness.is_sound(State {}.farm)
  claim soundness.no_removed_herd_grazes(State {}.farm)
}

// Each paddock that's in both farms has the grass that `was` projected for the day of `farm`,
// unless it has been measured or resized.
fn has_planned_grass(was: Farm, farm: Farm) -> Bool {
  claim if soundness.is_sound(was) and soundness.has_planned_grass(was, farm) { result }

  if farm.today <= was.today {
    return farm.paddocks.all_changes(was.paddocks, (_, old_row, new_row) => {
      before = old_row else return true
      after = new_row else return true
      after.corrections > before.corrections or after.grass == before.grass
    })
  }

  // On a new day, a row that was left alone can be wrong too.
  was.paddocks.all().to_list().all(((id, old_row)) => {
    new_row = farm.paddocks.get(id) else return true
    new_row.corrections > old_row.corrections
      or new_row.grass == was.grass_on(id, old_row, farm.today)
  })
}

// The part of a stay that came before today.
fn past_part(row: Stay?, today: Date) -> Stay? {
  stay = try row
  if stay.arrive >= today { return none }
  if stay.leave <= today { stay } else { Stay { ..stay, leave: today } }
}

inline fn is_same_farm(was: Farm, farm: Farm) -> Bool {
  // A new table won't compile until it's listed here. It may need a rule too.
  Farm { today, paddocks, herds: _, stays: _, removed_herds: _ } = farm
  today == was.today
    and has_same_herds_and_stays(was, farm)
    and is_unchanged(paddocks, was.paddocks)
}

inline fn has_same_herds_and_stays(was: Farm, farm: Farm) -> Bool {
  is_unchanged(farm.herds, was.herds)
    and is_unchanged(farm.removed_herds, was.removed_herds)
    and is_unchanged(farm.stays, was.stays)
}

inline fn is_unchanged<Row: Equal + Copy + Owned, By: store.Indexes<Text, Row>>(
  rows: store.Table<Text, Row, store.InMemory, By>,
  before: store.Table<Text, Row, store.InMemory, By>,
) -> Bool {
  rows.all_changes(before, (_, _, _) => false)
}
