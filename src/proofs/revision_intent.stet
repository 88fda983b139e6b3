// Lemmas that take what's true of a draft from one step to the next.
part of revision_intent

pub proof fn a_step_keeps_stays(start: Farm, before: Draft, step: Step, after: Draft) {
  require keeps_stays(start, before), is_allowed(before, step), is_made(before, step, after)
  claim keeps_stays(start, after) by { cases step }

  prove not has_reason(before, step, :in_the_past)
  prove not has_reason(before, step, :stay_under_way)
  prove not has_reason(before, step, :stay_over)
  prove not has_reason(before, step, :unknown_herd)
  prove not has_reason(before, step, :unknown_paddock)
}

pub proof fn a_step_keeps_paddocks(
  start: Farm,
  steps: [Step],
  done: Int,
  before: Draft,
  after: Draft,
) {
  require 0 <= done < steps.size, before.farm.today == start.today
  require keeps_paddocks(start, steps, done, before.farm)
  require is_allowed(before, steps[done]), is_made(before, steps[done], after)
  claim keeps_paddocks(start, steps, done + 1, after.farm)

  prove not has_reason(before, steps[done], :in_the_future)
}
