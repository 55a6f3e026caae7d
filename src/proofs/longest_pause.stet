// Turns the limit on a job's count into a limit on how long it's paused. Times are in microseconds.
part of planner

// `plans` are the planner after each of a series of looks, and `gaps` the time from each look to
// the next. `step` claims that they are sound and follow each other.
pub spec fn is_series(plans: [Planner], gaps: [Duration]) -> Bool {
  gaps.size == plans.size
    and (every plan in plans { plan.is_sound() and plan.rests_for_a_third() })
    and every i in 1..plans.size { plans[i].follows(plans[i - 1], gaps[i - 1]) }
}

// However uneven the looks are, a job waits for at most the set number of turns and a third. Each
// of those may run over by the longest time between two looks.
pub proof fn no_pause_is_too_long(
  plans: [Planner],
  gaps: [Duration],
  job: JobId,
  longest_gap: Int,
) {
  require is_series(plans, gaps) and plans.size > 0
  require every gap in gaps { 0 <= gap.micros() <= longest_gap }
  require every plan in plans { plan.is_waiting(job) }

  spec rules = plans[0].rules
  spec turn = rules.turn.micros()
  claim gaps.sum(gap => gap.micros())
    <= rules.max_wait * turn + turn / 3 + (rules.max_wait + 1) * longest_gap

  last = plans.size - 1
  wait_is_covered(plans, gaps, job, longest_gap, last)
  allowance_is_limited(plans[last], job, longest_gap)
}

spec fn count_of(plan: Planner, job: JobId) -> Int {
  plan.queue.entries.first_where(entry => entry.job == job)?.passed_over else 0
}

// The longest that a job with this count can have waited so far. With a count of 0, it's the first
// of a trial, and has rested since a third of the turn had gone by.
spec fn allowance(count: Int, turn: Int, turn_age: Int, longest_gap: Int) -> Int {
  if count == 0 {
    turn_age - turn / 3
  } else {
    turn / 3 + (count - 1) * turn + turn_age + count * longest_gap
  }
}

spec fn allowance_in(plan: Planner, job: JobId, longest_gap: Int) -> Int {
  allowance(count_of(plan, job), plan.rules.turn.micros(), plan.turn_age.micros(), longest_gap)
}

proof fn allowance_is_limited(plan: Planner, job: JobId, longest_gap: Int) {
  require plan.is_sound() and plan.rests_for_a_third() and plan.is_waiting(job) and longest_gap >= 0

  spec turn = plan.rules.turn.micros()
  claim 0
    <= allowance_in(plan, job, longest_gap)
    <= plan.rules.max_wait * (turn + longest_gap) + turn / 3
}

proof fn allowance_grows(
  before: Planner,
  after: Planner,
  gap: Duration,
  job: JobId,
  longest_gap: Int,
) {
  require before.is_sound() and before.rests_for_a_third() and before.is_waiting(job)
  require after.is_sound() and after.follows(before, gap) and after.is_waiting(job)
  require 0 <= gap.micros() <= longest_gap
  claim allowance_in(after, job, longest_gap)
    >= allowance_in(before, job, longest_gap) + gap.micros()

  // Either the turn's age grows by the gap, or the count does, which is worth a turn and a gap.
  prove (after.turn_age == before.turn_age + gap and count_of(after, job) == count_of(before, job))
    or (after.turn_age == 0s and count_of(after, job) == count_of(before, job) + 1)
}

proof fn wait_is_covered(
  plans: [Planner],
  gaps: [Duration],
  job: JobId,
  longest_gap: Int,
  at: Int,
) {
  require is_series(plans, gaps) and 0 <= at < plans.size
  require every gap in gaps { 0 <= gap.micros() <= longest_gap }
  require every plan in plans { plan.is_waiting(job) }
  claim plans[at].rules == plans[0].rules
  claim gaps[..at].sum(gap => gap.micros()) <= allowance_in(plans[at], job, longest_gap)

  if at > 0 {
    wait_is_covered(plans, gaps, job, longest_gap, at - 1)
    allowance_grows(plans[at - 1], plans[at], gaps[at - 1], job, longest_gap)
  }
}
