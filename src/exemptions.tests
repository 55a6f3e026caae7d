import ./household { Household, Meddling, usual_rules }
import ./stories { Pace, Scene, Seconds, SmallLimit }

test "a copy that stands still gives up its turn" {
  var house = Household("aB aC")
  house.run(33s)
  house.stalled = [100]
  house.run(16s)
  expect house.paused() == [] and house.plan.exempt.values() == [:idle]
}

test "a copy that's stopped, protected or in the foreground is left as it is" {
  var house = Household("aB aB aB aB")
  house.jobs[0].members[1].is_stopped = true
  house.jobs[1].hazard = :in_foreground
  house.kernel.protected.add(house.jobs[3].members[1].id)
  for _ in 0..60 {
    house.tick()
    expect house.paused() == []
  }

  expect house.plan.exempt.values() == [:stopped_by_another, :at_risk(:in_foreground), :protected]
}

test "the owner can have foreground copies paused" {
  var house = Household("aB aC", Rules { ..usual_rules, pauses_foreground: true })
  for edit job in house.jobs { job.hazard = :in_foreground }
  house.run(5s)
  expect house.paused() == [101]
}

test "a paused copy stays paused whole, or is let go whole, whatever is done to it" {
  (meddling, stays_paused, reason) = each<(Meddling, Bool, Exemption?)>(
    (:gains_process, true, none),
    (:loses_process(:last), true, none),
    (:is_resumed, true, none),
    (:is_stopped(:last), true, none),       // This can't be seen.
    (:loses_process(:first), false, none),  // The rest is a new copy.
    (:changes_foreground, false, :at_risk(:in_foreground)),
    (:gains_stopped_process, false, :stopped_by_another),
    (:gains_protected_process, false, :protected),
  )
  var house = Household("ab ab")
  house.run(35s)
  expect house.paused() == [101]
  house.meddle(1, meddling)
  house.tick()
  expect house.kernel.paused
    == if stays_paused { Set.of(house.jobs[1].members.map(member => member.id)) } else { Set() }
  house.tick()
  expect house.plan.exempt.get(house.jobs[1].id) == reason
}

test "a paused copy that's signaled runs for two seconds, and keeps its place" {
  var house = Household("ab ab ab")
  house.run(65s)
  at = house.jobs.find_where(job => house.plan.queue.find(job.id)?.passed_over == 2)
    else panic("one has waited for longest")
  house.meddle(at, :is_signaled(each(household.Place.all)))
  for _ in 0..4 {
    house.tick(500ms)
    expect not house.is_paused(house.jobs[at])
  }

  house.tick(500ms)
  expect house.is_paused(house.jobs[at]) and house.plan.next_turn() == [house.jobs[at].id]
}

test "a signaled copy isn't paused until it's copying again, and only then spoils a trial" {
  var house = Household("ab ab ab")
  house.run(3s)
  house.meddle(2, :is_signaled(:first))
  house.stalled = [102]
  for _ in 0..5 {
    house.tick()
    expect house.paused() == [101] and house.plan.known.cut_short.is_empty()
  }

  house.stalled = []
  house.tick()
  expect house.paused() == [101, 102]
  house.meddle(2, :is_signaled(:first))
  house.run(2s)
  expect house.plan.known.cut_short.values() == [1]
}

// Things that are done to copies, each with the number of looks until the next.
type Meddlings = List<(u8, Meddling, Seconds)> where it.size <= 12

// The model's kernel also panics at any signal for a process that its owner stopped.
test "whatever is done to the copies, each is paused whole or left alone whole" (
  pauses_foreground: Bool,
  pace: Pace,
  meddlings: Meddlings,
) {
  var house = Household("ab ab ab ac", Rules { turn: 9s, max_wait: 3, pauses_foreground })
  house.run(each(2s, 30s))
  story = meddlings.map(((n, meddling, looks)) => (Scene.event(:meddle(n, meddling)), looks))
  stories.play_at(edit house, pace, story, (now, _) => {
    stories.expect_pauses_within_limit(now)
    for job in now.jobs {
      if not now.is_paused(job) { continue }
      expect job.members.all(member => now.kernel.paused.has(member.id))
      expect pauses_foreground or job.hazard is none
      expect job.members.all(member => not member.has_signal)
    }
  })
}

test "a copy that's unsafe for a moment now and then still gets its share of the turns" {
  var house = Household(each("ab ab", "ab ab ab"))
  house.run(65s)
  (unsafe_for, safe_for) = each((1s, 19s), (2s, 18s), (2s, 28s))
  before = house.jobs.map(job => job.members[0].bytes_moved)
  for _ in 0..40 {
    house.jobs[1].hazard = :busy_shell
    house.tick()
    expect not house.is_paused(house.jobs[1])
    house.run(unsafe_for - 1s)
    house.jobs[1].hazard = none
    house.run(safe_for)
  }

  moved = List.filled_by(before.size, at => house.jobs[at].members[0].bytes_moved - before[at])
  expect moved.all(each => each * moved.size * 4 >= moved.sum() * 3)
}

// Which copy changes, to what, and the number of looks until the next change. They repeat.
type Changes = List<(u8, Hazard?, Seconds)> where 1 <= it.size <= 6

test "however copies become unsafe and safe again, each runs for a whole turn within the limit" (
  max_wait: SmallLimit,
  changes: Changes,
) {
  // With a result, no trial takes part of a turn.
  var house = Household("ab ab", Rules { turn: 9s, max_wait })
  house.run(11s)
  for _ in 0..each(0..3) { house.start("ab") }
  house.run(2s)

  var missed = Map<Int, Int>(), paused_in_turn = Set<Int>()
  for at in 0..30 {
    (n, hazard, looks) = changes[at % changes.size]
    house.jobs[Int(n) % house.jobs.size].hazard = hazard
    for _ in 0..looks {
      house.tick()
      if house.plan.turn_age == 0s {
        missed.retain((pid, _) => paused_in_turn.has(pid))
        paused_in_turn.clear()
      }

      for pid in house.paused() {
        if paused_in_turn.add(pid) { missed.increment(pid) }
        expect missed[pid] <= max_wait
      }

      expect house.jobs.all(job => job.hazard is none or not house.is_paused(job))
    }
  }
}
