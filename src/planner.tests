import ./household { Household, usual_rules }
import ./stories { Events, Pace, SmallLimit, Story }

test "two copies that crowd a drive are measured, and then take turns" {
  var house = Household("aB aC"), paused = List<List<Int>>()
  house.run(7s)
  for wait in [10s, 10s, 10s, 30s, 30s, 0s] {
    paused.push(house.paused())
    house.run(wait)
  }

  expect paused == [[101], [100], [], [101], [100], [101]]
  expect house.results() == ["a 33"]
}

test "six copies among four old drives go several times faster" {
  var house = Household("ab ac ad bc bd cd")
  crawling = house.jobs.sum(job => house.speed(job))
  house.run(10m)
  expect crawling < 40_000_000 and house.jobs.sum(job => house.speed(job)) == 120_000_000

  // That includes the time spent on trials, and every copy has had its share.
  expect house.jobs.all(job => job.members[0].bytes_moved > 600 * 15_000_000)
}

test "a fast drive that everyone shares doesn't make everyone take turns" {
  var house = Household("aD aD bD bD")
  house.run(3m)
  expect house.plan.known.crowded().sorted() == [["D", "a"], ["D", "b"]]
  expect house.paused().size == 2
}

test "the drives go to a waiting copy as soon as its rival ends" {
  var house = Household("aB aC aD")
  house.run(65s)
  house.jobs = house.jobs.filter(job => house.is_paused(job))
  house.tick()
  expect house.jobs.size == 2 and house.paused().size == 1
}

test "the jobs that are said to go next do" {
  var house = Household("ab ac ad bc bd")
  house.run(5m)
  for _ in 0..5 {
    next = house.plan.next_turn()
    house.run(30s)
    expect Set.of(next)
      == Set.of(house.jobs.filter(job => not house.is_paused(job)).map(job => job.id))
  }
}

test "a long copy beside two loops isn't paused beyond the limit" {
  (max_wait, longest) = each((5, 160s), (1, 40s))
  var house = Household("AB", Rules { ..usual_rules, max_wait })
  house.start_loop("AB")
  house.run(each(0s, 3s))
  house.start_loop("AB")
  house.run(10m)
  expect house.longest_pause <= longest
}

test "a copy whose trial is cut short still has the turn if that goes on" {
  var house = Household("aB aB cD cD")
  house.run(37s)
  expect house.paused() == [101, 103]
  _ = house.jobs.remove(2)
  house.tick()
  expect house.paused() == [101] and house.plan.turn_age == 6s
  expect house.plan.history[1].filter(entry => entry.passed_over > 0).map(entry => entry.job.pid)
    == [101]
}

test "each of three loops gets on" {
  var house = Household("")
  for _ in 0..3 {
    house.start_loop("ab")
    house.run(1s)
  }

  house.run(10m)
  expect house.longest_pause <= 160s
  expect house.loops.all(each => each.files_done >= 5)
}

test "a paused copy that becomes part of another doesn't begin its wait again" {
  var house = Household("ab ab ab ab", Rules { ..usual_rules, max_wait: 3 })
  house.run(10m)
  for _ in 0..120 {
    if house.paused() != [100, 102, 103] { house.tick() }
  }

  expect house.paused() == [100, 102, 103]
  house.run(29s)
  house.meddle(1, :joins_next)
  house.run(5m)
  expect house.longest_pause <= 100s
}

test "whatever the copies do, each is paused whole, for a rival, and within the limit" (
  max_wait: SmallLimit,
  events: Events,
) {
  var house = Household("ab ac ab", Rules { turn: 9s, max_wait }), waited = Map<JobId, Int>()
  for event in events {
    stories.apply(edit house, event)
    for _ in 0..7 {
      house.tick()
      for job in house.jobs {
        expect job.members.all(member => house.kernel.paused.has(member.id) == house.is_paused(job))
        edit seconds = waited.get_or_insert(job.id, 0)
        seconds = if house.is_paused(job) { seconds + 1 } else { 0 }

        // A job may also rest for the first third of a turn in which it's on trial.
        expect seconds <= 9 * max_wait + 3
        expect not house.is_paused(job) or house.jobs.any(other => {
          not house.is_paused(other)
            and (job.source.drives + job.destination.drives).any(
              drive => household.uses(other, drive)
            )
        })
      }
    }
  }
}

// What a bystander has seen of one copy.
data Witness { has_run_in_turn: Bool = true, turns_missed: Int = 0 }

test "seen from outside, a copy is passed over in every turn that it doesn't run in" (
  max_wait: SmallLimit,
  story: Story,
) {
  var house = Household("ab ab", Rules { turn: 9s, max_wait }), seen = Map<JobId, Witness>()
  stories.play(edit house, story, now => {
    expect now.longest_pause <= 9s * max_wait + 3s
    for job in now.jobs {
      edit witness = seen.get_or_insert(job.id, Witness {})
      if not now.is_paused(job) {
        witness = Witness {}
      } else if now.plan.turn_age == 0s {
        witness = Witness { has_run_in_turn: false, turns_missed: witness.turns_missed + 1 }
      }

      if witness.has_run_in_turn { continue }
      counted = now.plan.queue.find(job.id) else panic("a paused job is in the queue")
      expect witness.turns_missed <= counted.passed_over <= max_wait
      for turn in now.plan.history.map(turn => turn).last_items(witness.turns_missed) {
        expect turn.any(entry => entry.job == job.id and entry.passed_over > 0)
      }
    }
  })
}

test "a turn ends at the first look after its time is up" {
  (gap, looks_in_a_turn) = each((100ms, 90), (2999ms, 4), (3s, 3), (4s, 3), (9s, 1), (1m, 1))
  var house = Household("ab ab", Rules { turn: 9s, max_wait: 5 })
  house.run(11s)
  for _ in 0..4 {
    paused = house.paused()
    for _ in 0..looks_in_a_turn {
      expect paused.size == 1 and house.paused() == paused
      house.tick(gap)
    }

    expect house.paused() != paused
  }
}

test "however late and uneven the looks are, each turn of a pause runs over by one look at most" (
  max_wait: SmallLimit,
  pace: Pace,
  story: Story,
) {
  // With a result to begin with, there are long pauses even if no trial can be measured.
  var house = Household("ab ab ab ac ac", Rules { turn: 9s, max_wait })
  house.run(each(0s, 30s))
  stories.play_at(edit house, pace, story, (now, _) => stories.expect_pauses_within_limit(now))
}
