import ./hazards { Hazard }
import ./household { Household, usual_rules }
import ./rules { Rules }
import ./stories { Disk, Seconds }

test "a fast drive isn't blamed for a foreground copy that begins during its trial" {
  var house = Household("aD bD")
  house.run(22s)
  house.start("ab")
  house.jobs[2].hazard = :in_foreground
  house.run(1m)
  expect house.results() == ["D 200"]
}

// Where a third copy goes, and for how many looks. With no disk, its owner stops it for that time.
type Visits = List<(Disk?, Seconds)> where it.size <= 8

// The two only share a fast drive, so together they do twice as much, whatever slows them steadily.
test "whatever a copy that can't be paused does, a result is the true one" (
  is_protected: Bool,
  visits: Visits,
) {
  var house = Household("aD bD cE", Rules { turn: 18s, max_wait: 5 })
  if is_protected {
    // Until a stop has been refused, it's like any copy that runs for a look before it's paused.
    house.meddle(2, :is_protected(:first))
    house.jobs[2].source.drives = ["a"]
    house.run(3s)
    expect house.plan.exempt.values() == [:protected]
  } else {
    house.meddle(2, :changes_foreground)
  }

  house.run(each(2s, 11s))
  for (disk, looks) in visits {
    if disk is some(from) {
      house.jobs[2].source.drives = [from.letter]
      if not house.is_paused(house.jobs[2]) { house.meddle(2, :is_resumed) }
    } else {
      house.meddle(2, :is_stopped(:first))
    }

    house.run(1s * looks)
  }

  house.run(1m)
  expect house.results().filter(result => result.starts_with("D ")) is ["D 200"] | ["D -1"]
  if visits.size < 3 and not is_protected { expect house.results().has("D 200") }
}

// Runs until the results are different, and returns how long that took.
fn Household.time_until_results_change(edit self) -> Duration {
  first = @results()
  var time = 0s
  while @results() == first and time < 1h {
    @tick()
    time += 1s
  }

  time
}

// Two copies on a drive whose true figure is 33%, just after they've been measured beside a third
// that couldn't be paused. With no hazard, that one is protected.
fn measured_beside(hazard: Hazard?, rules: Rules = usual_rules) -> Household {
  var house = Household("aB aC aD", rules)
  house.jobs[2].hazard = hazard
  if hazard is none { house.meddle(2, :is_protected(:first)) }
  _ = house.time_until_results_change()
  expect house.results() == ["a 133"]
  house
}

test "a result ends with the copy that skewed it, though not before its tenth turn" {
  var house = measured_beside(each<Hazard?>(:in_foreground, :busy_shell, :hang_up, none))
  (stays, lasts) = each((3, 10), (25, 25))
  house.run(30s * stays - 1s)
  _ = house.jobs.remove(2)
  expect house.time_until_results_change() == 30s * (lasts - stays) + 1s
  expect house.time_until_results_change() == 30s and house.results() == ["a 33"]
}

test "a result lasts its sixty turns if the copy that skewed it stays busy" {
  var house = measured_beside(:in_foreground)
  expect house.time_until_results_change() == 30s * 60
}

test "a result that nothing skewed lasts its sixty turns, whatever comes and goes" {
  var house = Household("aB aC eF")
  house.jobs[2].hazard = :in_foreground
  _ = house.time_until_results_change()
  house.jobs[2].source.drives = ["a"]
  house.run(30s * 15)
  _ = house.jobs.remove(2)
  expect house.results() == ["a 33"] and house.time_until_results_change() == 30s * 45
}

// Where the third copy reads from, and whether that's one of the measured copies' drives.
table Errand   | drive: Str | is_near: Bool {
  shared_drive | "a"        | true
  own_drive    | "B"        | true
  elsewhere    | "e"        | false
}

// Each has whether it stands still, and for how many looks it lasts.
type Errands = List<(Errand, Bool, u8)> where it.size <= 6

test "whatever the third copy does, a result lasts for as long as it stays busy, within its limits" (
  hazard: Hazard?,
  errands: Errands,
) {
  var house = measured_beside(hazard, Rules { turn: 6s, max_wait: 5 })
  var age = 0s, lifetime = 6s * 60
  for (errand, stands_still, looks) in errands + [(Errand.shared_drive, false, u8(255)); 2] {
    house.jobs[2].source.drives = [errand.drive]
    house.stalled = if stands_still { [102] } else { [] }
    for _ in 0..looks {
      house.tick()
      age += 1s
      if not errand.is_near or not house.plan.tracker(house.jobs[2].id).is_busy {
        lifetime = min(lifetime, max(age, 6s * 10))
      }

      expect house.results().is_empty() == (age == lifetime)
      if age == lifetime { return }
    }
  }
}

test "a result ends once the copy that skewed it can be paused, though not before its tenth turn" {
  var house = measured_beside(:hang_up)
  (stays, lasts) = each((3, 10), (25, 25))
  house.run(30s * stays - 1s)
  house.jobs[2].hazard = none
  expect house.time_until_results_change() == 30s * (lasts - stays) + 1s
  expect house.time_until_results_change() == 30s and house.results() == ["a 33"]
}

test "a result doesn't end because the copy that skewed it is left alone for another reason" {
  var house = measured_beside(:hang_up)
  house.jobs[2].hazard = :in_foreground
  expect house.time_until_results_change() == 30s * 60
}
