// When the planner holds trials, and what it finds by them.
import ./household { Household }
import ./ids { JobId, ProcessId }
import ./rules { Rules }
import ./stories { Pace, SmallLimit, Story, shared_drives }
import ./survey { Job }

test "copies that do well together aren't paused again" {
  var house = Household("aD bD cD")
  house.run(32s)
  expect house.results() == ["D 200"]
  for _ in 0..300 {
    house.tick()
    expect house.paused() == []
  }
}

test "a trial is dropped when a job ends or a third moves in" (ends: Bool) {
  var house = Household("aB aC eF")
  house.run(15s)
  if ends { _ = house.jobs.remove(0) } else { house.jobs[2].source.drives = ["a"] }
  house.run(20s)
  expect house.results() == []
}

test "a result that long copies earned applies to a loop's copies, and all of them get on" {
  var house = Household("ab ab")
  house.run(35s)
  house.start_loop("ab")
  house.run(1s)
  for _ in 0..600 {
    house.tick()
    expect house.results() == ["ab 33"] and house.plan.on_trial is none

    // A new copy runs until it has been seen to be busy.
    expect house.jobs.size - house.paused().size == 1 + house.plan.exempt.size
  }

  expect house.loops[0].files_done >= 5
  expect house.jobs[..2].all(job => job.members[0].bytes_moved > 150 * 60_000_000)
}

// Runs until there's a result, and returns how many trials began meanwhile.
fn Household.trials_until_result(edit self) -> Int {
  var trials = 0
  for _ in 0..600 {
    if not @results().is_empty() { break }
    if @plan.on_trial is not none and @plan.turn_age == 0s { trials += 1 }
    @tick()
  }

  trials
}

test "a long copy beside two loops is free to run for most of the time" {
  var house = Household("AB"), was_unclear = false, free = 0
  house.start_loop("AB")
  house.run(each(0s, 3s))
  house.start_loop("AB")
  for _ in 0..600 {
    house.tick()
    if house.results() == ["AB -1"] { was_unclear = true }
    if not house.paused().has(100) { free += 1 }
  }

  expect was_unclear and free >= 400
}

test "three trials that are cut short are unclear, and when that's over there are three more" {
  var house = Household("AB")
  house.start_loop("AB")
  for turns in [10, 20, 40] {
    expect house.trials_until_result() == 3 and house.results() == ["AB -1"]
    for _ in 0..30 * turns {
      expect house.paused() == [] and house.results() == ["AB -1"]
      house.tick()
    }

    expect house.results() == []
  }
}

type Upset = ends | goes_idle | is_stopped | changes_drives | is_joined

test "a trial counts as cut short whatever the reason" {
  var house = Household("aB aC aD aE eF")
  house.run(2s)
  for _ in 0..2 { house.cut_trial_short() }
  upset = each(Upset.all)
  match upset {
    :ends => _ = house.jobs.remove(0)
    :goes_idle => house.stalled = [house.jobs[0].id.pid]
    :is_stopped => house.jobs[0].members[0].is_stopped = true
    :changes_drives => house.jobs[0].source.drives = ["g"]
    :is_joined => house.jobs[2].source.drives = ["a"]
  }

  house.run(if upset is :goes_idle { 26s } else { 1s })
  expect house.results() == ["a -1"]
}

// Ends the copy that's running alone, and expects the next trial to begin at once.
fn Household.cut_trial_short(edit self) {
  current = @plan.on_trial else panic("there's a trial")
  @jobs.retain(job => job.id != current.first)
  @tick()
  expect @results() == [] and @plan.on_trial is some(next) and next.first != current.first
}

test "a result makes the count of trials that were cut short begin again" {
  var house = Household("ab ab ab ab")
  house.run(5s)
  for _ in 0..2 { house.cut_trial_short() }
  house.run(30s)
  expect house.results() == ["ab 33"]

  for _ in 0..2 { house.start("ab") }
  house.run(30m)
  for _ in 0..2 { house.cut_trial_short() }
}

test "a loop's trials don't keep copies on other drives from their result" {
  var house = Household("AB")
  lead = each(0s, 1s, 5s, 20s, 40s)
  if each(true, false) {
    house.start_loop("AB")
    house.run(lead)
    for _ in 0..2 { house.start("cd") }
  } else {
    for _ in 0..2 { house.start("cd") }
    house.run(lead)
    house.start_loop("AB")
  }

  house.run(150s)
  expect house.results().filter(result => result != "AB -1") == ["cd 33"]

  // The loop's drives are unclear by now, or else unmeasured since each turn begins between files.
  for _ in 0..120 {
    expect house.jobs.all(job => not house.is_paused(job) or household.uses(job, "c"))
    house.tick()
  }
}

// The trials of one set of drives, with times in seconds.
data Logbook { starts: List<Int> = [], since_result: Int = 0 }

test "whatever the copies do, drives get a result within three trials, and then ten turns' peace" (
  max_wait: SmallLimit,
  story: Story,
) {
  var house = Household("", Rules { turn: 9s, max_wait }), books = Map<List<Text>, Logbook>()
  var clock = 0, settled = List<List<Text>>()
  house.start("ab")
  stories.play(edit house, story, now => {
    clock += 1
    for finding in now.plan.known.all {
      if settled.has(finding.drives) { continue }
      edit book = books.get(finding.drives) else panic("a result comes from trials")
      was_completed = clock - book.starts[book.starts.size - 1] == 9
      expect was_completed or (book.since_result == 3 and finding.together_percent is none)
      book.since_result = 0
    }

    settled = now.plan.known.all.map(finding => finding.drives)
    if now.plan.on_trial is some(current) and now.plan.turn_age == 0s {
      edit book = books.get_or_insert(current.drives, Logbook {})
      book.starts.push(clock)
      book.since_result += 1
      expect book.since_result <= 3 and book.starts.count(start => clock - start < 90) <= 3
    }
  })
}

test "where sharing costs nothing, copies are only paused to be measured" (
  max_wait: SmallLimit,
  pace: Pace,
  story: Story,
) {
  var house = Household("ab ab ac", Rules { turn: 9s, max_wait })
  house.has_only_fast_drives = true
  stories.play_at(edit house, pace, story, (now, _) => {
    expect now.jobs.all(job => not now.is_paused(job) or stories.is_near_trial(now, job))
  })
}

// What a bystander has noted of a trial. Each part has its time, and what each copy moved in it.
data Notebook {
  pair: List<JobId>,
  drives: List<Text>,
  age: Duration = 0s,
  parts: [(F64, F64, F64); 3] = [(0.0, 0.0, 0.0); 3],
}

// A turn of 9 s has three parts, and the first second of each is left out.
fn Notebook.note(edit self, elapsed: Duration, moved: [Int]) {
  if @age.seconds() % 3 > 0 {
    edit part = @parts[@age.seconds() / 3]
    part = (part.0 + elapsed.float_seconds(), part.1 + F64(moved[0]), part.2 + F64(moved[1]))
  }

  @age += elapsed
}

// If a part is missing or a copy moved nothing alone, the sum isn't a number or is infinite.
fn Notebook.shows_better_apart(self) -> Bool {
  [first, second, both] = @parts
  (both.1 / both.0) / (first.1 / first.0) + (both.2 / both.0) / (second.2 / second.0) < 0.9
}

fn Household.counters(self) -> Map<ProcessId, Int> {
  Map.of(@jobs.flat_map(job => job.members), member => (member.id, member.bytes_moved))
}

fn moved_since(counters: Map<ProcessId, Int>, job: Job) -> Int {
  member = job.members.first_where(each => counters.has(each.id)) else return 0
  member.bytes_moved - counters[member.id]
}

test "a copy is only paused for a trial, or by a result that a bystander would have got too" (
  max_wait: SmallLimit,
  pace: Pace,
  story: Story,
) {
  var house = Household(each("ab ab ac", "aD bD aD cD"), Rules { turn: 9s, max_wait })
  var notebook: Notebook? = none, crowded = Set<List<Text>>(), counters = house.counters()
  stories.play_at(edit house, pace, story, (now, elapsed) => {
    if notebook.take() is some(so_far) {
      var book = copy so_far
      pair = book.pair.flat_map(id => now.jobs.filter(job => job.id == id))
      if pair.size == 2 {
        book.note(elapsed, pair.map(job => moved_since(counters, job)))
        if book.age < 9s {
          notebook = book
        } else if book.shows_better_apart() {
          crowded.add(book.drives)
        }
      }
    }

    counters = now.counters()
    if now.plan.on_trial is some(current) {
      if now.plan.turn_age == 0s {
        pair = [current.first, current.second].flat_map(id => now.jobs.filter(job => job.id == id))
        notebook = Notebook {
          pair: pair.map(job => job.id),
          drives: shared_drives(pair[0], pair[1]),
        }
      }
    } else {
      notebook = none
    }

    for job in now.jobs {
      expect not now.is_paused(job) or stories.is_near_trial(now, job) or now.jobs.any(other => {
        common = shared_drives(job, other)
        not now.is_paused(other) and crowded.any(set => set.all(drive => common.has(drive)))
      })
    }
  })
}

// Runs until these drives have had a result and lost it, and returns it with the turns it lasted.
fn Household.next_result(edit self, drives: Str) -> (Text, Int) {
  var latest: Text? = none, time = 0s
  for _ in 0..3000 {
    if @results().first_where(result => result.starts_with("{drives} ")) is some(result) {
      latest = result
      time += 1s
    } else if latest is not none {
      break
    }

    @tick()
  }

  (latest else "", time.seconds() / @plan.rules.turn.seconds())
}

test "each unclear in a row lasts longer, until those drives get a clear result" {
  var house = Household("")
  for _ in 0..2 { house.start_loop("AA") }
  for turns in [10, 20, 40, 60] { expect house.next_result("A") == ("A -1", turns) }

  var other = copy house
  for _ in 0..2 { other.start_loop("BB") }
  expect other.next_result("B") == ("B -1", 10)
  expect house.next_result("A") == ("A -1", 60)

  house.loops = []
  expect house.next_result("A") == ("A 200", 60)
  house.jobs = []
  for _ in 0..2 { house.start_loop("AA") }
  expect house.next_result("A") == ("A -1", 10)
}

test "six loops among four fast drives are soon measured for little of the time" {
  var house = Household(""), measuring = 0
  for word in ["AB", "AC", "AD", "BC", "BD", "CD"] {
    house.start_loop(word, 19s)
    house.run(3s)
  }

  house.run(30s * 100)
  for _ in 0..30 * 140 {
    house.tick()
    if house.plan.on_trial is not none { measuring += 1 }
  }

  expect measuring < 30 * 140 / 5
}
