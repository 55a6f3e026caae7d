import ./hazards { Hazard }
import ./household { Household, Meddling, usual_rules }

fn Household.results(self) -> List<Text> {
  @plan.known.all.map(finding => "{finding.drives.join("")} {finding.together_percent else -1}")
}

test "two copies that crowd a drive are measured, and then take turns" {
  var house = Household("aB aC"), paused = List<List<Int>>()
  house.run(7s)
  for wait in [10s, 10s, 10s, 30s, 30s, 0s] {
    paused.push(house.paused())
    house.run(wait)
  }

  expect paused == [[101], [100], [], [101], [100], [101]]
  expect house.results() == ["a 33"]
}

test "copies that do well together aren't paused again" {
  var house = Household("aD bD cD")
  house.run(32s)
  expect house.results() == ["D 200"]
  for _ in 0..300 {
    house.tick()
    expect house.paused() == []
  }
}

test "six copies among four old drives go several times faster" {
  var house = Household("ab ac ad bc bd cd")
  crawling = house.jobs.sum(job => house.speed(job))
  house.run(10m)
  expect crawling < 40_000_000 and house.jobs.sum(job => house.speed(job)) == 120_000_000

  // That includes the time spent on trials, and every copy has had its share.
  expect house.jobs.all(job => job.members[0].bytes_moved > 600 * 15_000_000)
}

test "a fast drive that everyone shares doesn't make everyone take turns" {
  var house = Household("aD aD bD bD")
  house.run(3m)
  expect house.plan.known.crowded().sorted() == [["D", "a"], ["D", "b"]]
  expect house.paused().size == 2
}

test "the drives go to a waiting copy as soon as its rival ends" {
  var house = Household("aB aC aD")
  house.run(65s)
  house.jobs = house.jobs.filter(job => house.is_paused(job))
  house.tick()
  expect house.jobs.size == 2 and house.paused().size == 1
}

test "a copy that stands still gives up its turn" {
  var house = Household("aB aC")
  house.run(33s)
  house.stalled = [100]
  house.run(16s)
  expect house.paused() == [] and house.plan.exempt.values() == [:idle]
}

test "a trial is dropped when a job ends or a third moves in" (ends: Bool) {
  var house = Household("aB aC eF")
  house.run(15s)
  if ends { _ = house.jobs.remove(0) } else { house.jobs[2].source.drives = ["a"] }
  house.run(20s)
  expect house.results() == []
}

test "a fast drive isn't blamed for a foreground copy that begins during its trial" {
  var house = Household("aD bD")
  house.run(22s)
  house.start("ab")
  house.jobs[2].hazard = :in_foreground
  house.run(1m)
  expect house.results() == ["D 200"]
}

test "a copy that's stopped, protected or in the foreground is left as it is" {
  var house = Household("aB aB aB aB")
  house.jobs[0].members[1].is_stopped = true
  house.jobs[1].hazard = :in_foreground
  house.kernel.protected.add(house.jobs[3].members[1].id)
  for _ in 0..60 {
    house.tick()
    expect house.paused() == []
  }

  expect house.plan.exempt.values() == [:stopped_by_another, :at_risk(:in_foreground), :protected]
}

test "the owner can have foreground copies paused" {
  var house = Household("aB aC", Rules { ..usual_rules, pauses_foreground: true })
  for edit job in house.jobs { job.hazard = :in_foreground }
  house.run(5s)
  expect house.paused() == [101]
}

test "the jobs that are said to go next do" {
  var house = Household("ab ac ad bc bd")
  house.run(5m)
  for _ in 0..5 {
    next = house.plan.next_turn()
    house.run(30s)
    expect Set.of(next)
      == Set.of(house.jobs.filter(job => not house.is_paused(job)).map(job => job.id))
  }
}

test "a result that long copies earned applies to a loop's copies, and all of them get on" {
  var house = Household("ab ab")
  house.run(35s)
  house.start_loop("ab")
  house.run(1s)
  for _ in 0..600 {
    house.tick()
    expect house.results() == ["ab 33"] and house.plan.on_trial is none

    // A new copy runs until it has been seen to be busy.
    expect house.jobs.size - house.paused().size == 1 + house.plan.exempt.size
  }

  expect house.loops[0].files_done >= 5
  expect house.jobs[..2].all(job => job.members[0].bytes_moved > 150 * 60_000_000)
}

test "a long copy beside two loops isn't paused beyond the limit" {
  (max_wait, longest) = each((5, 160s), (1, 40s))
  var house = Household("AB", Rules { ..usual_rules, max_wait })
  house.start_loop("AB")
  house.run(each(0s, 3s))
  house.start_loop("AB")
  house.run(10m)
  expect house.longest_pause <= longest
}

test "a copy whose trial is cut short still has the turn if that goes on" {
  var house = Household("aB aB cD cD")
  house.run(37s)
  expect house.paused() == [101, 103]
  _ = house.jobs.remove(2)
  house.tick()
  expect house.paused() == [101] and house.plan.turn_age == 6s
  expect house.plan.history[1].filter(entry => entry.passed_over > 0).map(entry => entry.job.pid)
    == [101]
}

test "each of three loops gets on" {
  var house = Household("")
  for _ in 0..3 {
    house.start_loop("ab")
    house.run(1s)
  }

  house.run(10m)
  expect house.longest_pause <= 160s
  expect house.loops.all(each => each.files_done >= 5)
}

// Runs until there's a result, and returns how many trials began meanwhile.
fn Household.trials_until_result(edit self) -> Int {
  var trials = 0
  for _ in 0..600 {
    if not @results().is_empty() { break }
    if @plan.on_trial is not none and @plan.turn_age == 0s { trials += 1 }
    @tick()
  }

  trials
}

test "a long copy beside two loops is free to run for most of the time" {
  var house = Household("AB"), was_unclear = false, free = 0
  house.start_loop("AB")
  house.run(each(0s, 3s))
  house.start_loop("AB")
  for _ in 0..600 {
    house.tick()
    if house.results() == ["AB -1"] { was_unclear = true }
    if not house.paused().has(100) { free += 1 }
  }

  expect was_unclear and free >= 400
}

test "three trials that are cut short are unclear, and when that's over there are three more" {
  var house = Household("AB")
  house.start_loop("AB")
  for turns in [10, 20, 40] {
    expect house.trials_until_result() == 3 and house.results() == ["AB -1"]
    for _ in 0..30 * turns {
      expect house.paused() == [] and house.results() == ["AB -1"]
      house.tick()
    }

    expect house.results() == []
  }
}

type Upset = ends | goes_idle | is_stopped | changes_drives | is_joined

test "a trial counts as cut short whatever the reason" {
  var house = Household("aB aC aD aE eF")
  house.run(2s)
  for _ in 0..2 { house.cut_trial_short() }
  upset = each(Upset.all)
  match upset {
    :ends => _ = house.jobs.remove(0)
    :goes_idle => house.stalled = [house.jobs[0].id.pid]
    :is_stopped => house.jobs[0].members[0].is_stopped = true
    :changes_drives => house.jobs[0].source.drives = ["g"]
    :is_joined => house.jobs[2].source.drives = ["a"]
  }

  house.run(if upset is :goes_idle { 26s } else { 1s })
  expect house.results() == ["a -1"]
}

// Ends the copy that's running alone, and expects the next trial to begin at once.
fn Household.cut_trial_short(edit self) {
  current = @plan.on_trial else panic("there's a trial")
  @jobs.retain(job => job.id != current.first)
  @tick()
  expect @results() == [] and @plan.on_trial is some(next) and next.first != current.first
}

test "a result makes the count of trials that were cut short begin again" {
  var house = Household("ab ab ab ab")
  house.run(5s)
  for _ in 0..2 { house.cut_trial_short() }
  house.run(30s)
  expect house.results() == ["ab 33"]

  for _ in 0..2 { house.start("ab") }
  house.run(30m)
  for _ in 0..2 { house.cut_trial_short() }
}

test "a loop's trials don't keep copies on other drives from their result" {
  var house = Household("AB")
  lead = each(0s, 1s, 5s, 20s, 40s)
  if each(true, false) {
    house.start_loop("AB")
    house.run(lead)
    for _ in 0..2 { house.start("cd") }
  } else {
    for _ in 0..2 { house.start("cd") }
    house.run(lead)
    house.start_loop("AB")
  }

  house.run(150s)
  expect house.results().filter(result => result != "AB -1") == ["cd 33"]

  // The loop's drives are unclear by now, or else unmeasured since each turn begins between files.
  for _ in 0..120 {
    expect house.jobs.all(job => not house.is_paused(job) or household.uses(job, "c"))
    house.tick()
  }
}

test "a paused copy stays paused whole, or is let go whole, whatever is done to it" {
  (meddling, stays_paused, reason) = each<(Meddling, Bool, Exemption?)>(
    (:gains_process, true, none),
    (:loses_process(:last), true, none),
    (:is_resumed, true, none),
    (:is_stopped(:last), true, none),       // This can't be seen.
    (:loses_process(:first), false, none),  // The rest is a new copy.
    (:changes_foreground, false, :at_risk(:in_foreground)),
    (:gains_stopped_process, false, :stopped_by_another),
    (:gains_protected_process, false, :protected),
  )
  var house = Household("ab ab")
  house.run(35s)
  expect house.paused() == [101]
  house.meddle(1, meddling)
  house.tick()
  expect house.kernel.paused
    == if stays_paused { Set.of(house.jobs[1].members.map(member => member.id)) } else { Set() }
  house.tick()
  expect house.plan.exempt.get(house.jobs[1].id) == reason
}

test "a paused copy that's signaled runs for two seconds, and keeps its place" {
  var house = Household("ab ab ab")
  house.run(65s)
  at = house.jobs.find_where(job => house.plan.queue.find(job.id)?.passed_over == 2)
    else panic("one has waited for longest")
  house.meddle(at, :is_signaled(each(household.Place.all)))
  for _ in 0..4 {
    house.tick(500ms)
    expect not house.is_paused(house.jobs[at])
  }

  house.tick(500ms)
  expect house.is_paused(house.jobs[at]) and house.plan.next_turn() == [house.jobs[at].id]
}

test "a signaled copy isn't paused until it's copying again, and only then spoils a trial" {
  var house = Household("ab ab ab")
  house.run(3s)
  house.meddle(2, :is_signaled(:first))
  house.stalled = [102]
  for _ in 0..5 {
    house.tick()
    expect house.paused() == [101] and house.plan.known.cut_short.is_empty()
  }

  house.stalled = []
  house.tick()
  expect house.paused() == [101, 102]
  house.meddle(2, :is_signaled(:first))
  house.run(2s)
  expect house.plan.known.cut_short.values() == [1]
}

test "a paused copy that becomes part of another doesn't begin its wait again" {
  var house = Household("ab ab ab ab", Rules { ..usual_rules, max_wait: 3 })
  house.run(10m)
  for _ in 0..120 {
    if house.paused() != [100, 102, 103] { house.tick() }
  }

  expect house.paused() == [100, 102, 103]
  house.run(29s)
  house.meddle(1, :joins_next)
  house.run(5m)
  expect house.longest_pause <= 100s
}

table Disk | letter: Str {
  a        | "a"
  b        | "b"
  c        | "c"
  fast     | "D"
}

type Event =
  | start(Disk, Disk)
  | finish(u8)
  | move(u8, Disk)
  | stall(u8)
  | meddle(u8, Meddling)
  | wait

type Events = List<Event> where it.size <= 80
type SmallLimit = Int where 1 <= it <= 3

fn Household.apply(edit self, event: Event) {
  count = @jobs.size
  match event {
    :start(from, to) => @start("{from.letter}{to.letter}")
    :finish(n) if count > 0 => _ = @jobs.remove(Int(n) % count)
    :move(n, to) if count > 0 => @jobs[Int(n) % count].source.drives = [to.letter]
    :stall(n) if count > 0 => @stalled = [@jobs[Int(n) % count].id.pid]
    :meddle(n, meddling) if count > 0 => @meddle(Int(n) % count, meddling)
    else => {}
  }
}

test "whatever the copies do, each is paused whole, for a rival, and within the limit" (
  max_wait: SmallLimit,
  events: Events,
) {
  var house = Household("ab ac ab", Rules { turn: 9s, max_wait }), waited = Map<JobId, Int>()
  for event in events {
    house.apply(event)
    for _ in 0..7 {
      house.tick()
      for job in house.jobs {
        expect job.members.all(member => house.kernel.paused.has(member.id) == house.is_paused(job))
        edit seconds = waited.get_or_insert(job.id, 0)
        seconds = if house.is_paused(job) { seconds + 1 } else { 0 }

        // A job may also rest for the first third of a turn in which it's on trial.
        expect seconds <= 9 * max_wait + 3
        expect not house.is_paused(job) or house.jobs.any(other => {
          not house.is_paused(other)
            and (job.source.drives + job.destination.drives).any(
              drive => household.uses(other, drive)
            )
        })
      }
    }
  }
}

type Seconds = Int where 1 <= it <= 9
type Scene = event(Event) | start_loop(Disk, Disk, Seconds)

// Things that may happen in any part of a turn, each with the number of looks until the next.
type Story = List<(Scene, Seconds)> where it.size <= 12

table Gap    | time: Duration {
  usual      | 1s
  early      | 130ms
  odd        | 1700ms
  late       | 4s
  whole_turn | 9s
  long_sleep | 40s
}

// The times between looks, which repeat.
type Pace = List<Gap> where 1 <= it.size <= 7

// Plays the story, and then lets any loops go on for a while.
fn Household.play(edit self, story: Story, after_each_look: fn(Household)) {
  @play_at([:usual], story, (now, _) => after_each_look(now))
}

fn Household.play_at(
  edit self,
  pace: Pace,
  story: Story,
  after_each_look: fn(Household, Duration),
) {
  var looks = 0
  for (scene, count) in story + [(Scene.event(:wait), 9); 12] {
    match scene {
      :event(event) => @apply(event)
      :start_loop(from, to, length) => @start_loop("{from.letter}{to.letter}", 1s * length)
    }

    for _ in 0..count {
      elapsed = pace[looks % pace.size].time
      looks += 1
      @tick(elapsed)
      after_each_look(self, elapsed)
    }
  }
}

// What a bystander has seen of one copy.
data Witness { has_run_in_turn: Bool = true, turns_missed: Int = 0 }

test "seen from outside, a copy is passed over in every turn that it doesn't run in" (
  max_wait: SmallLimit,
  story: Story,
) {
  var house = Household("ab ab", Rules { turn: 9s, max_wait }), seen = Map<JobId, Witness>()
  house.play(story, now => {
    expect now.longest_pause <= 9s * max_wait + 3s
    for job in now.jobs {
      edit witness = seen.get_or_insert(job.id, Witness {})
      if not now.is_paused(job) {
        witness = Witness {}
      } else if now.plan.turn_age == 0s {
        witness = Witness { has_run_in_turn: false, turns_missed: witness.turns_missed + 1 }
      }

      if witness.has_run_in_turn { continue }
      counted = now.plan.queue.find(job.id) else panic("a paused job is in the queue")
      expect witness.turns_missed <= counted.passed_over <= max_wait
      for turn in now.plan.history.map(turn => turn).last_items(witness.turns_missed) {
        expect turn.any(entry => entry.job == job.id and entry.passed_over > 0)
      }
    }
  })
}

// The trials of one set of drives, with times in seconds.
data Logbook { starts: List<Int> = [], since_result: Int = 0 }

test "whatever the copies do, drives get a result within three trials, and then ten turns' peace" (
  max_wait: SmallLimit,
  story: Story,
) {
  var house = Household("", Rules { turn: 9s, max_wait }), books = Map<List<Text>, Logbook>()
  var clock = 0, settled = List<List<Text>>()
  house.start("ab")
  house.play(story, now => {
    clock += 1
    for finding in now.plan.known.all {
      if settled.has(finding.drives) { continue }
      edit book = books.get(finding.drives) else panic("a result comes from trials")
      was_completed = clock - book.starts[book.starts.size - 1] == 9
      expect was_completed or (book.since_result == 3 and finding.together_percent is none)
      book.since_result = 0
    }

    settled = now.plan.known.all.map(finding => finding.drives)
    if now.plan.on_trial is some(current) and now.plan.turn_age == 0s {
      edit book = books.get_or_insert(current.drives, Logbook {})
      book.starts.push(clock)
      book.since_result += 1
      expect book.since_result <= 3 and book.starts.count(start => clock - start < 90) <= 3
    }
  })
}

test "a turn ends at the first look after its time is up" {
  (gap, looks_in_a_turn) = each((100ms, 90), (2999ms, 4), (3s, 3), (4s, 3), (9s, 1), (1m, 1))
  var house = Household("ab ab", Rules { turn: 9s, max_wait: 5 })
  house.run(11s)
  for _ in 0..4 {
    paused = house.paused()
    for _ in 0..looks_in_a_turn {
      expect paused.size == 1 and house.paused() == paused
      house.tick(gap)
    }

    expect house.paused() != paused
  }
}

// Each of the turns, and the third of one, may have ended during a wait for a look.
fn Household.expect_pauses_within_limit(self) {
  Rules { turn, max_wait, .. } = @plan.rules
  for _, gaps in @pauses {
    others = gaps.sorted().first_items(max(gaps.size - max_wait - 1, 0))
    expect others.sum(gap => gap.ms()) * 1ms < turn * max_wait + turn / 3
  }
}

test "however late and uneven the looks are, each turn of a pause runs over by one look at most" (
  max_wait: SmallLimit,
  pace: Pace,
  story: Story,
) {
  // With a result to begin with, there are long pauses even if no trial can be measured.
  var house = Household("ab ab ab ac ac", Rules { turn: 9s, max_wait })
  house.run(each(0s, 30s))
  house.play_at(pace, story, (now, _) => now.expect_pauses_within_limit())
}

// Things that are done to copies, each with the number of looks until the next.
type Meddlings = List<(u8, Meddling, Seconds)> where it.size <= 12

// The model's kernel also panics at any signal for a process that its owner stopped.
test "whatever is done to the copies, each is paused whole or left alone whole" (
  pauses_foreground: Bool,
  pace: Pace,
  meddlings: Meddlings,
) {
  var house = Household("ab ab ab ac", Rules { turn: 9s, max_wait: 3, pauses_foreground })
  house.run(each(2s, 30s))
  story = meddlings.map(((n, meddling, looks)) => (Scene.event(:meddle(n, meddling)), looks))
  house.play_at(pace, story, (now, _) => {
    now.expect_pauses_within_limit()
    for job in now.jobs {
      if not now.is_paused(job) { continue }
      expect job.members.all(member => now.kernel.paused.has(member.id))
      expect pauses_foreground or job.hazard is none
      expect job.members.all(member => not member.has_signal)
    }
  })
}

fn shared_drives(a: Job, b: Job) -> List<Text> {
  (a.source.drives + a.destination.drives).filter(drive => household.uses(b, drive))
}

// Whether it's one of a trial's two copies, or shares a drive with one.
fn Household.is_near_trial(self, job: Job) -> Bool {
  current = @plan.on_trial else return false
  @jobs.any(other => {
    [current.first, current.second].has(other.id) and not shared_drives(job, other).is_empty()
  })
}

test "where sharing costs nothing, copies are only paused to be measured" (
  max_wait: SmallLimit,
  pace: Pace,
  story: Story,
) {
  var house = Household("ab ab ac", Rules { turn: 9s, max_wait })
  house.has_only_fast_drives = true
  house.play_at(pace, story, (now, _) => {
    expect now.jobs.all(job => not now.is_paused(job) or now.is_near_trial(job))
  })
}

// What a bystander has noted of a trial. Each part has its time, and what each copy moved in it.
data Notebook {
  pair: List<JobId>,
  drives: List<Text>,
  age: Duration = 0s,
  parts: [(F64, F64, F64); 3] = [(0.0, 0.0, 0.0); 3],
}

// A turn of 9 s has three parts, and the first second of each is left out.
fn Notebook.note(edit self, elapsed: Duration, moved: [Int]) {
  if @age.seconds() % 3 > 0 {
    edit part = @parts[@age.seconds() / 3]
    part = (part.0 + elapsed.float_seconds(), part.1 + F64(moved[0]), part.2 + F64(moved[1]))
  }

  @age += elapsed
}

// If a part is missing or a copy moved nothing alone, the sum isn't a number or is infinite.
fn Notebook.shows_better_apart(self) -> Bool {
  [first, second, both] = @parts
  (both.1 / both.0) / (first.1 / first.0) + (both.2 / both.0) / (second.2 / second.0) < 0.9
}

fn Household.counters(self) -> Map<ProcessId, Int> {
  Map.of(@jobs.flat_map(job => job.members), member => (member.id, member.bytes_moved))
}

fn moved_since(counters: Map<ProcessId, Int>, job: Job) -> Int {
  member = job.members.first_where(each => counters.has(each.id)) else return 0
  member.bytes_moved - counters[member.id]
}

test "a copy is only paused for a trial, or by a result that a bystander would have got too" (
  max_wait: SmallLimit,
  pace: Pace,
  story: Story,
) {
  var house = Household(each("ab ab ac", "aD bD aD cD"), Rules { turn: 9s, max_wait })
  var notebook: Notebook? = none, crowded = Set<List<Text>>(), counters = house.counters()
  house.play_at(pace, story, (now, elapsed) => {
    if notebook.take() is some(so_far) {
      var book = copy so_far
      pair = book.pair.flat_map(id => now.jobs.filter(job => job.id == id))
      if pair.size == 2 {
        book.note(elapsed, pair.map(job => moved_since(counters, job)))
        if book.age < 9s {
          notebook = book
        } else if book.shows_better_apart() {
          crowded.add(book.drives)
        }
      }
    }

    counters = now.counters()
    if now.plan.on_trial is some(current) {
      if now.plan.turn_age == 0s {
        pair = [current.first, current.second].flat_map(id => now.jobs.filter(job => job.id == id))
        notebook = Notebook {
          pair: pair.map(job => job.id),
          drives: shared_drives(pair[0], pair[1]),
        }
      }
    } else {
      notebook = none
    }

    for job in now.jobs {
      expect not now.is_paused(job) or now.is_near_trial(job) or now.jobs.any(other => {
        common = shared_drives(job, other)
        not now.is_paused(other) and crowded.any(set => set.all(drive => common.has(drive)))
      })
    }
  })
}

// Where a third copy goes, and for how many looks. With no disk, its owner stops it for that time.
type Visits = List<(Disk?, Seconds)> where it.size <= 8

// The two only share a fast drive, so together they do twice as much, whatever slows them steadily.
test "whatever a copy that can't be paused does, a result is the true one" (
  is_protected: Bool,
  visits: Visits,
) {
  var house = Household("aD bD cE", Rules { turn: 18s, max_wait: 5 })
  if is_protected {
    // Until a stop has been refused, it's like any copy that runs for a look before it's paused.
    house.meddle(2, :is_protected(:first))
    house.jobs[2].source.drives = ["a"]
    house.run(3s)
    expect house.plan.exempt.values() == [:protected]
  } else {
    house.meddle(2, :changes_foreground)
  }

  house.run(each(2s, 11s))
  for (disk, looks) in visits {
    if disk is some(from) {
      house.jobs[2].source.drives = [from.letter]
      if not house.is_paused(house.jobs[2]) { house.meddle(2, :is_resumed) }
    } else {
      house.meddle(2, :is_stopped(:first))
    }

    house.run(1s * looks)
  }

  house.run(1m)
  expect house.results().filter(result => result.starts_with("D ")) is ["D 200"] | ["D -1"]
  if visits.size < 3 and not is_protected { expect house.results().has("D 200") }
}

test "a copy that's unsafe for a moment now and then still gets its share of the turns" {
  var house = Household(each("ab ab", "ab ab ab"))
  house.run(65s)
  (unsafe_for, safe_for) = each((1s, 19s), (2s, 18s), (2s, 28s))
  before = house.jobs.map(job => job.members[0].bytes_moved)
  for _ in 0..40 {
    house.jobs[1].hazard = :busy_shell
    house.tick()
    expect not house.is_paused(house.jobs[1])
    house.run(unsafe_for - 1s)
    house.jobs[1].hazard = none
    house.run(safe_for)
  }

  moved = List.filled_by(before.size, at => house.jobs[at].members[0].bytes_moved - before[at])
  expect moved.all(each => each * moved.size * 4 >= moved.sum() * 3)
}

// Which copy changes, to what, and the number of looks until the next change. They repeat.
type Changes = List<(u8, Hazard?, Seconds)> where 1 <= it.size <= 6

test "however copies become unsafe and safe again, each runs for a whole turn within the limit" (
  max_wait: SmallLimit,
  changes: Changes,
) {
  // With a result, no trial takes part of a turn.
  var house = Household("ab ab", Rules { turn: 9s, max_wait })
  house.run(11s)
  for _ in 0..each(0..3) { house.start("ab") }
  house.run(2s)

  var missed = Map<Int, Int>(), paused_in_turn = Set<Int>()
  for at in 0..30 {
    (n, hazard, looks) = changes[at % changes.size]
    house.jobs[Int(n) % house.jobs.size].hazard = hazard
    for _ in 0..looks {
      house.tick()
      if house.plan.turn_age == 0s {
        missed.retain((pid, _) => paused_in_turn.has(pid))
        paused_in_turn.clear()
      }

      for pid in house.paused() {
        if paused_in_turn.add(pid) { missed.increment(pid) }
        expect missed[pid] <= max_wait
      }

      expect house.jobs.all(job => job.hazard is none or not house.is_paused(job))
    }
  }
}

// Runs until the results are different, and returns how long that took.
fn Household.time_until_results_change(edit self) -> Duration {
  first = @results()
  var time = 0s
  while @results() == first and time < 1h {
    @tick()
    time += 1s
  }

  time
}

// Two copies on a drive whose true figure is 33%, just after they've been measured beside a third
// that couldn't be paused. With no hazard, that one is protected.
fn measured_beside(hazard: Hazard?, rules: Rules = usual_rules) -> Household {
  var house = Household("aB aC aD", rules)
  house.jobs[2].hazard = hazard
  if hazard is none { house.meddle(2, :is_protected(:first)) }
  _ = house.time_until_results_change()
  expect house.results() == ["a 133"]
  house
}

test "a result ends with the copy that skewed it, though not before its tenth turn" {
  var house = measured_beside(each<Hazard?>(:in_foreground, :busy_shell, :hang_up, none))
  (stays, lasts) = each((3, 10), (25, 25))
  house.run(30s * stays - 1s)
  _ = house.jobs.remove(2)
  expect house.time_until_results_change() == 30s * (lasts - stays) + 1s
  expect house.time_until_results_change() == 30s and house.results() == ["a 33"]
}

test "a result lasts its sixty turns if the copy that skewed it stays busy" {
  var house = measured_beside(:in_foreground)
  expect house.time_until_results_change() == 30s * 60
}

test "a result that nothing skewed lasts its sixty turns, whatever comes and goes" {
  var house = Household("aB aC eF")
  house.jobs[2].hazard = :in_foreground
  _ = house.time_until_results_change()
  house.jobs[2].source.drives = ["a"]
  house.run(30s * 15)
  _ = house.jobs.remove(2)
  expect house.results() == ["a 33"] and house.time_until_results_change() == 30s * 45
}

// Where the third copy reads from, and whether that's one of the measured copies' drives.
table Errand   | drive: Str | is_near: Bool {
  shared_drive | "a"        | true
  own_drive    | "B"        | true
  elsewhere    | "e"        | false
}

// Each has whether it stands still, and for how many looks it lasts.
type Errands = List<(Errand, Bool, u8)> where it.size <= 6

test "whatever the third copy does, a result lasts for as long as it stays busy, within its limits" (
  hazard: Hazard?,
  errands: Errands,
) {
  var house = measured_beside(hazard, Rules { turn: 6s, max_wait: 5 })
  var age = 0s, lifetime = 6s * 60
  for (errand, stands_still, looks) in errands + [(Errand.shared_drive, false, u8(255)); 2] {
    house.jobs[2].source.drives = [errand.drive]
    house.stalled = if stands_still { [102] } else { [] }
    for _ in 0..looks {
      house.tick()
      age += 1s
      if not errand.is_near or not house.plan.tracker(house.jobs[2].id).is_busy {
        lifetime = min(lifetime, max(age, 6s * 10))
      }

      expect house.results().is_empty() == (age == lifetime)
      if age == lifetime { return }
    }
  }
}

test "a result ends once the copy that skewed it can be paused, though not before its tenth turn" {
  var house = measured_beside(:hang_up)
  (stays, lasts) = each((3, 10), (25, 25))
  house.run(30s * stays - 1s)
  house.jobs[2].hazard = none
  expect house.time_until_results_change() == 30s * (lasts - stays) + 1s
  expect house.time_until_results_change() == 30s and house.results() == ["a 33"]
}

test "a result doesn't end because the copy that skewed it is left alone for another reason" {
  var house = measured_beside(:hang_up)
  house.jobs[2].hazard = :in_foreground
  expect house.time_until_results_change() == 30s * 60
}

// Runs until these drives have had a result and lost it, and returns it with the turns it lasted.
fn Household.next_result(edit self, drives: Str) -> (Text, Int) {
  var latest: Text? = none, time = 0s
  for _ in 0..3000 {
    if @results().first_where(result => result.starts_with("{drives} ")) is some(result) {
      latest = result
      time += 1s
    } else if latest is not none {
      break
    }

    @tick()
  }

  (latest else "", time.seconds() / @plan.rules.turn.seconds())
}

test "each unclear in a row lasts longer, until those drives get a clear result" {
  var house = Household("")
  for _ in 0..2 { house.start_loop("AA") }
  for turns in [10, 20, 40, 60] { expect house.next_result("A") == ("A -1", turns) }

  var other = copy house
  for _ in 0..2 { other.start_loop("BB") }
  expect other.next_result("B") == ("B -1", 10)
  expect house.next_result("A") == ("A -1", 60)

  house.loops = []
  expect house.next_result("A") == ("A 200", 60)
  house.jobs = []
  for _ in 0..2 { house.start_loop("AA") }
  expect house.next_result("A") == ("A -1", 10)
}

test "six loops among four fast drives are soon measured for little of the time" {
  var house = Household(""), measuring = 0
  for word in ["AB", "AC", "AD", "BC", "BD", "CD"] {
    house.start_loop(word, 19s)
    house.run(3s)
  }

  house.run(30s * 100)
  for _ in 0..30 * 140 {
    house.tick()
    if house.plan.on_trial is not none { measuring += 1 }
  }

  expect measuring < 30 * 140 / 5
}

// Copies from `a` are marked, so "ab" is and "ba" isn't.
fn with_marks(max_wait: SmallLimit) -> Household {
  Household("ba ab bc ac ba", Rules { turn: 9s, max_wait, marks: ["cp a"] })
}

fn is_marked(job: Job) -> Bool { job.command.starts_with("cp a") }

test "whatever is marked, a copy is only paused for a rival, and within the limit" (
  max_wait: SmallLimit,
  has_only_fast_drives: Bool,
  pace: Pace,
  story: Story,
) {
  var house = with_marks(max_wait)
  house.has_only_fast_drives = has_only_fast_drives
  house.run(each(0s, 40s))
  house.play_at(pace, story, (now, _) => {
    now.expect_pauses_within_limit()
    for job in now.jobs {
      if not now.is_paused(job) or now.is_near_trial(job) { continue }
      expect not has_only_fast_drives and now.jobs.any(other => {
        common = shared_drives(job, other)
        not now.is_paused(other)
          and now.plan.known.crowded().any(set => set.all(drive => common.has(drive)))
      })
    }
  })
}

test "a marked copy only misses a turn for a trial, another marked copy or one at the limit" (
  max_wait: SmallLimit,
  story: Story,
) {
  var house = with_marks(max_wait)
  house.run(each(0s, 40s))
  var before = house.plan.queue
  house.play(story, now => {
    for job in now.jobs {
      if now.plan.turn_age > 0s or not is_marked(job) or not now.is_paused(job) { continue }
      expect now.is_near_trial(job) or now.jobs.any(other => {
        // One that has only just come has missed the turn that it came in.
        missed = before.place_of(other.id)?.passed_over else 1
        not now.is_paused(other)
          and not shared_drives(job, other).is_empty()
          and (is_marked(other) or missed == max_wait)
      })
    }

    before = now.plan.queue
  })
}

test "whichever copies have ended in a turn, a marked copy that then starts pauses none" (
  max_wait: SmallLimit,
  turns: SmallLimit,
  ending: (u8, u8),
  to: Disk,
) {
  var house = with_marks(max_wait)
  house.run(9s * (6 + turns) + 2s)
  for n in [ending.0, ending.1] { house.apply(:finish(n)) }
  house.tick()
  paused = house.paused()
  house.start("a{to.letter}")
  for _ in 0..5 {
    house.tick()
    if house.plan.turn_age == 0s or house.plan.on_trial is not none { break }
    expect house.paused().filter(pid => pid < 105) == paused
  }
}
