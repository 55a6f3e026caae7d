// Copies that are marked by --first.
import unicode
import ./household { Household, usual_rules }
import ./rules { Rules }
import ./stories { Disk, Pace, SmallLimit, Story, shared_drives }

const wedding_first = Rules { ..usual_rules, marks: ["wedding"] }

// No copies, and the result `better apart` for each of the drives.
fn with_crowded(drives: [Text], rules: Rules = wedding_first) -> Household {
  var house = Household("", rules)
  for drive in drives {
    for _ in 0..2 { house.start("{drive}{drive}") }
    house.run(33s)
    house.jobs = []
  }

  house.tick()
  expect house.plan.known.crowded().map(set => set.join("+")) == drives
  house
}

// Starts a copy with this name in its command, and returns its pid.
fn Household.start_named(edit self, word: Str, name: Str) -> Int {
  @start(word)
  edit job = @jobs[@jobs.size - 1]
  job.command = "cp /old/{name} /new"
  job.id.pid
}

fn Household.end(edit self, pid: Int) {
  @jobs.retain(job => job.id.pid != pid)
  @tick()
}

fn Household.running(self) -> List<Int> {
  @jobs.filter(job => not @is_paused(job)).map(job => job.id.pid)
}

fn Household.next(self) -> List<Int> { @plan.next_turn().map(id => Int(id.pid)).sorted() }

// Expects just these copies to run from now until the turn ends.
fn Household.finish_turn(edit self, pids: [Int]) {
  for _ in @plan.turn_age.seconds()..30 {
    expect @running() == pids
    @tick()
  }

  expect @plan.turn_age == 0s
}

test "a marked copy is measured like any other, and then has every turn until it ends" {
  var house = Household("", wedding_first)
  holiday = house.start_named("ab", "holiday")
  wedding = house.start_named("ab", "wedding")
  house.run(2s)
  parts: List<List<Int>> = [[holiday], [wedding], [holiday, wedding]]
  for pids in parts {
    for _ in 0..10 {
      expect house.running() == pids
      house.tick()
    }
  }

  for turn in 2..=3 {
    expect house.plan.turn_number == turn and house.next() == [wedding]
    house.finish_turn([wedding])
  }

  house.run(15s)
  expect house.running() == [wedding]
  house.end(wedding)
  expect house.running() == [holiday]
}

test "a marked copy waits for the turn to end, and the others get the drives that it leaves" {
  var house = with_crowded(["a", "b", "c", "d"])
  [ab, cd, bd] =
    ["ab", "cd", "bd"].map(word => house.start_named(word, "holiday")) else panic("there are three")
  house.run(2s)
  house.finish_turn([ab, cd])
  house.finish_turn([ab, cd])
  house.finish_turn([bd])
  house.run(5s)
  wedding = house.start_named("ac", "wedding")
  house.run(2s)
  expect house.next() == [bd, wedding]
  house.finish_turn([ab, cd])
  house.finish_turn([bd, wedding])
  house.run(15s)
  expect house.running() == [bd, wedding]
  house.end(wedding)
  house.finish_turn([bd])
  expect house.running() == [ab, cd]
}

// Unmarked copies that are taking turns on one drive, just as a turn begins.
fn taking_turns(count: Int, rules: Rules = wedding_first) -> Household {
  var house = with_crowded(["a"], rules)
  for _ in 0..count { house.start("aa") }
  house.run(30s * count)
  while house.plan.turn_age > 0s { house.tick() }
  house
}

test "marked copies take turns among themselves, whichever text marks them" {
  var house = taking_turns(2, Rules { ..usual_rules, marks: ["wedding", "1994"] })
  holder = house.running()
  wedding = house.start_named("aa", "wedding")
  house.run(10s)
  tape = house.start_named("aa", "1994")
  house.run(2s)
  house.finish_turn(holder)
  house.finish_turn([wedding])
  house.run(27s)
  expect house.running() == [tape]
  house.end(tape)
  house.finish_turn([wedding])
  expect house.plan.queue.entries.last()?.job.pid == wedding
  house.finish_turn([wedding])
}

test "a marked copy fills in ahead of those that have waited longer" {
  var house = taking_turns(3)
  expect house.plan.queue.entries.map(entry => entry.passed_over) == [2, 1, 0]
  holder = house.running()
  wedding = house.start_named("aa", "wedding")
  house.run(3s)
  expect house.running() == holder
  house.end(holder[0])
  house.finish_turn([wedding])
}

test "a marked copy that appears doesn't stop one that has filled in, and is the next to fill in" {
  var house = taking_turns(4)
  house.end(house.running()[0])
  filler = house.running()
  wedding = house.start_named("aa", "wedding")
  house.run(3s)
  expect house.running() == filler and house.next() == [wedding]
  if each(true, false) { house.end(filler[0]) } else { house.finish_turn(filler) }

  house.finish_turn([wedding])
}

test "a marked copy fills in first if it appears along with another, or just as drives come free" {
  var house = taking_turns(3)
  if each(true, false) { house.end(house.running()[0]) }
  holder = house.running()
  house.start("aa")
  wedding = house.start_named("aa", "wedding")
  house.tick()
  house.end(holder[0])
  house.finish_turn([wedding])
}

test "a marked copy that has filled in has the drives back after being unsafe for a moment" {
  var house = taking_turns(3)
  holder = house.running()
  wedding = house.start_named("aa", "wedding")
  house.run(3s)
  house.end(holder[0])
  house.jobs[2].hazard = :busy_shell
  house.run(2s)
  expect house.running().size == 2
  house.jobs[2].hazard = none
  house.tick()
  house.finish_turn([wedding])
}

test "a mark pauses nothing on a drive that's fine together, or on other drives" {
  var house = Household("aD eF", wedding_first)
  _ = house.start_named("bD", "wedding")
  house.run(32s)
  for _ in 0..300 {
    expect house.paused() == []
    house.tick()
  }
}

test "a copy that reaches the limit has its turn, and the marked copy waits for it" {
  var house = Household("ab", wedding_first)
  wedding = house.start_named("ab", "wedding")
  house.run(32s)
  for _ in 0..3 {
    for _ in 0..5 {
      expect house.running() == [wedding]
      next = house.next()
      house.finish_turn([wedding])
      expect house.running() == next
    }

    house.finish_turn([100])
  }
}

test "a marked copy waits while two that have waited longer are measured" {
  var house = Household("ab ab", wedding_first)
  wedding = house.start_named("ab", "wedding")
  house.run(2s)
  for _ in 0..30 {
    expect house.paused().has(wedding)
    house.tick()
  }

  house.finish_turn([wedding])
}

test "a mark is any part of the command as it's listed, with case counting and no wildcards" {
  (mark, command, is_marked) = each<(Text, Text, Bool)>(
    ("wedding", "tar -cf - videos | tar -xf - -C /new/wedding", true),
    ("videos | tar", "tar -cf - videos | tar -xf - -C /new/wedding", true),
    ("g /new", "cp /old/wedding /new", true),
    ("Wedding", "cp /old/wedding /new", false),
    ("wed*", "cp /old/wedding /new", false),
    ("wed*", "cp /old/wed* /new", true),
    ("a\u{fffd}b", "cp a\tb /new", true),
    ("a\tb", "cp a\tb /new", false),
    ("ab", "cp a\u{200f}b /new", true),
    ("\n", "cp a b", false),
  )
  var house = Household("ab", Rules { ..usual_rules, marks: [mark] })
  house.jobs[0].command = command
  house.tick()
  expect house.plan.marked.has(house.jobs[0].id) == is_marked
}

test "a command is matched just as a table shows it" (before: Text, after: Text) {
  odd = each(
    "",
    " ",
    "\t",
    "\n",
    "\u{85}",
    "\u{61c}",
    "\u{200e}",
    "\u{200f}",
    "\u{2028}",
    "\u{202e}",
  )
  command = "{before}{odd}{after}"
  expect "{as_listed(command)}\n" == unicode.format_table([[command]], [])
}

test "with no copy marked, or every copy, the turns are as they are without the option" {
  words = "ab ac ad bc bd cd ab eF"
  var house = Household(words, Rules { ..usual_rules, marks: [each("wedding", "cp")] })
  var plain = Household(words)
  for second in 0..600 {
    if second % 100 == 99 {
      house.end(house.running()[0])
      plain.end(plain.running()[0])
    }

    house.tick()
    plain.tick()
    expect house.paused() == plain.paused() and house.next() == plain.next()
  }
}

// Copies from `a` are marked, so "ab" is and "ba" isn't.
fn with_marks(max_wait: SmallLimit) -> Household {
  Household("ba ab bc ac ba", Rules { turn: 9s, max_wait, marks: ["cp a"] })
}

fn is_marked(job: Job) -> Bool { job.command.starts_with("cp a") }

test "whatever is marked, a copy is only paused for a rival, and within the limit" (
  max_wait: SmallLimit,
  has_only_fast_drives: Bool,
  pace: Pace,
  story: Story,
) {
  var house = with_marks(max_wait)
  house.has_only_fast_drives = has_only_fast_drives
  house.run(each(0s, 40s))
  stories.play_at(edit house, pace, story, (now, _) => {
    stories.expect_pauses_within_limit(now)
    for job in now.jobs {
      if not now.is_paused(job) or stories.is_near_trial(now, job) { continue }
      expect not has_only_fast_drives and now.jobs.any(other => {
        common = shared_drives(job, other)
        not now.is_paused(other)
          and now.plan.known.crowded().any(set => set.all(drive => common.has(drive)))
      })
    }
  })
}

test "a marked copy only misses a turn for a trial, another marked copy or one at the limit" (
  max_wait: SmallLimit,
  story: Story,
) {
  var house = with_marks(max_wait)
  house.run(each(0s, 40s))
  var before = house.plan.queue
  stories.play(edit house, story, now => {
    for job in now.jobs {
      if now.plan.turn_age > 0s or not is_marked(job) or not now.is_paused(job) { continue }
      expect stories.is_near_trial(now, job) or now.jobs.any(other => {
        // One that has only just come has missed the turn that it came in.
        missed = before.place_of(other.id)?.passed_over else 1
        not now.is_paused(other)
          and not shared_drives(job, other).is_empty()
          and (is_marked(other) or missed == max_wait)
      })
    }

    before = now.plan.queue
  })
}

test "whichever copies have ended in a turn, a marked copy that then starts pauses none" (
  max_wait: SmallLimit,
  turns: SmallLimit,
  ending: (u8, u8),
  to: Disk,
) {
  var house = with_marks(max_wait)
  house.run(9s * (6 + turns) + 2s)
  for n in [ending.0, ending.1] { stories.apply(edit house, :finish(n)) }
  house.tick()
  paused = house.paused()
  house.start("a{to.letter}")
  for _ in 0..5 {
    house.tick()
    if house.plan.turn_age == 0s or house.plan.on_trial is not none { break }
    expect house.paused().filter(pid => pid < 105) == paused
  }
}
