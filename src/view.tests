import ./household { Household, holding_rules, usual_rules }
import ./rules { Rules }

fn page(house: Household) -> Text {
  lines(house.plan, house.held_shells()).map(line => line.text).join("\n")
}

test "the display has the turns, the combined speed and who goes next" {
  var house = Household("aB aC aD eF")
  house.run(140s)
  expect page(house) == """
    Turn 5, 12 s left. Combined speed: 120.0 MB/s
    Next: 100, 103

    PID  STATE         SPEED  DRIVES  TURNS  PASSED  COMMAND
    100  waiting           -  a → B   ■·■··  2 of 5  cp a B
    101  waiting           -  a → C   ■··■·  1 of 5  cp a C
    102  running   60.0 MB/s  a → D   ·■··■  0 of 5  cp a D
    103  running   60.0 MB/s  e → F   ■■■■■  0 of 5  cp e F

    a: better apart (sharing gets 33% as much done as taking turns)
    """
}

test "only the last twelve turns are shown" {
  var house = Household("aB aC")
  house.run(30s * 14 + 10s)
  expect page(house).starts_with("Turn 15,")
  expect page(house).contains("  ■·■·■·■·■·■·  ") and page(house).contains("  ·■·■·■·■·■·■  ")
}

test "a busy process that uses no drive isn't shown, even as going next" {
  var house = Household("aB aC eF")
  house.jobs[2].source.drives = []
  house.jobs[2].destination.drives = []
  house.run(40s)
  expect page(house).contains("Next: 101\n") and not page(house).contains("102")
}

test "the display says what's being measured" {
  var house = Household("aB aC")
  for part in ["100 alone", "101 alone", "100, 101 together"] {
    house.run(10s)
    expect page(house).ends_with("\na: measuring {part}")
  }
}

test "a copy that was paused until its partner ended is resumed, and has a dot for that turn" {
  var house = Household("ab ab")
  house.run(6s)
  expect house.paused() == [101]
  _ = house.jobs.remove(0)
  house.tick()
  expect house.paused() == []
  expect page(house) == """
    Nobody is waiting. Combined speed: 1.7 MB/s

    PID  STATE         SPEED  DRIVES  TURNS  PASSED  COMMAND
    101  running    1.7 MB/s  a → b   ·      0 of 5  cp a b
    """
}

test "the second copy of a trial is shown as passed over until it has run" {
  var house = Household("aB aC")
  house.run(11s)
  expect page(house).contains("a → C   ·      2 of 5")
  house.tick()
  expect page(house).contains("a → C   ■      0 of 5")
}

test "both copies of a coming trial are said to go next" {
  var house = Household("aB aC dE dF")
  house.run(5s)
  expect page(house).contains("Next: 100, 101, 102, 103\n")
}

test "the display says that drives are unclear when their copies are too short to measure" {
  var house = Household("AB")
  house.start_loop("AB")
  house.run(1m)
  expect page(house).ends_with("\nA+B: unclear, so shared until it's measured again")
}

test "the display says why a copy is left alone" {
  var house = Household("aB aC aD")
  house.jobs[0].hazard = :in_foreground
  house.jobs[1].members[0].is_stopped = true
  house.stalled = [102]
  house.run(10s)
  expect page(house) == """
    Nobody is waiting. Combined speed: 60.0 MB/s

    PID  STATE            SPEED  DRIVES  TURNS  PASSED  COMMAND
    100  foreground   60.0 MB/s  a → B                  cp a B
    101  stopped          0 B/s  a → C                  cp a C
    102  idle             0 B/s  a → D                  cp a D

    A foreground copy isn't paused, as its shell would move on. See --hold-shells.
    """
}

test "the display says why each kind of unsafe copy is, and what to do" {
  var house = Household("aB aC")
  house.jobs[0].hazard = :hang_up
  house.jobs[1].hazard = :busy_shell
  house.run(10s)
  expect page(house) == """
    Nobody is waiting. Combined speed: 20.0 MB/s

    PID  STATE        SPEED  DRIVES  TURNS  PASSED  COMMAND
    100  unsafe   10.0 MB/s  a → B                  cp a B
    101  unsafe   10.0 MB/s  a → C                  cp a C

    An unsafe copy's shell could move on. For turns, leave that shell at its prompt.
    An unsafe copy could die with its script. For turns, `wait` for it or use nohup.
    """
}

test "a recording is left running, and is told of no way to get turns" {
  var house = Household("aB aC", each(usual_rules, holding_rules))
  house.run(40s)
  house.start("aD")
  house.jobs[2].hazard = :live_source
  for _ in 0..200 {
    house.tick()
    expect not house.paused().has(102)
  }

  expect page(house).contains("102  unsafe") and house.paused().size == 1
  expect page(house).ends_with(
    "turns)\nAn unsafe copy reads a character device or a UDP socket, so a pause could lose data."
  )
}

test "the display says once why each kind of copy can't have its shell held, and what to do" {
  var house = Household("aB aC aD aE")
  house.jobs[0].hazard = :cannot_hold(:under("tmux"))
  house.jobs[1].hazard = :cannot_hold(:hidden_parent)
  house.jobs[2].hazard = :cannot_hold(:under("tmux"))
  house.jobs[3].hazard = :cannot_hold(:under("script"))
  house.run(10s)
  expect page(house).count(" foreground  ") == 4 and page(house).ends_with("""
    cp a E

    A foreground copy can't be paused under tmux. Start the copy with `&`.
    A foreground copy is under a process that's hidden. Start the copy with `&`.
    A foreground copy can't be paused under script. Start the copy with `&`.
    """)
}

test "the display lists the shells that are held, lowest first" {
  var house = Household("aB aC", holding_rules)
  house.put_under(1, [95, 90])
  house.run(5s)
  expect page(house).contains("101  waiting") and page(house).contains("\n\nHeld shells: 90, 95\n")
  house.run(10s)
  expect page(house).contains("101  running") and not page(house).contains("Held")
}

test "the first line under the table has the marked copies, above the held shells" {
  var house = Household("aB aC", Rules { ..holding_rules, marks: ["a C"] })
  for at in 0..2 { house.put_under(at, [90 + at]) }
  house.run(80s)
  expect page(house) == """
    Turn 3, 12 s left. Combined speed: 60.0 MB/s
    Next: 101

    PID  STATE         SPEED  DRIVES  TURNS  PASSED  COMMAND
    100  waiting           -  a → B   ■··    2 of 5  cp a B
    101  running   60.0 MB/s  a → C   ■■■    0 of 5  cp a C

    First: 101
    Held shells: 90
    a: better apart (sharing gets 33% as much done as taking turns)
    """
}

test "the marked copies in the table are listed lowest first, whatever their state" {
  var house = Household("aB aC aD aE aF eF", Rules { ..usual_rules, marks: ["cp a"] })
  house.jobs[0].hazard = :in_foreground
  house.jobs[1].members[0].is_stopped = true
  house.stalled = [102]
  house.jobs[3].source.drives = []
  house.jobs[3].destination.drives = []
  house.jobs.reverse()
  house.run(10s)
  expect page(house).contains("\n\nFirst: 100, 101, 102, 104\n")
}

test "the display says when no copy is marked, unless none is running" {
  var house = Household("aB eF", Rules { ..usual_rules, marks: ["a B"] })
  house.run(5s)
  expect page(house).ends_with("cp e F\n\nFirst: 100")
  _ = house.jobs.remove(0)
  house.tick()
  expect page(house).ends_with("cp e F\n\nFirst: none")
  house.jobs = []
  house.tick()
  expect page(house) == "No copies are running."
}

test "the option isn't suggested for a copy whose shell someone else has stopped" {
  var house = Household("aB", each(usual_rules, holding_rules))
  house.put_under(0, [90])
  house.jobs[0].shells[0].is_stopped = true
  house.run(5s)
  expect page(house).contains("100  foreground") and not page(house).contains("--hold-shells")
  expect page(house).ends_with("stopped by someone else. Start the copy with `&`.")
}

test "a drive's name can't drive the terminal" {
  var house = Household("aB aC")
  for edit job in house.jobs { job.source.drives = ["/media/\u{1b}[2J"] }
  house.run(each(5s, 40s))
  expect page(house).contains("\n/media/\u{fffd}[2J: ") and not page(house).contains("\u{1b}")
}

expect page(Household("")) == "No copies are running."
