// Copies whose shells are held. The model's kernel panics at any pause that a shell could notice.
import ./hazards { Hazard }
import ./household { Household, holding_rules, usual_rules }
import ./ids { Pid }
import ./rules { Rules }

fn Household.held(self) -> List<Int> { @held_shells().map(id => Int(id.pid)).sorted() }

test "six copies that are typed plainly take the same turns as if they'd been started with &" {
  var typed = Household("ab ab ac cd bd cd", holding_rules), plain = Household("ab ab ac cd bd cd")
  for at in 0..6 { typed.put_under(at, [50 + at]) }
  var runs = List<List<Int>>()
  for second in 0..900 {
    typed.tick()
    plain.tick()
    expect typed.paused() == plain.paused() and typed.held() == typed.paused().map(pid => pid - 50)
    if second >= 600 and second % 30 == 0 {
      runs.push(List.filled_by(6, at => 100 + at).filter(pid => not typed.paused().has(pid)))
    }
  }

  for at in 3..runs.size { expect runs[at].size == 2 and runs[at] == runs[at - 3] }
  expect Set.of(runs[..3].flat_map(pids => pids)).size == 6
}

test "two copies of one shell take turns, and it's held until one of them has ended" {
  var house = Household("ab ab", holding_rules), waited = Set<Int>()
  for at in 0..2 { house.put_under(at, [50]) }
  house.run(32s)
  for _ in 0..90 {
    house.tick()
    expect house.paused().size == 1 and house.held() == [50]
    waited.extend(house.paused())
  }

  expect waited.size == 2
  _ = house.jobs.remove(each(0, 1))
  house.tick()
  expect house.kernel.paused.is_empty()
}

test "without the option, no shell is held" {
  var house = Household("ab ab", Rules { ..usual_rules, pauses_foreground: each(false, true) })
  for at in 0..2 { house.put_under(at, [50]) }
  house.kernel.lets_shells_notice = true
  house.run(5s)
  expect house.kernel.paused.size == if house.plan.rules.pauses_foreground { 2 } else { 0 }
}

test "the option does nothing for a copy that's unsafe, or whose shell can't be held" {
  var house = Household("ab ab ab ab ab", holding_rules)
  house.jobs[0].hazard =
    each<Hazard>(:busy_shell, :hang_up, :live_source, :cannot_hold(:under("tmux")))
  house.put_under(1, [50, 51])
  house.jobs[1].shells[each(0, 1)].is_stopped = true
  house.put_under(2, [52, 53])
  house.kernel.protected.add(house.jobs[2].shells[each(0, 1)].id)
  for _ in 0..200 {
    house.tick()
    expect house.paused().all(pid => pid > 102) and house.held() == []
  }

  expect house.plan.exempt.values()[1..]
    == [:at_risk(:cannot_hold(:stopped_shell)), :at_risk(:cannot_hold(:protected_shell))]
}

test "a woken shell's copies are resumed at the next look, and it's never held again" {
  var house = Household("ab ab ab", holding_rules)
  house.put_under(2, [50, 51])
  house.run(5s)
  expect house.held() == [50, 51]
  house.wake(house.held_shells()[each(0, 1)], keeps_waiting: each(false, true))
  house.start("ab")
  house.put_under(3, [50, 51])
  for _ in 0..200 {
    house.tick()
    expect house.paused().all(pid => pid < 102) and house.kernel.paused.all(id => id.pid >= 100)
  }

  expect house.plan.exempt.values() == List.filled(2, :at_risk(:cannot_hold(:woken_shell)))

  // A copy that's started there with & takes turns.
  house.start("ab")
  house.run(2s)
  expect house.plan.queue.find(house.jobs[4].id) is not none
}

test "a held shell that's signaled is let go for a look with its copies, which spoils no trial" {
  var house = Household("ab ab ab ab", holding_rules)
  for at in 2..4 { house.put_under(at, [50, 51]) }
  house.run(5s)
  house.signal_shell(house.held_shells()[each(0, 1)])
  house.tick()
  expect house.paused() == [101] and house.held() == []
  house.tick()
  expect house.paused() == [101, 102, 103] and house.held() == [50, 51]
  expect house.plan.known.cut_short.is_empty()
}

// The terminals that a copy may be typed in. The shell 52 is waiting for two others.
const terminals: List<List<Pid>> = [[50], [51], [52, 53], [52, 54, 55]]

type Deed =
  | types(u8)
  | ends(u8)
  | wakes(u8, Bool)
  | signals_shell(u8)
  | signals_copy(u8)
  | stops_copy(u8)

type Lag = Int where 0 <= it <= 3
type Deeds = List<(Deed, Lag)> where it.size <= 20

fn Household.undergo(edit self, deed: Deed) {
  count = @jobs.size
  held = @held_shells()
  match deed {
    :types(n) => {
      @start("ab")
      line = terminals[Int(n) % terminals.size]

      // A shell that was woken is waiting again, and so for every copy that's under the inner one.
      for at in 0..=count {
        if at < count and @jobs[at].shells.last()?.id.pid != line.last() { continue }
        @put_under(at, line)
        for edit shell in @jobs[at].shells { shell.is_stopped = @kernel.paused.has(shell.id) }
      }
    }
    :ends(n) if count > 0 => _ = @jobs.remove(Int(n) % count)
    :wakes(n, keeps_waiting) if held.size > 0 => @wake(held[Int(n) % held.size], keeps_waiting)
    :signals_shell(n) if held.size > 0 => @signal_shell(held[Int(n) % held.size])
    :signals_copy(n) if count > 0 => @meddle(Int(n) % count, :is_signaled(:last))
    :stops_copy(n) if count > 0 => @meddle(Int(n) % count, :is_stopped(:first))
    else => {}
  }
}

test "whatever happens, the shells that are held are just those of the paused copies" (
  deeds: Deeds,
) {
  var house = Household("ab ab", Rules { turn: 6s, max_wait: 3, holds_shells: true })
  for n in 0..4 { house.undergo(:types(u8(n))) }
  house.run(each(2s, 9s))
  var woken = Set<Int>()
  for (deed, lag) in deeds {
    before = Set.of(house.held())
    house.undergo(deed)
    woken.add_all(before.filter(pid => not house.kernel.paused.any(id => id.pid == pid)))
    house.kernel.shell_lag = lag
    for _ in 0..3 {
      house.tick()
      paused = house.jobs.filter(job => house.is_paused(job))
      expect house.kernel.paused
        == Set.of(paused.flat_map(job => job.processes() + job.shells.map(shell => shell.id)))
      expect paused.all(job => not job.has_signal()) and not house.held().any(pid => woken.has(pid))
      expect house.longest_pause <= 6s * 3 + 2s
    }
  }
}

test "an inner shell isn't held once a woken one is waiting for it again" {
  var house = Household("ab ab", holding_rules)
  house.undergo(:types(2))
  house.run(5s)
  house.undergo(:wakes(0, false))
  house.tick()
  house.start("ab")
  house.put_under(3, [53])
  for _ in 0..30 {
    if house.held() != [53] { house.tick() }
  }

  expect house.held() == [53]
  house.undergo(:types(2))
  house.tick()
  expect house.held() == []
}
