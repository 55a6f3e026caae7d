// Remembers what trials have shown, and picks the next one. A finding is about a set of drives and
// not about two jobs, so it outlasts them and spares every other pair there a trial.
import ./ids { Drive }
import ./outside_load { OutsideLoad }
import ./rota { Entry, Rota, share_a_drive }
import ./trial { Trial, is_better_apart }

// How many turns a finding is trusted for, since the files being copied change.
const lifetime_turns = 60
const shortest_lifetime_turns = 10

// When this many trials of a set of drives are cut short in a row, its finding is unclear.
const max_tries = 3

pub data Finding {
  drives: List<Drive>,
  together_percent: Int?,  // none if the trial was unclear
  time_left: Duration,
  load: OutsideLoad,          // what it was measured beside
  least_time_left: Duration,  // what's left if that load goes away
}

pub fn Finding.is_crowded(self) -> Bool { @together_percent is some(n) and is_better_apart(n) }

pub type Findings {
  pub readonly all: List<Finding> = [],
  // For each set of drives, the trials that were cut short since it last got a finding.
  pub readonly cut_short: Map<List<Drive>, Int> = Map(),
  // For each set of drives whose latest finding was unclear, how many turns that was given.
  pub readonly unclear_turns: Map<List<Drive>, Int> = Map(),
}
  // The third in a row always gives a finding.
  claim every _, tries in @cut_short { 1 <= tries <= 2 }
  claim every _, turns in @unclear_turns { turns is 10 | 20 | 40 | 60 }

pub spec fn Findings.tries(self, drives: List<Drive>) -> Int { @cut_short.get(drives) else 0 }

pub spec fn Findings.has_finding(self, drives: List<Drive>) -> Bool {
  any finding in @all { finding.drives == drives }
}

// The drives have a finding that will last for ten turns or more.
pub spec fn Findings.has_lasting_finding(self, drives: List<Drive>, turn: Duration) -> Bool {
  any finding in @all {
    finding.drives == drives
      and finding.time_left >= turn * 10
      and finding.least_time_left == turn * 10
  }
}

// A trial of these drives has ended since `earlier`, and has brought a finding nearer.
pub spec fn Findings.has_progressed(
  self,
  earlier: Findings,
  drives: List<Drive>,
  turn: Duration,
) -> Bool {
  @has_lasting_finding(drives, turn) or @tries(drives) == earlier.tries(drives) + 1
}

// No finding has gone before its time, and no count has gone down without a new finding.
pub spec fn Findings.remembers(self, earlier: Findings, elapsed: Duration, turn: Duration) -> Bool {
  (every finding in earlier.all { @keeps(finding, finding.time_left, elapsed) })
    and @keeps_tries(earlier, turn)
}

// The finding is still here if it had more than `elapsed` left, and is that much older.
pub spec fn Findings.keeps(self, finding: Finding, time_left: Duration, elapsed: Duration) -> Bool {
  time_left - elapsed <= 0s or any kept in @all {
    kept.drives == finding.drives
      and kept.load == finding.load
      and kept.time_left == time_left - elapsed
      and kept.least_time_left == finding.least_time_left - elapsed
  }
}

pub spec fn Findings.keeps_tries(self, earlier: Findings, turn: Duration) -> Bool {
  every drives: List<Drive> {
    @tries(drives) >= earlier.tries(drives) or @has_lasting_finding(drives, turn)
  }
}

pub fn Findings.new() -> Findings { Findings {} }

pub fn Findings.add(
  edit self,
  drives: [Drive],
  together_percent: Int?,
  turn: Duration,
  load: OutsideLoad = OutsideLoad {},
) {
  // A clear finding lasts 60 turns. Unclear ones in a row last 10, 20, 40, and then 60.
  claim @all.size == (old @all).size + 1
    and @all.last()?.time_left
      == turn * match (together_percent, (old @unclear_turns).get(drives)) {
        (none, none) => 10
        (none, some(10)) => 20
        (none, some(20)) => 40
        else => 60
      }

  var turns = lifetime_turns
  if together_percent is none {
    turns = @next_unclear_turns(drives)
    @unclear_turns[drives] = turns
  } else {
    @unclear_turns.swap_remove(drives)
  }

  @all.push(Finding {
    drives,
    together_percent,
    time_left: turn * turns,
    load,
    least_time_left: turn * shortest_lifetime_turns,
  })

  @cut_short.swap_remove(drives)
}

// Each in a row lasts twice as long, so that drives which can't be measured are mostly left in
// peace.
fn Findings.next_unclear_turns(self, drives: [Drive]) -> Int {
  latest = @unclear_turns.get(drives) else return shortest_lifetime_turns
  min(latest * 2, lifetime_turns)
}

pub fn Findings.note_cut_short(
  edit self,
  drives: [Drive],
  turn: Duration,
  load: OutsideLoad = OutsideLoad {},
) {
  tries = (@cut_short.get(drives) else 0) + 1
  if tries < max_tries { @cut_short[drives] = tries } else { @add(drives, none, turn, load) }
}

pub fn Findings.pass_time(edit self, elapsed: Duration) {
  for edit finding in @all {
    finding.time_left -= elapsed
    finding.least_time_left -= elapsed
  }
}

// What was measured beside a load says little about the drives without it.
pub fn Findings.shorten(edit self, gone: [OutsideLoad]) {
  claim identical(self, Findings { ..old self, all: @all }) and @all.size == (old @all).size
  claim every i, before in old @all {
    @all[i]
      == if gone.has(before.load) {
        Finding { ..before, time_left: before.least_time_left }
      } else {
        before
      }
  }

  for edit finding in @all {
    if gone.has(finding.load) { finding.time_left = finding.least_time_left }
  }
}

pub fn Findings.forget_expired(edit self) { @all.retain(finding => finding.time_left > 0s) }

// Sharing these drives was measured to get under 90% as much done as taking turns.
pub spec fn Finding.is_better_apart(self) -> Bool { @together_percent is some(n) and n < 90 }

pub fn Findings.crowded(self) -> List<List<Drive>> {
  claim every drives: List<Drive> {
    result.has(drives)
      == any finding in @all { finding.drives == drives and finding.is_better_apart() }
  }

  @all.filter(finding => finding.is_crowded()).map(finding => finding.drives)
}

// Each finding that keeps jobs apart is an earlier one, or else is the result of this trial.
pub spec fn Findings.has_evidence(self, earlier: Findings, completed: Trial?) -> Bool {
  every finding in @all {
    finding.together_percent is none
      or (any each in earlier.all {
        each.drives == finding.drives and each.together_percent == finding.together_percent
      })
      or (completed is some(done) and done.drives == finding.drives)
  }
}

// Jobs that crowd each other on some drives can only do worse by sharing more.
fn Findings.settles(self, drives: [Drive]) -> Bool {
  @all.any(finding => {
    finding.drives == drives
      or (finding.is_crowded() and finding.drives.all(drive => drives.has(drive)))
  })
}

pub fn common_drives(a: Entry, b: Entry) -> List<Drive> {
  a.drives.filter(drive => b.drives.has(drive))
}

// It's a trial of two jobs in the queue, and of just the drives that they share.
pub spec fn is_of_shared_drives(current: Trial, queue: Rota) -> Bool {
  current.first != current.second and not current.drives.is_empty() and any a in queue.entries {
    any b in queue.entries {
      a.job == current.first and b.job == current.second and every drive: Drive {
        current.drives.has(drive) == (a.drives.has(drive) and b.drives.has(drive))
      }
    }
  }
}

// Whether a third job would spoil the trial of these two by running.
pub fn disturbs(other: Entry, a: Entry, b: Entry) -> Bool {
  other.job != a.job and other.job != b.job and (share_a_drive(other, a) or share_a_drive(other, b))
}

// Picks the two that have waited longest among the jobs that share drives with no finding. An
// overdue job runs whatever happens, so it can't be the one that rests first, and its neighbors
// have to be measured in another turn.
pub fn Findings.next_trial(self, queue: Rota, turn: Duration) -> Trial? {
  claim if result is some(next) { not @has_finding(next.drives) }
  claim if result is some(next) {
    next.age == 0s and next.length == turn and every entry in queue.entries {
      if entry.job == next.second { not queue.is_overdue(entry) }
    }
  }

  claim if result is some(next) { is_of_shared_drives(next, queue) }

  overdue = queue.entries.filter(entry => queue.is_overdue(entry))
  for at, a in queue.entries {
    for b in queue.entries[at + 1..] {
      common = common_drives(a, b)
      if common.is_empty() or @settles(common) { continue }
      if not overdue.any(other => other.job == b.job or disturbs(other, a, b)) {
        return Trial(a.job, b.job, common, turn)
      }
    }
  }

  none
}
