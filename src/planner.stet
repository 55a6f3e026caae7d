// Turns a series of looks at the jobs into turns. It touches neither the system nor the clock.
part planner_terms, proofs/longest_pause

import ./exemptions { Exemption, exemption_of, has_woken_shell }
import ./findings { Finding, Findings, common_drives, disturbs, is_of_shared_drives }
import ./ids { Drive, JobId, ProcessId }
import ./marking
import ./outside_load { OutsideLoad }
import ./pauser { Pauses, Team }
import ./rota { Entry, Request, Rivalry, Rota }
import ./rules { Rules, may_be_paused }
import ./survey { Job }
import ./tracking { Tracker }
import ./trial { Trial }

// How many turns are remembered for the display.
const history_size = 12

pub type Planner {
  pub readonly rules: Rules,
  pub readonly trackers: Map<JobId, Tracker> = Map(),
  pub readonly exempt: Map<JobId, Exemption> = Map(),
  pub readonly marked: List<JobId> = [],
  // The marked jobs, apart from any that came during this turn and has yet to be put ahead.
  pub readonly ahead: List<JobId> = [],
  pub readonly queue: Rota,
  pub readonly known: Findings = Findings(),
  pub readonly on_trial: Trial? = none,
  pub readonly turn_age: Duration = 0s,
  // These leave out the times when nobody had to wait.
  pub readonly turn_number: Int = 0,
  pub readonly history: Deque<List<Entry>> = Deque(),
}

pub fn Planner.new(rules: Rules) -> Planner {
  claim result.is_sound() and result.rules == rules

  Planner { rules, queue: Rota(rules.max_wait) }
}

// Takes in the jobs as they are now, `elapsed` after the last look.
pub fn Planner.step(edit self, jobs: [Job], elapsed: Duration, pauses: Pauses) {
  require elapsed >= 0s
  proved require @is_sound()
  claim @has_seen(jobs) and @has_valid_queue(pauses) and @keeps_members(old self, pauses)

  // A turn ends at the first look after its time is up, however late that is.
  claim @is_sound() and @follows(old self, elapsed)
  claim @rests_for_a_third()

  // A trial goes on with its turn, or else counts toward a finding, which is then kept for its
  // time.
  claim if old @on_trial is some(earlier) {
    (@on_trial is some(current)
        and current.drives == earlier.drives
        and current.age == earlier.age + elapsed)
      or @known.has_progressed(old @known, earlier.drives, @rules.turn)
  }

  claim @known.keeps_tries(old @known, @rules.turn)

  // A finding's time is cut to the rest of its first ten turns just when a copy that it was
  // measured beside is no longer busy on those drives, or can be paused.
  claim every finding in old @known.all { @known.keeps(finding, @time_due(finding), elapsed) }

  // A result only comes from a trial of just those drives that has lasted for its whole turn.
  claim @known.has_evidence(
    old @known,
    if old @turn_age + elapsed >= @rules.turn { old @on_trial } else { none },
  )

  // A job that's to be paused is counted as passed over, unless it already had this same turn.
  claim every i, entry in @queue.entries {
    if entry.passed_over == 0 and not @who_runs()[i] {
      @turn_age == old @turn_age + elapsed and any earlier in old @queue.entries {
        earlier.job == entry.job and earlier.passed_over == 0
      }
    }
  }

  // Nor does a job begin its count again by becoming unsafe, or safe.
  claim (@turn_age == old @turn_age + elapsed and @has_kept_places(old @queue, 0))
    or (@turn_age == 0s and @has_kept_places(old @queue, 1))

  // A marked job is put ahead for each new turn, and stays so. No other job ever is.
  claim every job in @ahead { @marked.has(job) }
  claim every job in old @ahead { @ahead.has(job) == @marked.has(job) }
  claim @turn_age == old @turn_age + elapsed or @ahead == @marked
  claim if @rules.marks.is_empty() { @marked.is_empty() }

  late_starter = @on_trial?.second
  earlier_load = @load_on_trial()
  earlier_fillers = @fillers().map(entry => entry.job)
  @track(jobs, elapsed, pauses)
  @marked = marking.marked_among(jobs, @rules.marks)
  @update_queue(pauses)
  @shorten_skewed_findings()
  @pass_time(elapsed)  // This comes first, so that a new finding gets its whole lifetime.
  @continue_trial(elapsed, earlier_load)
  @put_marked_ahead(earlier_fillers)
  @deal_turns(late_starter)
}

// The jobs that are running without having the turn.
fn Planner.fillers(self) -> List<Entry> {
  waiting = @waiting()
  @queue.entries.filter(entry => entry.passed_over > 0 and not waiting.has(entry.job))
}

// One that comes during a turn isn't put ahead while a rival that has filled in goes on running.
fn Planner.put_marked_ahead(edit self, earlier_fillers: [JobId]) {
  claim identical(self, Planner { ..old self, ahead: @ahead })
  claim every job in @ahead { @marked.has(job) }
  claim every job in old @ahead { @ahead.has(job) == @marked.has(job) }

  staying = @fillers().filter(entry => earlier_fillers.has(entry.job))
  rivalry = @rivalry()
  @ahead = @marked.filter(job => {
    if @ahead.has(job) { return true }
    entry = @queue.find(job) else return false
    not staying.any(filler => filler.job != job and rivalry.separates(entry, filler))
  })
}

// `late_starter` was the second job of a trial at the last look.
fn Planner.deal_turns(edit self, late_starter: JobId?) {
  proved require @turn_age >= 0s and @is_consistent()
  proved require if @on_trial is some(current) { late_starter == current.second }
  claim @is_sound()
  claim @known.remembers(old @known, 0s, @rules.turn)
  claim if old @on_trial is some(earlier) {
    @on_trial == earlier or @known.has_lasting_finding(earlier.drives, @rules.turn)
  }

  claim @known.has_evidence(
    old @known,
    if old @turn_age >= @rules.turn { old @on_trial } else { none },
  )
  claim (@turn_age == old @turn_age and @has_counted(old @queue, 0))
    or (@turn_age == 0s and @has_counted(old @queue, 1))
  claim (@turn_age == old @turn_age and @queue.is_in_turn_of(old @queue))
    or (@turn_age == 0s and @queue.is_turn_after(old @queue))
  claim identical(@exempt, old @exempt)
  claim identical(@trackers, old @trackers) and @rules == old @rules
  claim @marked == old @marked
  claim (@turn_age == old @turn_age and @ahead == old @ahead)
    or (@ahead == @marked and @has_put_marked_first(old @queue))
  claim @queue.has_jobs_of(old @queue)
  claim every i, entry in @queue.entries {
    if entry.passed_over == 0 and not @who_runs()[i] {
      @turn_age == old @turn_age
        and (old @queue.entries).has(entry)
        and old @on_trial?.resting() == entry.job
    }
  }

  if @turn_age >= @rules.turn or @may_end_turn_early() {
    @begin_turn()
    if @is_taking_turns() { @record_turn() }
  } else if late_starter is some(job) and @on_trial?.resting() != job {
    @give_turn(job)
  }
}

// That costs nothing if nobody is waiting, and lets a trial begin at once. But a job that's aside
// may be about to wait again, and mustn't find that its rival's turn has begun afresh each time.
fn Planner.may_end_turn_early(self) -> Bool {
  not @is_taking_turns()
    and (@queue.aside.is_empty() or @known.next_trial(@queue, @rules.turn) is not none)
}

// Says for each entry of the queue whether it should run now.
fn Planner.who_runs(self) -> List<Bool> {
  @queue.who_runs(@rivalry(), @on_trial?.resting(), @ahead)
}

// The jobs that should be paused now.
pub fn Planner.waiting(self) -> List<JobId> {
  claim every job: JobId { result.has(job) == @is_waiting(job) }

  // It only waits for a job that's left running, and that it has a reason to be kept apart from.
  claim every entry in @queue.entries {
    if result.has(entry.job) {
      any other in @queue.entries {
        not result.has(other.job) and @has_reason_to_part(entry, other)
      }
    }
  }

  // A job only waits for one that's left running on one of its drives.
  claim every entry in @queue.entries {
    if result.has(entry.job) {
      any other in @queue.entries {
        not result.has(other.job) and any drive in entry.drives { other.drives.has(drive) }
      }
    }
  }

  // A job that's been put ahead only waits for one that has the turn, or has been put ahead too.
  claim every entry in @queue.entries {
    if result.has(entry.job) and @ahead.has(entry.job) {
      any other in @queue.entries {
        not result.has(other.job)
          and @has_reason_to_part(entry, other)
          and (other.passed_over == 0 or @ahead.has(other.job))
      }
    }
  }

  runs = @who_runs()
  var jobs = List<JobId>()
  for at, entry in @queue.entries {
    if not runs[at] { jobs.push(entry.job) }
  }

  // Each job is in the queue once, so what's known of its entry carries over to its id.
  prove every i, entry in @queue.entries { jobs.has(entry.job) != runs[i] }
  jobs
}

// The processes that should be paused now, job by job.
pub fn Planner.to_pause(self) -> List<Team> {
  claim @has_waiting_processes(result)

  @waiting().map(id => @rules.team_of(@tracker(id).job))
}

pub fn Planner.tracker(self, id: JobId) -> read Tracker {
  @trackers.get(id) else panic("every job in the queue is tracked")
}

pub fn Planner.is_taking_turns(self) -> Bool { @on_trial is not none or not @waiting().is_empty() }

// The jobs that will have the next turn, if nothing changes and a trial doesn't surprise us.
pub fn Planner.next_turn(self) -> List<JobId> {
  var future = copy self
  if @on_trial is some(current) { future.queue.give_turn(current.second) }
  future.pass_time(@rules.turn - @turn_age)
  future.begin_turn()
  if future.on_trial is some(next) { future.queue.give_turn(next.second) }
  future.queue.entries.filter(entry => entry.passed_over == 0).map(entry => entry.job)
}

fn Planner.track(edit self, jobs: [Job], elapsed: Duration, pauses: Pauses) {
  claim @has_seen(jobs) and @keeps_members(old self, pauses)
  claim identical(self, Planner { ..old self, trackers: @trackers })

  @trackers.retain((id, _) => jobs.any(job => job.id == id))
  for at, job in jobs {
    invariant @keeps_members(old self, pauses)
    invariant every each in jobs[..at] { @trackers.has(each.id) }
    invariant every id, followed in @trackers {
      (any each in jobs[..at] { each.id == id and followed.has_seen(each) })
        or any each in jobs[at..] { each.id == id }
    }

    edit followed = @trackers.get_or_insert(job.id, Tracker(job))
    was_paused = job.members.any(member => pauses.held.has(member.id))

    // A process that was paused as part of another job may have waited for longer than this job's
    // count says. So the two are a new job, which runs until it has been seen to be busy.
    if job.members.any(member => pauses.held.has(member.id) and not followed.job.has(member.id)) {
      followed = Tracker(job)
    }

    // This goes by the last look, since a shell that has been woken may no longer be waiting.
    if was_paused and has_woken_shell(followed.job, pauses) { followed.lose_shell() }

    // The patience is longer than a part of a trial, in which one job may starve the other.
    followed.observe(job, elapsed, was_paused, patience: @rules.turn / 2)
  }
}

fn Planner.update_queue(edit self, pauses: Pauses) {
  claim @has_valid_queue(pauses)
  claim identical(self, Planner { ..old self, exempt: @exempt, queue: @queue })
  claim @queue.limit == old @queue.limit
  claim every entry in @queue.entries {
    (any earlier in old @queue.entries {
      earlier.job == entry.job and earlier.passed_over == entry.passed_over
    })
      or (entry.passed_over == (old @queue).count_on_arrival(entry.job)
        and every earlier in old @queue.entries { earlier.job != entry.job })
  }

  claim every job, reason in @exempt {
    if reason is :at_risk(_) | :signaled { @queue.aside.get(job) == (old @queue).place_of(job) }
  }

  var requests = List<Request>()
  @exempt.clear()
  for id, followed in @trackers {
    invariant every request in requests {
      @trackers.get(request.job) is some(each)
        and may_be_queued(request.drives, each.job, pauses, @rules)
    }

    invariant every job, _ in @exempt { not _rest.has(job) }
    invariant every request in requests {
      not _rest.has(request.job) and not @exempt.has(request.job)
    }

    if exemption_of(followed, pauses, @rules) is some(reason) {
      @exempt[id] = reason
    } else if followed.job.has_drives() {
      requests.push(Request { job: id, drives: followed.drives() })
    }
  }

  @queue.update(requests, set_aside: @exempt.filter((_, reason) => reason.keeps_place()).keys())
}

fn Planner.continue_trial(edit self, elapsed: Duration, earlier_load: OutsideLoad) {
  claim identical(self, Planner { ..old self, known: @known, on_trial: @on_trial })
  claim @known.remembers(old @known, 0s, @rules.turn)
  claim if old @on_trial is some(earlier) and @on_trial is none {
    @known.has_progressed(old @known, earlier.drives, @rules.turn)
  } else {
    identical(@known, old @known)
  }

  claim @known.has_evidence(old @known, none)
  claim if @on_trial is some(current) {
    old @on_trial is some(earlier)
      and current.age == earlier.age + elapsed
      and (current.first, current.second, current.drives, current.length)
        == (earlier.first, earlier.second, earlier.drives, earlier.length)
  }

  is_load_steady = @load_on_trial().copies == earlier_load.copies
  var current = @on_trial.take() else return
  if not is_load_steady or not is_undisturbed(current, @queue) {
    @known.note_cut_short(current.drives, @rules.turn, earlier_load)
    return
  }

  current.record(
    elapsed,
    @tracker(current.first).latest_bytes,
    @tracker(current.second).latest_bytes,
  )
  @on_trial = current
}

fn Planner.load_on_trial(self) -> OutsideLoad {
  current = @on_trial else return OutsideLoad {}
  outside_load.beside(current, @queue, @trackers, @exempt)
}

fn Planner.shorten_skewed_findings(edit self) {
  claim identical(self, Planner { ..old self, known: @known })
  claim identical(@known.cut_short, old @known.cut_short) and @known.has_evidence(old @known, none)
  claim every drives: List<Drive> {
    @known.has_finding(drives) == (old @known).has_finding(drives)
  }

  claim every finding in old @known.all { @known.keeps(finding, @time_due(finding), 0s) }

  loads = @known.all.map(finding => finding.load)
  @known.shorten(loads.filter(load => not load.is_still_there(@trackers, @exempt)))
}

// A trial is worthless once one of its jobs has gone or changed drives, or a third job that has
// the turn has moved onto theirs.
fn is_undisturbed(current: Trial, queue: Rota) -> Bool {
  (some(a), some(b)) = (queue.find(current.first), queue.find(current.second)) else return false
  common_drives(a, b) == current.drives
    and not queue.entries.any(other => other.passed_over == 0 and disturbs(other, a, b))
}

fn Planner.pass_time(edit self, elapsed: Duration) {
  claim @known.remembers(old @known, elapsed, @rules.turn)
    and identical(@known.cut_short, old @known.cut_short)
  claim every drives: List<Drive> {
    @known.has_finding(drives) == (old @known).has_finding(drives)
  }

  claim @known.has_evidence(old @known, none)

  @turn_age += elapsed
  @known.pass_time(elapsed)
}

fn Planner.begin_turn(edit self) {
  claim @queue.has_jobs_of(old @queue) and @has_counted(old @queue, 1)
  claim @queue.is_turn_after(old @queue)
  claim @turn_age == 0s and if old @queue.limit == @rules.max_wait { @is_consistent() }

  claim @known.remembers(old @known, 0s, @rules.turn)
  claim if old @on_trial is some(ended) { @known.has_lasting_finding(ended.drives, @rules.turn) }

  claim if @on_trial is some(next) { is_of_shared_drives(next, old @queue) }

  // The one new finding is what the trial measured, and none is kept once its time is up.
  claim every finding in @known.all {
    finding.time_left > 0s
      and ((old @known.all).has(finding)
        or (old @on_trial is some(ended)
          and finding.drives == ended.drives
          and finding.together_percent == ended.together_percent()))
  }

  // Any turn may end at the next look, so it only counts for the jobs that run from its start.
  claim every i, entry in @queue.entries {
    if entry.passed_over == 0 { @who_runs()[i] }
  }

  // A marked job only misses the turn for one that has reached the limit, is on trial or is marked.
  claim @ahead == @marked and @marked == old @marked
  claim @has_put_marked_first(old @queue)

  if @on_trial is some(ended) {
    @known.add(ended.drives, ended.together_percent(), @rules.turn, @load_on_trial())
  }

  @known.forget_expired()
  @on_trial = @known.next_trial(@queue, @rules.turn)
  @ahead = @marked
  @queue.begin_turn(@rivalry(), @on_trial?.resting(), @ahead)
  @turn_age = 0s
}

fn Planner.record_turn(edit self) {
  @turn_number += 1
  @history.push_back(@queue.entries)
  if @history.size > history_size { _ = @history.pop_front() }
}

// The second job of a trial only has the turn once it's let run. A trial's turn is always recorded.
fn Planner.give_turn(edit self, job: JobId) {
  @queue.give_turn(job)
  for edit entry in @history[@history.size - 1] {
    if entry.job == job { entry.passed_over = 0 }
  }
}

fn Planner.rivalry(self) -> Rivalry {
  Rivalry {
    crowded: @known.crowded(),
    on_trial: if @on_trial is some(current) { [current.first, current.second] } else { [] },
  }
}
