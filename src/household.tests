// A model of some copies and their drives, for the real Planner and Pauser to manage.
import unix { ProcessControl, SignalKind }
import ./ids { JobId, Pid, ProcessId }
import ./onlooker { Glance, Onlooker }
import ./pauser { Guardian, Pauser, Role }
import ./planner { Planner }
import ./rules { Rules }
import ./session
import ./shells { Shell }
import ./survey { End, Job, Member }

pub const usual_rules = Rules { turn: 30s, max_wait: 5 }

pub const holding_rules = Rules { ..usual_rules, holds_shells: true }

const full_speed = 60_000_000

// Copies one file after another, each by a new job.
pub data Loop { word: Text, file_time: Duration, current: JobId, files_done: Int = 0 }

// Takes the signals. A process that's stopped and isn't in `paused` was stopped by its owner.
pub type Kernel {
  pub protected: Set<ProcessId> = Set(),
  pub paused: Set<ProcessId> = Set(),
  pub lets_shells_notice: Bool = false,
  pub shell_lag: Int = 2,  // how many times a shell can be glanced at before it has stopped
  is_stopped: Map<ProcessId, Bool> = Map(),  // for each process that's alive
  shell_of: Map<ProcessId, ProcessId> = Map(),  // the shell that's waiting for each process
  stopping: Map<ProcessId, Int> = Map(),  // the lag that's left
}

Kernel is Onlooker {
  fn glance(edit self, id: ProcessId) -> Onlooker.glance {
    if @stopping.swap_remove(id) is some(lag) {
      if lag > 0 { @stopping[id] = lag - 1 } else { @is_stopped[id] = true }
    }

    is_stopped = @is_stopped.get(id) else return :gone
    :seen(Glance { is_stopped, is_asleep: not is_stopped })
  }
}

Kernel is ProcessControl {
  fn signal_exact(
    edit self,
    pid: Int,
    start_time: Int,
    what: SignalKind,
  ) -> ProcessControl.signal_exact {
    id = ProcessId { pid, start_time }
    was_stopped = @is_stopped.get(id) else return :failed(:missing)
    if @protected.has(id) { return :failed(:denied) }
    if was_stopped and not @paused.has(id) { panic("{pid} was stopped by its owner") }
    match what {
      :stop => _ = @paused.add(id)
      :cont => _ = @paused.swap_remove(id)
      else => panic("{pid} was sent {what.name}")
    }

    @stopping.swap_remove(id)
    if what is :stop and @shell_of.values().has(id) {
      @stopping[id] = @shell_lag
    } else {
      @is_stopped[id] = what is :stop
    }

    // This holds after every signal, so it doesn't matter where the program is killed.
    for child, shell in @shell_of {
      is_touched = id == (if what is :stop { child } else { shell })
      if is_touched and @paused.has(child) and not @is_stopped[shell] and not @lets_shells_notice {
        panic("{shell.pid} could notice that {child.pid} is paused")
      }
    }

    :done
  }

  forward signal,
    signal_group,
    wait_for_exit,
    set_resource_limit,
    nice,
    set_affinity,
    lock_memory,
    umask
}

pub data Sentry {}

pub Sentry is Guardian {
  fn watch(self, _id: ProcessId, _role: Role) -> Guardian.watch { :noted }
  fn forget(self, _id: ProcessId) -> Guardian.forget { :noted }
}

// What a fresh look finds of each process.
pub type Sights { pub by_pid: Map<Int, Glance> = Map() }

pub Sights is Onlooker {
  fn glance(self, id: ProcessId) -> Onlooker.glance { :seen(@by_pid.get(id.pid) else Glance {}) }
}

pub type Household {
  pub plan: Planner,
  pub jobs: List<Job> = [],
  pub kernel: Kernel = Kernel {},
  pub stalled: List<Int> = [],  // the pids of jobs that move nothing
  pub has_only_fast_drives: Bool = false,
  pub loops: List<Loop> = [],
  pub longest_pause: Duration = 0s,
  // For each paused process, the times between the looks since it last ran.
  pub pauses: Map<ProcessId, List<Duration>> = Map(),
  pauser: Pauser = Pauser(),
  started: Int = 0,
  forked: Int = 0,
}

pub fn Household.new(words: Str, rules: Rules = usual_rules) -> Household {
  var house = Household { plan: Planner(rules) }
  for word in words.words() { house.start(word) }
  house
}

// Starts a copy from the first letter's drive to the second's. Pids count up from 100.
pub fn Household.start(edit self, word: Str) {
  id = JobId { pid: 100 + @started, start_time: 0 }
  helper = ProcessId { pid: id.pid + 1000, start_time: 1 }
  @started += 1
  @jobs.push(Job {
    id,
    members: [Member { id }, Member { id: helper }],
    command: "cp {word[..1]} {word[1..]}",
    source: End { drives: [word[..1]] },
    destination: End { drives: [word[1..]] },
  })
}

// Has the copy be in the foreground of these shells, of which the first is the outermost.
pub fn Household.put_under(edit self, at: Int, shells: [Pid]) {
  @jobs[at].hazard = :in_foreground
  @jobs[at].shells = shells.map(pid => Shell { id: ProcessId { pid, start_time: 0 } })
}

// The shell sees that its child has stopped, and goes back to its prompt unless it has more to wait
// for.
pub fn Household.wake(edit self, id: ProcessId, keeps_waiting: Bool = false) {
  if not @kernel.paused.swap_remove(id) { return }
  for edit job in @jobs {
    at = job.shells.find_where(shell => shell.id == id) else continue
    job.shells[at].is_stopped = false
    if keeps_waiting { continue }
    job.shells.remove_range(0, at + 1)
    if job.shells.is_empty() { job.hazard = none }
  }
}

// The shell catches the signal, and goes on waiting.
pub fn Household.signal_shell(edit self, id: ProcessId) {
  for edit job in @jobs {
    for edit shell in job.shells {
      if shell.id == id { shell.has_signal = shell.is_stopped }
    }
  }
}

pub fn Household.held_shells(self) -> List<ProcessId> { @pauser.shells.keys() }

// Each of the loop's files takes `file_time` at full speed.
pub fn Household.start_loop(edit self, word: Str, file_time: Duration = 6s) {
  @start(word)
  @loops.push(Loop { word, file_time, current: @jobs[@jobs.size - 1].id })
}

fn Household.start_next_files(edit self) {
  for at in 0..@loops.size {
    Loop { word, file_time, current, .. } = @loops[at]
    place = @jobs.find_where(job => job.id == current) else continue
    if @jobs[place].members[0].bytes_moved < full_speed * file_time.seconds() { continue }
    _ = @jobs.remove(place)
    @start(word)
    @loops[at].current = @jobs[@jobs.size - 1].id
    @loops[at].files_done += 1
  }
}

pub type Place = first | last

// What may be done to one copy, whether it's running or paused.
pub type Meddling =
  | changes_foreground
  | is_stopped(Place)
  | is_resumed
  | is_signaled(Place)  // It catches the signal, and carries on.
  | is_protected(Place)
  | gains_process
  | gains_stopped_process
  | gains_protected_process
  | loses_process(Place)
  | splits
  | joins_next

fn place_in(job: Job, place: Place) -> Int {
  if place is :first { 0 } else { job.members.size - 1 }
}

pub fn Household.meddle(edit self, at: Int, meddling: Meddling) {
  edit job = @jobs[at]
  match meddling {
    :changes_foreground => job.hazard = if job.hazard is none { :in_foreground } else { none }
    :is_stopped(place) => job.members[place_in(job, place)].is_stopped = true
    :is_resumed => for edit member in job.members {
      member.is_stopped = false
      member.has_signal = false
      @kernel.paused.swap_remove(member.id)
      @pauses.swap_remove(member.id)
    }
    :is_signaled(place) => {
      edit member = job.members[place_in(job, place)]
      member.has_signal = member.is_stopped
    }
    :is_protected(place) => {
      // A process has to run to change its user.
      member = job.members[place_in(job, place)]
      if not member.is_stopped { @kernel.protected.add(member.id) }
    }
    :gains_process | :gains_stopped_process | :gains_protected_process => {
      id = ProcessId { pid: 2000 + @forked, start_time: 2 }
      @forked += 1
      job.members.push(Member { id, is_stopped: meddling is :gains_stopped_process })
      if meddling is :gains_protected_process { @kernel.protected.add(id) }
    }
    :loses_process(place) => if job.members.size > 1 {
      _ = job.members.remove(place_in(job, place))
      job.id = job.members[0].id
    }
    :splits => if job.members.size > 1 {
      member = job.members.remove(job.members.size - 1)
      other = Job { ..job, id: member.id, members: [member] }
      @jobs.push(other)
    }
    :joins_next => if at + 1 < @jobs.size {
      next = @jobs.remove(at + 1)
      @jobs[at].members.extend(next.members)
    }
  }
}

pub fn Household.is_paused(self, job: Job) -> Bool {
  job.members.any(member => @kernel.paused.has(member.id))
}

pub fn Household.paused(self) -> List<Int> {
  @jobs.filter(job => @is_paused(job)).map(job => job.id.pid)
}

pub fn uses(job: Job, drive: Str) -> Bool {
  job.source.drives.has(drive) or job.destination.drives.has(drive)
}

fn Household.is_moving(self, job: Job) -> Bool {
  not job.members.any(member => member.is_stopped) and not @stalled.has(job.id.pid)
}

// A drive with a capital letter is fast enough for everyone. Any other gives one job 60 MB/s, and
// loses two thirds of that to seeking when it has more.
pub fn Household.speed(self, job: Job) -> Int {
  if not @is_moving(job) { return 0 }
  if @has_only_fast_drives { return full_speed }
  var slowest = full_speed
  for drive in job.source.drives + job.destination.drives {
    users = @jobs.count(other => @is_moving(other) and uses(other, drive))
    if users > 1 and drive[0] is 'a'..='z' { slowest = min(slowest, 20_000_000 / users) }
  }

  slowest
}

// Lets the time pass, and then does as the planner says.
pub fn Household.tick(edit self, elapsed: Duration = 1s) {
  speeds = @jobs.map(job => @speed(job))
  for at, speed in speeds {
    for edit member in @jobs[at].members { member.bytes_moved += speed * elapsed.ms() / 1000 }
  }

  for id in @kernel.paused.difference(Set.of(@held_shells())) {
    edit gaps = @pauses.get_or_insert(id, [])
    gaps.push(elapsed)
    @longest_pause = max(@longest_pause, gaps.sum(gap => gap.ms()) * 1ms)
  }

  @start_next_files()
  @look(elapsed)
  @pauses.retain((id, _) => @kernel.paused.has(id))
}

fn Household.look(edit self, elapsed: Duration) {
  @kernel.is_stopped =
    Map.of(@jobs.flat_map(job => job.members), each => (each.id, each.is_stopped))

  // A shell outlives its copies.
  for id in @held_shells() { @kernel.is_stopped[id] = @kernel.paused.has(id) }
  @kernel.shell_of.clear()
  for job in @jobs {
    var children = job.processes()
    for _, shell in reverse job.shells {
      @kernel.is_stopped[shell.id] = shell.is_stopped
      for child in children { @kernel.shell_of[child] = shell.id }
      children = [shell.id]
    }
  }

  with ProcessControl, Onlooker = edit @kernel, Guardian = Sentry {} {
    session.act_on(@jobs, elapsed, edit @plan, edit @pauser)
  }

  @kernel.paused.retain(id => @kernel.is_stopped.has(id))
  for edit job in @jobs {
    for edit member in job.members {
      member.is_stopped = @kernel.is_stopped[member.id]
      if not member.is_stopped { member.has_signal = false }
    }

    for edit shell in job.shells {
      shell.is_stopped = @kernel.is_stopped[shell.id]
      if not shell.is_stopped { shell.has_signal = false }
    }
  }
}

pub fn Household.run(edit self, time: Duration) {
  for _ in 0..time.seconds() { @tick() }
}

pub fn Household.results(self) -> List<Text> {
  @plan.known.all.map(finding => "{finding.drives.join("")} {finding.together_percent else -1}")
}
