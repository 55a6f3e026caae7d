// Pauses and resumes processes, and keeps the list of those that have to be resumed.
part pauser_terms

import tasks
import unix { ProcessControl, SignalKind }
import ./ids { ProcessId }
import ./onlooker
import ./procfs { Wait }
import ./shells { Shell }

// What there is to pause for one job: its own processes, and the shells to hold with them.
pub data Team {
  members: List<ProcessId>,
  stopped: List<ProcessId> = [],  // those of them that the look found stopped
  shells: List<Shell> = [],       // outermost first
}

pub fn Team.processes(self) -> List<ProcessId> {
  claim every id: ProcessId { result.has(id) == @has(id) }

  @shells.map(shell => shell.id) + @members
}

pub type Role = member | shell

// Something that outlives this program, and then resumes each process that it's watching.
pub port Guardian {
  watch(id: ProcessId, role: Role) within 5s -> noted | gone
  forget(id: ProcessId) within 5s -> noted | gone
}

pub data NoGuardian {}

NoGuardian is Shown {
  fn text(self) -> LogLine { "the guardian process isn't running" }
}

pub type Pauser {
  pub readonly held: Set<ProcessId> = Set(),
  // Those of them that are shells, in the order that they stopped, and what each was waiting in.
  pub readonly shells: Map<ProcessId, Wait?> = Map(),
  pub readonly refused: Set<ProcessId> = Set(),  // The system won't let these be paused.
  pub readonly woken: Set<ProcessId> = Set(),    // Something else resumed these shells.
  pub readonly put_off: Set<ProcessId> = Set(),  // These weren't as the latest look had found them.
}
  claim every id, _ in @shells { @held.has(id) }

pub fn Pauser.new() -> Pauser { Pauser {} }

// What has come of pausing so far.
pub data Pauses {
  held: Set<ProcessId> = Set(),
  refused: Set<ProcessId> = Set(),
  woken: Set<ProcessId> = Set(),
}

pub fn Pauser.so_far(self) -> Pauses {
  claim result.held == @held and result.refused == @refused and result.woken == @woken

  Pauses { held: @held, refused: @refused, woken: @woken }
}

// A held shell isn't signaled again, as a copy is, since it may have gone on to its next command.
pub fn Pauser.note_woken_shells(edit self) {
  claim identical(self, Pauser { ..old self, woken: @woken })
  claim every id in old @woken { @woken.has(id) }
  claim every id, _ in @shells { onlooker.glance_at(id) called }
  claim every onlooker.glance_at(id) returned seen { seen?.is_stopped != false or @woken.has(id) }

  for id, _ in @shells {
    if onlooker.glance_at(id)?.is_stopped == false { @woken.add(id) }
  }
}

// Pauses each of these teams, and then resumes every other process that it had paused.
pub fn Pauser.hold(edit self, teams: [Team]) {
  claim @accounts_for_every_stop() and @is_up_to_date(old self)

  // It resumes no process that it hadn't stopped, and none twice.
  claim before ProcessControl.signal_exact(pid, start_time, what) {
    if what is :cont {
      not ProcessControl.signal_exact(pid, start_time, :cont) called
        and (ProcessControl.signal_exact(pid, start_time, :stop) returned :done
          or any id in old @held { id.pid == pid and id.start_time == start_time })
    }
  }

  // It stops no process but these, and none until the shells above it have been seen to stop.
  claim before ProcessControl.signal_exact(pid, start_time, what) {
    if what is :stop {
      any team in teams { team.is_ready_for(pid, start_time, old self) }
    } else {
      what is :cont or passes_on_ctrl_z(pid, start_time, what)
    }
  }

  claim every id: ProcessId {
    if was_sent(id, :stop) {
      any team in teams { team.has(id) }
    }
  }

  // A job is paused whole, and isn't resumed even for a moment.
  claim if succeeds {
    every id: ProcessId {
      if @can_hold(id, teams) {
        (has_obeyed(id, :stop) or (old self).is_still_paused(id, teams)) and not was_sent(id, :cont)
      }
    }
  }

  // Every other process is resumed, and only stays on the list if the system wouldn't do that.
  claim if succeeds {
    every id: ProcessId {
      if not @can_hold(id, teams) and ((old @held).has(id) or has_received(id, :stop)) {
        was_sent(id, :cont) and @held.has(id) != has_obeyed(id, :cont)
      }
    }
  }

  // A job is only let off because the system refused to stop one of its processes, or for this look
  // because one wasn't as expected.
  claim every id in @put_off { @refused.has(id) or has_surprised(id) }
  claim identical(@woken, old @woken)
  claim every id: ProcessId {
    @refused.has(id) == ((old @refused).has(id) or was_refused(id))
  }

  // However it comes to stop a process, the guardian has heard of that first.
  claim before ProcessControl.signal_exact(pid, start_time, what) {
    if what is :stop { is_announced(pid, start_time, old self) }
  }

  // The guardian is told to forget a process only when it isn't paused, and always once it's
  // resumed.
  claim before Guardian.forget(id) {
    has_obeyed(id, :cont) or not ((old @held).has(id) or has_received(id, :stop))
  }

  claim every id: ProcessId { not has_obeyed(id, :cont) or Guardian.forget(id) called }

  claim if fails { has_lost_guardian() }

  @put_off.clear()
  @pause_all(teams)
  paused = @whole_teams_among(teams)
  @resume(@held.difference(paused))
}

fn Pauser.pause_all(edit self, teams: [Team]) {
  claim @has_only_paused(old self)
  claim if fails { has_lost_guardian() }
  claim every id: ProcessId {
    if was_sent(id, :stop) {
      any team in teams { team.has(id) }
    }
  }

  claim before Guardian.forget(id) { not (old @held).has(id) and not has_received(id, :stop) }
  claim before ProcessControl.signal_exact(pid, start_time, what) {
    what is :stop
      and (any team in teams { team.is_ready_for(pid, start_time, old self) })
      and is_announced(pid, start_time, old self)
  }

  claim if succeeds {
    every id: ProcessId {
      if @can_hold(id, teams) {
        has_obeyed(id, :stop) or (old self).is_still_paused(id, teams)
      }
    }
  }

  for at, team in teams {
    invariant @has_only_paused(old self) and @has_only_added_shells(old self)
    invariant every earlier in teams[..at] { @has_tried_shells_of(earlier) }
    invariant every id: ProcessId {
      if was_sent(id, :stop) {
        any each in teams { each.has(id) }
      }
    }

    @hold_shells(team)
  }

  @pause_each(@left_to_pause(teams))
}

// The processes of each job whose shells are held. One that's paused already is signaled again if
// something woke it before the look. If that was since, it may have been an `fg`.
fn Pauser.left_to_pause(self, teams: [Team]) -> List<ProcessId> {
  claim every id: ProcessId {
    result.has(id) == any team in teams {
      team.members.has(id)
        and not (@held.has(id) and team.stopped.has(id))
        and every shell in team.shells { @shells.has(shell.id) }
    }
  }

  teams
    .filter(team => team.shells.all(shell => @shells.has(shell.id)))
    .flat_map(team => team.members.filter(id => not (@held.has(id) and team.stopped.has(id))))
}

// A job that can't be paused whole isn't paused at all.
fn Pauser.whole_teams_among(self, teams: [Team]) -> Set<ProcessId> {
  claim every id: ProcessId { result.has(id) == @can_hold(id, teams) }

  var whole = Set<ProcessId>()
  for team in teams {
    if not team.processes().any(id => @is_let_off(id)) { whole.extend(team.processes()) }
  }

  whole
}

pub fn Pauser.is_let_off(self, id: ProcessId) -> Bool {
  claim result == (@refused.has(id) or @put_off.has(id))

  @refused.has(id) or @put_off.has(id)
}

// A shell that's still on its way to a stop would see its child stop, so each has to get there
// before anything below it is signaled.
fn Pauser.hold_shells(edit self, team: Team) {
  claim @has_only_paused(old self) and @has_only_added_shells(old self)
  claim if succeeds { @has_tried_shells_of(team) } else { has_lost_guardian() }
  claim every id: ProcessId {
    if was_sent(id, :stop) { team.has(id) }
  }

  claim before Guardian.forget(id) { not (old @held).has(id) and not has_received(id, :stop) }
  claim before ProcessControl.signal_exact(pid, start_time, what) {
    what is :stop
      and team.is_ready_for(pid, start_time, old self)
      and is_announced(pid, start_time, old self)
  }

  for at, shell in team.shells {
    invariant @has_only_paused(old self) and @has_only_added_shells(old self)
    invariant every above in team.shells[..at] { @shells.has(above.id) }

    if @shells.has(shell.id) { continue }
    if @is_let_off(shell.id) { return }
    if not @stop_shell(shell) {
      @put_off.add(shell.id)
      return
    }

    @shells[shell.id] = shell.wait
  }
}

// Returns whether it has stopped.
fn Pauser.stop_shell(edit self, shell: Shell) -> Bool {
  if not is_still_waiting(shell) { return false }
  @pause(shell.id, :shell)
  @held.has(shell.id) and not @refused.has(shell.id) and comes_to_a_stop(shell.id)
}

// Since the look, it may have gone back to its prompt, or been stopped by its owner.
fn is_still_waiting(shell: Shell) -> Bool {
  claim result
    == (last onlooker.glance_at(shell.id) returned some(seen)
      and seen.is_asleep
      and seen.wait == shell.wait)

  onlooker.glance_at(shell.id) is some(glance) and glance.is_asleep and glance.wait == shell.wait
}

// A shell only has to be scheduled. One that takes longer is let go, and tried at the next look.
const time_to_stop = 500ms

fn comes_to_a_stop(id: ProcessId) -> Bool {
  claim if result {
    last onlooker.glance_at(id) returned some(glance) and glance.is_stopped
  }

  deadline = Clock.monotonic() + time_to_stop
  while onlooker.glance_at(id) is some(glance) {
    if glance.is_stopped { return true }
    if Clock.monotonic() >= deadline or tasks.sleep(1ms) is not :woke { break }
  }

  false
}

fn Pauser.pause_each(edit self, processes: [ProcessId]) {
  claim @has_only_paused(old self) and identical(@shells, old @shells)
  claim before Guardian.forget(id) { not (old @held).has(id) and not has_received(id, :stop) }
  claim if succeeds {
    every id in processes { has_obeyed(id, :stop) or @is_let_off(id) }
  } else {
    has_lost_guardian()
  }

  claim every id: ProcessId {
    if was_sent(id, :stop) { processes.has(id) }
  }

  claim before ProcessControl.signal_exact(pid, start_time, what) {
    what is :stop
      and (any id in processes { id.pid == pid and id.start_time == start_time })
      and is_announced(pid, start_time, old self)
  }

  for at, id in processes {
    invariant @has_only_paused(old self)
    invariant every each in processes[..at] { has_obeyed(each, :stop) or @is_let_off(each) }

    // If its owner has stopped it since the look, the end of a pause would undo that.
    if not @held.has(id) and onlooker.glance_at(id)?.is_stopped == true {
      @put_off.add(id)
    } else {
      @pause(id, :member)
    }
  }
}

pub fn Pauser.resume_all(edit self) {
  claim every id in old @held {
    ProcessControl.signal_exact(id.pid, id.start_time, :cont) called
  }

  @resume(@held)
}

fn Pauser.pause(edit self, id: ProcessId, role: Role) {
  // The guardian has heard of a process before it's first stopped.
  claim before ProcessControl.signal_exact(pid, start_time, _) {
    pid == id.pid
      and start_time == id.start_time
      and ((old @held).has(id) or Guardian.watch(id, _) returned :noted)
  }

  is_new = not @held.has(id)
  if is_new and Guardian.watch(id, role) is not :noted { fail NoGuardian {} }
  match ProcessControl.signal_exact(id.pid, id.start_time, :stop) {
    :done => _ = @held.add(id)
    :failed(reason) => {
      if reason is not :missing { @refused.add(id) }
      if is_new { _ = Guardian.forget(id) }
    }
  }
}

// One that can't be resumed stays on the list, to be tried again. The guardian is told last, so
// that nothing waits for it.
fn Pauser.resume(edit self, processes: Set<ProcessId>) {
  claim before ProcessControl.signal_exact(pid, start_time, what) {
    passes_on_ctrl_z(pid, start_time, what)
      or (what is :cont
        and not ProcessControl.signal_exact(pid, start_time, :cont) called
        and any id in processes { id.pid == pid and id.start_time == start_time })
  }

  claim ProcessControl.signal_exact(_, _, :stop) never called
  claim every id: ProcessId { was_sent(id, :cont) == processes.has(id) }
  claim every id: ProcessId {
    @held.has(id) == ((old @held).has(id) and not has_obeyed(id, :cont))
  }

  claim identical(self, Pauser { ..old self, held: @held, shells: @shells })
  claim before Guardian.forget(id) {
    processes.has(id) and (has_obeyed(id, :cont) or not (old @held).has(id))
  }

  claim every id in processes { @held.has(id) or Guardian.forget(id) called }
  claim every id: ProcessId { not has_obeyed(id, :cont) or Guardian.forget(id) called }

  // A shell is only resumed after every copy, and every shell that was held later.
  claim before end_pause(id) {
    every other in processes {
      if is_resumed_first(other, id, (old @shells).keys()) { was_sent(other, :cont) }
    }
  }

  order = shells_last(processes, @shells.keys())
  for at, id in order {
    invariant every each: ProcessId { was_sent(each, :cont) == order[..at].has(each) }

    if end_pause(id) { @held.swap_remove(id) }
  }

  @shells.retain((id, _) => @held.has(id))
  for id in processes {
    if not @held.has(id) { _ = Guardian.forget(id) }
  }
}

// The order in which to resume these, so that no shell finds a child stopped. `held_shells` are in
// the order that they stopped.
pub fn shells_last(processes: Set<ProcessId>, held_shells: [ProcessId]) -> List<ProcessId> {
  claim every id: ProcessId { result.has(id) == processes.has(id) }
  claim every i, a in result {
    every j, b in result {
      (i == j or a != b) and (i < j or not is_resumed_first(a, b, held_shells))
    }
  }

  // Any that isn't a shell counts as coming after them all.
  processes.keys().sorted_by(id => held_shells.size - (held_shells.find(id) else held_shells.size))
}

// Returns false if the system wouldn't resume it. SIGCONT wipes out a Ctrl-Z that was typed during
// the pause, so that's sent again. Just leaving the process stopped wouldn't do, since it may catch
// the signal, and bash only breaks out of a loop for SIGTSTP.
pub fn end_pause(id: ProcessId) -> Bool {
  claim before ProcessControl.signal_exact(pid, start_time, what) {
    pid == id.pid
      and start_time == id.start_time
      and onlooker.glance_at(id) called
      and ((what is :cont and not was_sent(id, :cont)) or passes_on_ctrl_z(pid, start_time, what))
  }

  claim was_sent(id, :tstp) == (has_received(id, :cont) and has_shown_ctrl_z(id.pid, id.start_time))

  has_ctrl_z = onlooker.glance_at(id)?.has_ctrl_z else false
  answer = ProcessControl.signal_exact(id.pid, id.start_time, :cont)
  if answer is :done and has_ctrl_z {
    _ = ProcessControl.signal_exact(id.pid, id.start_time, :tstp)
  }

  answer is :done | :failed(:missing)
}
