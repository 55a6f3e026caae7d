// Pauses and resumes processes, and keeps the list of those that have to be resumed.
import unix { ProcessControl }
import ./ids { ProcessId }

// Something that outlives this program, and then resumes each process that it's watching.
pub port Guardian {
  watch(id: ProcessId) within 5s -> noted | gone
  forget(id: ProcessId) within 5s -> noted | gone
}

pub data NoGuardian {}

NoGuardian is Shown {
  fn text(self) -> LogLine { "the guardian process isn't running" }
}

pub type Pauser {
  pub readonly held: Set<ProcessId> = Set(),
  pub readonly refused: Set<ProcessId> = Set(),  // The system won't let these be paused.
}

pub fn Pauser.new() -> Pauser { Pauser {} }

// Each process that was stopped is on the list, or has since been sent SIGCONT.
pub spec fn Pauser.accounts_for_every_stop(self) -> Bool {
  after ProcessControl.signal_exact(pid, start_time, what) returned :done {
    if what is :stop {
      (any id in @held { id.pid == pid and id.start_time == start_time })
        or ProcessControl.signal_exact(pid, start_time, :cont) called
    }
  }
}

// Pauses each of these jobs, and then resumes every other process that it had paused.
pub fn Pauser.hold(edit self, jobs: [List<ProcessId>]) {
  claim @accounts_for_every_stop()
  claim every id in old @held {
    @held.has(id) or ProcessControl.signal_exact(id.pid, id.start_time, :cont) called
  }

  var paused = Set<ProcessId>()
  for members in jobs {
    for id in members { @pause(id) }

    // A job that can't be paused whole isn't paused at all.
    if not members.any(id => @refused.has(id)) { paused.extend(members) }
  }

  @resume(@held.difference(paused).keys())
}

pub fn Pauser.resume_all(edit self) {
  claim every id in old @held {
    ProcessControl.signal_exact(id.pid, id.start_time, :cont) called
  }

  @resume(@held.keys())
}

// One that's already held is signaled again, in case something else has woken it.
fn Pauser.pause(edit self, id: ProcessId) {
  // The guardian has heard of a process before it's first stopped.
  claim before ProcessControl.signal_exact(pid, start_time, _) {
    pid == id.pid
      and start_time == id.start_time
      and ((old @held).has(id) or Guardian.watch(id) returned :noted)
  }

  is_new = not @held.has(id)
  if is_new and Guardian.watch(id) is not :noted { fail NoGuardian {} }
  match ProcessControl.signal_exact(id.pid, id.start_time, :stop) {
    :done => _ = @held.add(id)
    :failed(reason) => {
      if reason is not :missing { @refused.add(id) }
      if is_new { _ = Guardian.forget(id) }
    }
  }
}

// One that can't be resumed stays on the list, to be tried again. The guardian is told last, so
// that nothing waits for it.
fn Pauser.resume(edit self, processes: [ProcessId]) {
  for id in processes {
    if ProcessControl.signal_exact(id.pid, id.start_time, :cont) is :done | :failed(:missing) {
      @held.swap_remove(id)
    }
  }

  for id in processes {
    if not @held.has(id) { _ = Guardian.forget(id) }
  }
}
