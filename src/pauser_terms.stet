// The terms that the pauser's claims use. Each is about the signals that one call has sent so far.
part of pauser

// Each process that was stopped is on the list, or has since been sent SIGCONT.
pub spec fn Pauser.accounts_for_every_stop(self) -> Bool {
  after ProcessControl.signal_exact(pid, start_time, what) returned :done {
    if what is :stop {
      (any id in @held { id.pid == pid and id.start_time == start_time })
        or ProcessControl.signal_exact(pid, start_time, :cont) called
    }
  }
}

// A process only gets on the list by being stopped, and is taken off when it's resumed.
pub spec fn Pauser.is_up_to_date(self, earlier: Pauser) -> Bool {
  (every id in earlier.held { @held.has(id) or was_sent(id, :cont) }) and every id in @held {
    (earlier.held.has(id) or has_received(id, :stop)) and not has_received(id, :cont)
  }
}

pub spec fn was_sent(id: ProcessId, what: SignalKind) -> Bool {
  ProcessControl.signal_exact(id.pid, id.start_time, what) called
}

pub spec fn has_received(id: ProcessId, what: SignalKind) -> Bool {
  ProcessControl.signal_exact(id.pid, id.start_time, what) returned :done
}

// It has received the signal, or else it has ended.
pub spec fn has_obeyed(id: ProcessId, what: SignalKind) -> Bool {
  ProcessControl.signal_exact(id.pid, id.start_time, what) returned :done | :failed(:missing)
}

pub spec fn was_refused(id: ProcessId) -> Bool {
  any ProcessControl.signal_exact(pid, start_time, what) returned :failed(reason) {
    pid == id.pid and start_time == id.start_time and what is :stop and reason is not :missing
  }
}

// This program stopped it, and hasn't resumed it since.
pub spec fn is_paused_by_us(pid: Int, start_time: Int) -> Bool {
  ProcessControl.signal_exact(pid, start_time, :stop) returned :done
    and after ProcessControl.signal_exact(other_pid, other_start_time, what) returned :done {
      if what is :cont and other_pid == pid and other_start_time == start_time {
        ProcessControl.signal_exact(pid, start_time, :stop) returned :done
      }
    }
}

// Whether it's part of one of these jobs, all of whose processes the system lets us pause.
pub spec fn Pauser.can_hold(self, id: ProcessId, jobs: [Team]) -> Bool {
  any job in jobs {
    job.processes().has(id) and every each in job.processes() { not @is_let_off(each) }
  }
}
