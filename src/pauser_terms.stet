// The terms that the pauser's claims use. Each is about the signals that one call has sent so far.
part of pauser

// Each process that was stopped is on the list, or has since been sent SIGCONT.
pub spec fn Pauser.accounts_for_every_stop(self) -> Bool {
  after ProcessControl.signal_exact(pid, start_time, what) returned :done {
    if what is :stop {
      (any id in @held { id.pid == pid and id.start_time == start_time })
        or ProcessControl.signal_exact(pid, start_time, :cont) called
    }
  }
}

// A process only gets on the list by being stopped, and is taken off when it's resumed.
pub spec fn Pauser.is_up_to_date(self, earlier: Pauser) -> Bool {
  (every id in earlier.held { @held.has(id) or was_sent(id, :cont) }) and every id in @held {
    (earlier.held.has(id) or has_received(id, :stop)) and not has_received(id, :cont)
  }
}

pub spec fn was_sent(id: ProcessId, what: SignalKind) -> Bool {
  ProcessControl.signal_exact(id.pid, id.start_time, what) called
}

pub spec fn has_received(id: ProcessId, what: SignalKind) -> Bool {
  ProcessControl.signal_exact(id.pid, id.start_time, what) returned :done
}

// It has received the signal, or else it has ended.
pub spec fn has_obeyed(id: ProcessId, what: SignalKind) -> Bool {
  ProcessControl.signal_exact(id.pid, id.start_time, what) returned :done | :failed(:missing)
}

pub spec fn was_refused(id: ProcessId) -> Bool {
  any ProcessControl.signal_exact(pid, start_time, what) returned :failed(reason) {
    pid == id.pid and start_time == id.start_time and what is :stop and reason is not :missing
  }
}

// This program stopped it, and hasn't resumed it since.
pub spec fn is_paused_by_us(pid: Int, start_time: Int) -> Bool {
  ProcessControl.signal_exact(pid, start_time, :stop) returned :done
    and after ProcessControl.signal_exact(other_pid, other_start_time, what) returned :done {
      if what is :cont and other_pid == pid and other_start_time == start_time {
        ProcessControl.signal_exact(pid, start_time, :stop) returned :done
      }
    }
}

pub spec fn Team.has(self, id: ProcessId) -> Bool {
  @members.has(id) or any shell in @shells { shell.id == id }
}

// Whether it's part of one of these teams, none of whose processes or shells is let off.
pub spec fn Pauser.can_hold(self, id: ProcessId, teams: [Team]) -> Bool {
  any team in teams {
    team.has(id) and every each: ProcessId {
      if team.has(each) { not @is_let_off(each) }
    }
  }
}

// The look found it stopped, or it's a shell that's held.
pub spec fn Pauser.is_still_paused(self, id: ProcessId, teams: [Team]) -> Bool {
  @shells.has(id) or (@held.has(id) and any team in teams { team.stopped.has(id) })
}

// It's one of the team's processes, and each shell above it has been seen to stop.
pub spec fn Team.is_ready_for(self, pid: Int, start_time: Int, earlier: Pauser) -> Bool {
  ((any id in @members { id.pid == pid and id.start_time == start_time })
      and have_stopped(@shells, earlier))
    or any at, shell in @shells {
      shell.id.pid == pid
        and shell.id.start_time == start_time
        and have_stopped(@shells[..at], earlier)
    }
}

pub spec fn have_stopped(line: [Shell], earlier: Pauser) -> Bool {
  every shell in line {
    earlier.shells.has(shell.id) or comes_to_a_stop(shell.id) returned true
  }
}

// It's a shell that had moved on or was slow to stop, or else someone had just stopped it.
pub spec fn has_surprised(id: ProcessId) -> Bool {
  (any is_still_waiting(shell) returned false { shell.id == id })
    or comes_to_a_stop(id) returned false
    or ProcessControl.signal_exact(id.pid, id.start_time, :stop) returned :failed(:missing)
    or any onlooker.glance_at(seen) returned some(glance) { seen == id and glance.is_stopped }
}

pub spec fn has_shown_ctrl_z(pid: Int, start_time: Int) -> Bool {
  any onlooker.glance_at(id) returned some(glance) {
    id.pid == pid and id.start_time == start_time and glance.has_ctrl_z
  }
}

// The signal is a Ctrl-Z that the process had been sent, and that resuming it has wiped out.
pub spec fn passes_on_ctrl_z(pid: Int, start_time: Int, what: SignalKind) -> Bool {
  what is :tstp
    and has_shown_ctrl_z(pid, start_time)
    and ProcessControl.signal_exact(pid, start_time, :cont) returned :done
}

// The guardian has heard of it.
spec fn is_announced(pid: Int, start_time: Int, earlier: Pauser) -> Bool {
  (any id in earlier.held { id.pid == pid and id.start_time == start_time })
    or any Guardian.watch(id, _) returned :noted { id.pid == pid and id.start_time == start_time }
}

// It has resumed nothing, and has noted what came of each stop.
spec fn Pauser.has_only_paused(self, earlier: Pauser) -> Bool {
  ProcessControl.signal_exact(_, _, :cont) never called
    and @accounts_for_every_stop()
    and identical(@woken, earlier.woken)
    and (every id: ProcessId {
      @held.has(id) == (earlier.held.has(id) or has_received(id, :stop))
    })
    and (every id: ProcessId {
      @refused.has(id) == (earlier.refused.has(id) or was_refused(id))
    })
    and (every id in @held {
      earlier.held.has(id) or Guardian.watch(id, _) returned :noted
    })
    and (every id in earlier.put_off { @put_off.has(id) })
    and every id in @put_off {
      earlier.put_off.has(id) or @refused.has(id) or has_surprised(id)
    }
}

// Each new shell has been signaled, and seen to stop.
spec fn Pauser.has_only_added_shells(self, earlier: Pauser) -> Bool {
  (every id, _ in earlier.shells { @shells.has(id) }) and every id, _ in @shells {
    earlier.shells.has(id) or (has_obeyed(id, :stop) and comes_to_a_stop(id) returned true)
  }
}

spec fn Pauser.has_tried_shells_of(self, team: Team) -> Bool {
  (every shell in team.shells { @shells.has(shell.id) })
    or any shell in team.shells { @is_let_off(shell.id) }
}

spec fn has_lost_guardian() -> Bool {
  any Guardian.watch(_, _) returned answer { answer is not :noted }
}

// `shell` is one of the held shells, and the other is a later one, or isn't one at all.
spec fn is_resumed_first(other: ProcessId, shell: ProcessId, held_shells: [ProcessId]) -> Bool {
  held_shells.find(shell) is some(at) and (held_shells.find(other) else held_shells.size) > at
}
