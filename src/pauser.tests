import unix { FakeProcess, Process }
import ./household { Sights }
import ./onlooker { Glance, Onlooker }

shared type FakeGuardian { watched: Set<ProcessId> = Set() }

FakeGuardian is Guardian {
  fn watch(edit self, id: ProcessId, _role: Role) -> Guardian.watch {
    @watched.add(id)
    :noted
  }

  fn forget(edit self, id: ProcessId) -> Guardian.forget {
    @watched.swap_remove(id)
    :noted
  }
}

with Guardian = FakeGuardian {},
  Onlooker = Sights {},
  Process, ProcessControl = FakeProcess { live_pids: [5, 6, 10, 11, 20, 30] }

fn named(pids: [ids.Pid]) -> List<ProcessId> { pids.map(pid => ProcessId { pid, start_time: 7 }) }

fn team(pids: [ids.Pid], under: [ids.Pid] = []) -> Team {
  Team { members: named(pids), shells: named(under).map(id => Shell { id, wait: :for_child }) }
}

fn signals() -> Text {
  Process.sent_signals.map(sent => "{sent.what.name} {sent.pid}").join(", ")
}

test "the next job is paused before the last is resumed, and quitting resumes the rest" {
  var pauser = Pauser()
  pauser.hold([team([10, 11])])
  pauser.hold([team([20])])
  expect Guardian.watched == Set.of(named([20]))
  pauser.resume_all()
  expect signals() == "stop 10, stop 11, stop 20, cont 10, cont 11, cont 20"
  expect pauser.held.is_empty() and Guardian.watched.is_empty()
}

test "a job that can only be paused in part is resumed" {
  var pauser = Pauser()
  ProcessControl.signal_exact.answer_next(:failed(:denied))
  pauser.hold([team([10, 11]), team([20])])
  expect signals() == "stop 11, stop 20, cont 11"
  expect pauser.refused == Set.of(named([10])) and Guardian.watched == Set.of(named([20]))
}

test "a stranger that's given a paused job's pid gets no signal" {
  var pauser = Pauser()
  pauser.hold([team([10])])
  Process.start_times[10] = 8
  pauser.hold([team([10])])
  pauser.resume_all()
  expect signals() == "stop 10" and pauser.held.is_empty() and pauser.refused.is_empty()
}

test "a process that couldn't be resumed is tried again" {
  var pauser = Pauser()
  pauser.hold([team([10])])
  ProcessControl.signal_exact.answer_next(:failed(:other))
  pauser.hold([])
  expect Guardian.watched == Set.of(named([10]))
  pauser.hold([])
  expect signals() == "stop 10, cont 10"
}

test "nothing is paused that the guardian doesn't know of" {
  var pauser = Pauser()
  Guardian.watch.answer_next(each(:gone, :timed_out, :canceled))
  expect pauser.hold([team([10])]) fails NoGuardian {}
  expect signals() == ""
}

test "a Ctrl-Z that was typed during a pause is passed on, however the pause ends" {
  var pauser = Pauser()
  pauser.hold([team([10, 11])])
  Onlooker.by_pid[10] = Glance { has_ctrl_z: true }
  if each(true, false) { pauser.hold([]) } else { pauser.resume_all() }
  expect signals() == "stop 10, stop 11, cont 10, tstp 10, cont 11"
  expect pauser.held.is_empty() and Guardian.watched.is_empty()
}

test "a process that its owner has stopped since the look gets no signal, nor is its job paused" {
  var pauser = Pauser()
  Onlooker.by_pid[11] = Glance { is_stopped: true }
  pauser.hold([team([10, 11]), team([20])])
  expect signals() == "stop 10, stop 20, cont 10"
  Onlooker.by_pid.clear()
  pauser.hold([team([10, 11])])
  expect pauser.held == Set.of(named([10, 11]))
}

const in_wait = Glance { is_asleep: true, wait: :for_child }

// The next shell that's glanced at is waiting, and stops soon after it's signaled.
fn let_shell_stop() {
  for glance in [in_wait, in_wait, Glance {}, Glance { is_stopped: true }] {
    Onlooker.glance.answer_next(:seen(glance))
  }
}

test "shells are held from the outside in, stay so from one job to the next, and are resumed last" {
  var pauser = Pauser()
  for _ in 0..2 { let_shell_stop() }
  pauser.hold([team([10], under: [5, 6])])
  pauser.hold([team([20], under: [5, 6])])
  expect Guardian.watched == Set.of(named([5, 6, 20]))
  if each(true, false) { pauser.hold([]) } else { pauser.resume_all() }
  expect signals() == "stop 5, stop 6, stop 10, stop 20, cont 10, cont 20, cont 6, cont 5"
  expect pauser.held.is_empty() and pauser.shells.is_empty() and Guardian.watched.is_empty()
}

test "a job gets no signal if its shell has moved on, is refused or is slow to stop" {
  var pauser = Pauser()
  let_shell_stop()
  (glance, sent) = each(
    (Glance { is_asleep: true, wait: :polling }, ""),
    (Glance { is_stopped: true }, ""),
    (Glance { wait: :for_child }, ""),
    (in_wait, "stop 6, cont 6, "),
  )

  Onlooker.by_pid[6] = glance
  pauser.hold([team([10], under: [5, 6]), team([20], under: [5, 6])])
  expect signals() == "stop 5, {sent}cont 5" and pauser.refused.is_empty()

  Onlooker.by_pid[6] = in_wait
  ProcessControl.signal_exact.answer_next(:failed(:denied))
  pauser.hold([team([10], under: [6])])
  expect signals() == "stop 5, {sent}cont 5" and pauser.refused == Set.of(named([6]))
}

test "a paused process is only signaled again if the look found it running" {
  var pauser = Pauser()
  pauser.hold([team([10, 11])])
  pauser.hold([Team { ..team([10, 11]), stopped: named([10]) }])
  expect signals() == "stop 10, stop 11, stop 11" and pauser.held == Set.of(named([10, 11]))
}
