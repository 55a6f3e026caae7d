import unix { FakeProcess, Process }
import ./fake_proc {
  disk_with_mounts, ignored_by_interactive_bash, inode_of, just_sigquit, plain_status, set_status,
  start, status,
}
import ./survey { Scope, jobs }

with Fs, Disk, FileInfo, FileControl = disk_with_mounts(), Process = FakeProcess.new()

test "only a command that a shell is waiting for, or one under sudo, sets off its parent" {
  shell = Status {
    ..plain_status(10, "bash"),
    group: 10,
    session: 10,
    foreground_group: 20,
    ignored_signals: ignored_by_interactive_bash,
  }

  command = Status { ..shell, name: "cp", parent: 10, group: 20, ignored_signals: 0 }
  script = Status { ..shell, group: 20, ignored_signals: 0 }
  expect reacts_to_pause(shell, :for_child, [command])
  expect not reacts_to_pause(script, :for_child, [command])
  expect reacts_to_pause(Status { ..script, name: "sudo" }, none, [command])

  at_prompt = Status { ..command, foreground_group: 10 }
  expect not reacts_to_pause(shell, none, [at_prompt])
  expect reacts_to_pause(shell, :for_child, [at_prompt])
  expect not reacts_to_pause(shell, :for_child, [Status { ..command, foreground_group: 30 }])
}

// Has the process lead a group of its own on a terminal, and be interactive if it's bash.
fn put_on_terminal(pid: Int, name: Str, parent: Int, foreground_group: Int) {
  set_status(Status {
    ..plain_status(pid, name),
    parent,
    group: pid,
    session: 1,
    foreground_group,
    ignored_signals: if name == "bash" { ignored_by_interactive_bash } else { 0 },
  })
}

test "a foreground copy is known as one if its shell is process 1 or can't be read" {
  shell = each(1, 9)
  start(10, "cp", "3<b1 4>c1")
  put_on_terminal(10, "cp", shell, foreground_group: 10)
  put_on_terminal(shell, "bash", 0, foreground_group: 10)
  is_hidden = each(false, true)
  if is_hidden { Fs.denied = ["/proc/{shell}/stat"] }

  // The shell 9 has a parent that can't be seen.
  obstacle: Obstacle = if is_hidden or shell == 9 { :hidden_parent } else { :protected_shell }
  expect jobs(Scope { programs: ["cp"] }).map(job => job.hazard) == [:cannot_hold(obstacle)]
}

// Starts the copy 20 under these, of which the first is the parent of a terminal's session. Each
// has a group of its own, and each bash is waiting.
fn start_under(names: [Text], foreground_group: Int = 20) {
  start(10, names[0], "", parent: 0)
  for at in 1..names.size {
    start(10 + at, names[at], "")
    put_on_terminal(10 + at, names[at], 9 + at, foreground_group)
    Fs.files["/proc/{10 + at}/wchan"] = "do_wait".bytes
  }

  start(20, "cp", "3<b1 4>c1")
  put_on_terminal(20, "cp", 9 + names.size, foreground_group)
}

fn hazard_and_shells() -> (Hazard?, List<Int>) {
  [job] = jobs(Scope { programs: ["cp"] }) else panic("there's one job")
  (job.hazard, job.shells.map(shell => Int(shell.id.pid)))
}

test "a foreground copy comes with each shell that's waiting, from the outside in" {
  start_under(["xterm", "bash", "bash", "bash"], foreground_group: each(20, 13))
  expect hazard_and_shells() == (:in_foreground, [11, 12, 13])
}

test "a held shell is still in the wait that it was held in" {
  start_under(["xterm", "bash"], foreground_group: 11)
  set_status(Status { ..status(11), is_stopped: true, is_asleep: false })
  Fs.files["/proc/11/wchan"] = "do_signal_stop".bytes
  (wait, hazard) = each<(Wait, Hazard)>((:for_child, :in_foreground), (:on_pipe, :busy_shell))
  var held_shells = Map<ProcessId, Wait?>()
  held_shells[ProcessId { pid: 11, start_time: 11 }] = wait
  expect jobs(Scope { programs: ["cp"] }, held_shells).map(job => job.hazard) == [hazard]
}

test "no shell is held if it or the copy is directly under a program that would meddle" {
  name = each("tmux", "screen", "sudo", "su", "runuser", "script", "nsenter")
  start_under(
    each<List<Text>>(
      [name],
      [name, "bash"],
      [name, "bash", "bash"],
      ["xterm", "bash", name, "bash"],
    )
  )
  expect hazard_and_shells() == (:cannot_hold(:under(name)), [])
}

test "tmux and screen are known by the names of their servers" {
  (server, name) = each(("tmux: server", "tmux"), ("SCREEN", "screen"))
  start_under(["xterm", "bash"])
  set_status(Status { ..status(10), name: server })
  expect hazard_and_shells() == (:cannot_hold(:under(name)), [])
}

test "a shell isn't held if that would be unsafe, or if it's waiting for something else" {
  // The script 12 has job control, and is in the background unless it has a command of its own.
  start_under(["xterm", "bash", "sh"], foreground_group: 30)
  Fs.files["/proc/12/task/12/children"] = each("20 ", "20 30 ").bytes
  expect hazard_and_shells() == (:cannot_hold(:distracted_shell), [])
}

test "a shell that has become this program isn't held" {
  start_under(["xterm", "bash"])
  Fs.files["/proc/self/stat"] = Fs.files["/proc/11/stat"]
  expect hazard_and_shells() == (:cannot_hold(:distracted_shell), [])
}

test "a recording in the foreground has no shells to hold" {
  start_under(["xterm", "bash"])
  Fs.files["/proc/20/fdinfo/3"] = "flags: 0\nmnt_id: 35\nino: {inode_of("video0")}\n".bytes
  expect hazard_and_shells() == (:live_source, [])
}

// Puts the process in the group of the script 9, which the shell 8 started.
fn start_in_script(pid: Int, name: Str, parent: Int, ignored: Int) {
  start(pid, name, "0<v1 3<b{pid}", parent)
  set_status(Status {
    ..status(pid),
    group: min(pid, 9),
    session: 8,
    foreground_group: 9,
    ignored_signals: ignored,
  })
}

test "bash is known to be in `wait` though its last rsync catches SIGINT, if the kernel says enough" {
  start_in_script(8, "bash", parent: 1, ignored: ignored_by_interactive_bash)
  start_in_script(9, "backup.sh", parent: 8, ignored: just_sigquit)
  for pid in [10, 11] {
    start_in_script(pid, "rsync", parent: 9, ignored: just_sigquit)
  }

  Fs.files["/proc/9/wchan"] = "do_wait".bytes
  Fs.files["/proc/9/task/9/children"] = "10 11 ".bytes
  scope = Scope { programs: ["rsync"] }
  expect jobs(scope).map(job => job.hazard) == [none, none]

  Fs.denied = [each("/proc/9/wchan", "/proc/9/task/9/children", "/proc/8/stat")]
  expect jobs(scope).map(job => job.hazard) == [:hang_up, :hang_up]
}
