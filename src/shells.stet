// Works out what a shell, or any other parent of a copy, is waiting for. Linux only says that it's
// waiting for some child, so which one goes by how shells behave.
import graph
import ./ids { ProcessId }
import ./pipes
import ./procfs { Status, Wait, standard_input }

// These wait for their child, and if that stops they stop themselves, and stay stopped.
pub const wrappers: List<Text> = ["sudo", "su", "runuser", "script", "nsenter"]

// Names the process if it's one of those, or is tmux or screen, which wake a child that stops.
pub fn meddler_name(process: Status) -> Text? {
  (name, _) = process.name.lower_ascii().cut(':')  // as in "tmux: server"
  if wrappers.has(process.name) or name is "tmux" | "screen" { name } else { none }
}

// A shell that would notice a copy's pause, unless it's paused first.
pub data Shell {
  id: ProcessId,
  wait: Wait? = none,
  is_stopped: Bool = false,
  has_signal: Bool = false,
}

// A script with job control may ignore Ctrl-Z too, but not SIGTERM.
pub fn is_interactive(process: Status) -> Bool { process.ignores(:tstp) and process.ignores(:term) }

// A script's process is named after the script, so this goes by its command line. A login shell's
// begins with a dash.
fn program_of(process: Status) -> Text {
  some([path, ..]) = procfs.command_of(process.pid) else return ""
  (name, after_slash) = path.cut_last('/')
  after_slash else name.trim_prefix("-")
}

pub fn is_shell(process: Status) -> Bool {
  program_of(process) is "sh" | "dash" | "ash" | "bash" | "ksh" | "zsh"
}

// Whether the parent is a shell with job control, and the child is one of its jobs.
pub fn has_job(parent: Status, child: Status) -> Bool {
  parent.controls(child) and (is_interactive(parent) or is_shell(parent))
}

// `read` waits for the terminal too, but not in quite the same way. dash's asks for one byte of its
// standard input, and bash's for one or for 4096, or else polls with SIGCHLD blocked.
pub fn is_at_prompt(shell: Status) -> Bool {
  if not is_interactive(shell) or shell.group != shell.foreground_group { return false }
  match procfs.wait_of(shell.pid) {
    some(:polling) => not shell.blocks(:chld)
    some(:on_terminal) => {
      (descriptor, size) = procfs.pending_read_of(shell.pid) else return false
      not (descriptor == standard_input and size == 1) and size != 4096
    }
    else => false
  }
}

pub data Tree {
  processes: Map<Int, Status>,  // by pid
  copies: Set<Int>,             // the pids of those that run a copying program
  held_shells: Map<ProcessId, Wait?>,
}

pub fn Tree.wait_of(self, pid: Int) -> Wait? { @wait_when_held(pid) else procfs.wait_of(pid) }

// /proc doesn't show the wait that a stopped process will go back to.
fn Tree.wait_when_held(self, pid: Int) -> Wait? {
  process = try @processes.get(pid)
  if process.is_stopped { try @held_shells.get(try process.id()) } else { none }
}

pub fn Tree.parent_of(self, process: Status) -> read Status? { @processes.get(process.parent) }

// The pids of these processes, and of those that are waiting for them, however indirectly.
pub fn Tree.waiting_for(self, awaited: [Status]) -> Set<Int> {
  graph.reachable(awaited.map(process => process.pid), pid => {
    child = @processes[pid]
    parent = @parent_of(child) else return []
    if @is_waiting_for(parent, child) { [parent.pid] } else { [] }
  })
}

// Whether the parent stays where it is for as long as this child is paused.
pub fn Tree.is_waiting_for(self, parent: Status, child: Status) -> Bool {
  // These wait for what they start, but not for what a shell left to them by exec, which is older.
  if wrappers.has(parent.name) {
    return not @children_of(parent).any(other => other.is_newer(child))
  }

  if parent.name == "xargs" and @is_started_by(parent, child) { return true }
  (wait, children) =
    procfs.wait_and_children_of(parent.pid, @wait_when_held(parent.pid)) else return false
  at = children.find(child.pid) else return false
  newest = children[children.size - 1]

  // dash's `wait` is its only use of sigsuspend. bash's looks like any other command, but if a
  // shell has one in the foreground, that's its newest child.
  match wait {
    :for_signal if program_of(parent) is "sh" | "dash" => true
    :for_child | :for_signal => @is_bash_job(newest, parent) or is_one_pipeline(children[at..])
    :on_pipe => is_one_pipeline(children[at..]) and pipes.feeds(newest, parent.pid)
    :on_terminal | :polling => false
  }
}

fn Tree.children_of(self, parent: Status) -> List<Status> {
  @processes.filter((_, each) => each.parent == parent.pid).values()
}

// A shell has a background job ignore SIGQUIT, or gives it a group of its own. xargs does neither,
// but it may be in the background itself, and a program such as timeout makes its own group.
fn Tree.is_started_by(self, xargs: Status, child: Status) -> Bool {
  was_told_to_ignore = child.ignores(:quit) and @children_of(child).all(each => each.ignores(:quit))
  if child.is_fork or (was_told_to_ignore and not xargs.ignores(:quit)) { return false }
  (not was_told_to_ignore and not xargs.controls(child)) or mentions(xargs, child)
}

// Whether its command line has the name of the other's program, as `xargs sh -c 'cp …'` has cp.
fn mentions(process: Status, other: Status) -> Bool {
  command = procfs.command_of(process.pid) else return false
  command.join(" ").words().any(word => {
    (whole, after_slash) = word.cut_last('/')
    other.is_named(after_slash else whole)
  })
}

fn is_one_pipeline(pids: [Int]) -> Bool {
  for at in 1..pids.size {
    if not pipes.feeds_input_of(pids[at - 1], pids[at]) { return false }
  }

  true
}

// Whether it's clear that a bash script started the process with `&`, and so had it ignore SIGINT
// and SIGQUIT. A script that ignores SIGINT itself passes both on to every command.
fn Tree.is_bash_job(self, pid: Int, script: Status) -> Bool {
  process = @processes.get(pid) else return false
  is_bash = script.name == "bash" or script.ignores(:quit)  // as bash does under any name
  if not is_bash or script.ignores(:int) or not process.ignores(:quit) { return false }

  // A background subshell doesn't pass them on. Nor does a foreground program such as time, which
  // ignores them itself.
  if @processes.any((_, other) => other.parent == pid and not other.ignores(:quit)) {
    return process.is_fork and process.ignores(:int)
  }

  // No copying program does that, though some catch SIGINT even when they're told to ignore it. Any
  // other program has to have lost the terminal too.
  if @copies.has(pid) {
    return process.ignores(:int) or process.name is "rsync" | "ddrescue" | "pv"
  }

  process.ignores(:int)
    and not (procfs.descriptor_of(pid, standard_input) is some(input)
      and input.reads
      and input.writes)
}

// This process, and each above it that's running it, however indirectly. One that has left it in
// the background isn't running it, and nor are any above that.
pub fn Tree.running_turns(self) -> List<Status> {
  var line = List<Status>()
  var next = @processes.get(procfs.own_pid() else return [])
  while next is some(process) and not line.has(process) {
    if line.last() is some(child) and not @is_running(process, child, line) { break }
    line.push(process)
    next = @parent_of(process)
  }

  line
}

fn Tree.is_running(self, parent: Status, child: Status, line: [Status]) -> Bool {
  has_terminal = line.any(process => process.group == parent.foreground_group)
  if is_interactive(parent) { return has_terminal }
  if @is_waiting_for(parent, child) { return true }

  // Other programs have ways to wait that can't be seen. But one may be a script's last command,
  // which has taken over what the script left in the background.
  is_in_background = (child.ignores(:int) and child.ignores(:quit) and not parent.ignores(:int))
    or (parent.controls(child) and parent.foreground_group > 0 and not has_terminal)
  not is_shell(parent) and not is_in_background
}
