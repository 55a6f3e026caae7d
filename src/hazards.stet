// Tells whether pausing a copy could do it harm, from the processes around it.
import ./ids { ProcessId }
import ./pipes
import ./process_tree { Tree }
import ./procfs { Status, Wait }
import ./shells { Shell }
import ./waiting

// The reasons that a pause could lose work.
pub type Hazard =
  | in_foreground          // Its shell would go on to the next command, unless that's held.
  | cannot_hold(Obstacle)  // It's in the foreground, and there's no help for that.
  | busy_shell             // Its shell might come to a `wait`, which wouldn't wait for it.
  | hang_up                // The system would kill it if its script ended.
  | live_source            // What it reads may not wait for it.

// The reasons that a foreground copy's shells can't be held.
pub type Obstacle =
  | under(Text)  // This program would stop too, or would undo the pause.
  | hidden_parent
  | distracted_shell  // It, or something above it, is busy with another command.
  | stopped_shell
  | protected_shell
  | woken_shell

// What one look found out about the processes that aren't copies.
pub type Surroundings {
  tree: Tree,
  running_turns: Set<Int>,
  fragile_groups: Set<Int>,  // the process groups in which a hang-up would lose work
}

pub fn Surroundings.new(
  everyone: [Status],
  copies: [Status],
  held_shells: Map<ProcessId, Wait?>,
) -> Surroundings {
  tree = Tree {
    processes: Map.of(everyone, process => (process.pid, process)),
    copies: Set.of(copies.map(process => process.pid)),
    held_shells,
  }

  Surroundings {
    running_turns: Set.of(waiting.running_turns(tree).map(process => process.pid)),
    fragile_groups: Set.of(copies.map(process => process.group)).filter(group => {
      members = everyone.filter(process => process.group == group)
      is_fragile(members, tree.copies) or has_mortal_subshell(members, tree)
    }),
    tree,
  }
}

// A hang-up goes to the whole group. So nohup is only enough if it covers each copy there, and what
// they're piped to.
fn is_fragile(group: [Status], copies: Set<Int>) -> Bool {
  mortal = group.filter(process => not process.ignores(:hup))
  mortal.any(process => copies.has(process.pid))
    or pipes.are_joined(mortal, group.filter(process => process.ignores(:hup)))
}

// Nor is it enough while a subshell waits for a copy, since the commands after that would be lost.
// The group of an interactive shell's job isn't hung up before that job's own process has ended.
fn has_mortal_subshell(group: [Status], tree: Tree) -> Bool {
  kept_alive = waiting.kept_alive_by(tree, group.filter(process => tree.copies.has(process.pid)))
  group.any(process => {
    kept_alive.has(process.pid)
      and not process.ignores(:hup)
      and shells.is_shell(process)
      and not (tree.parent_of(process) is some(parent)
        and parent.controls(process)
        and shells.is_interactive(parent))
  })
}

// `members` is the processes of one copy. One that's in the foreground comes with the shells that
// would have to be held, each after any that's waiting for it.
pub fn Surroundings.hazard_of(
  self,
  members: [Status],
  has_live_source: Bool,
) -> (Hazard?, List<Shell>) {
  // This comes first, since nothing that's done about its shell would make it safe.
  if has_live_source { return (:live_source, []) }

  has_waiting_shell =
    members.any(process => @sets_off_parent([process], @tree.wait_of(process.parent)))
  if not has_waiting_shell { return (@hazard_beyond(members, []), []) }

  var to_hold = List<Shell>()
  for process in members {
    above = @shells_above(process, members) catch obstacle { return (:cannot_hold(obstacle), []) }
    to_hold.append(above.filter(shell => not to_hold.any(each => each.id == shell.id)))
  }

  if @hazard_beyond(members, to_hold.map(shell => @tree.processes[shell.id.pid])) is not none {
    return (:cannot_hold(:distracted_shell), [])
  }

  (:in_foreground, to_hold)
}

// The harm that could still come of pausing all of these, none of which has a shell waiting for it
// that isn't `held`.
fn Surroundings.hazard_beyond(self, members: [Status], held: [Status]) -> Hazard? {
  paused = members + held
  outermost = paused.filter(process => not held.any(shell => shell.pid == process.parent))
  if outermost.any(process => @has_busy_shell(process)) { return :busy_shell }

  fragile = members.filter(process => @fragile_groups.has(process.group)) + held
  if fragile.any(process => @may_be_hung_up(process.group, paused)) { return :hang_up }
  none
}

// The shell that's waiting for this process, any that's waiting for that one, and so on. The
// outermost is first.
fn Surroundings.shells_above(self, process: Status, members: [Status]) -> List<Shell> {
  var line: List<Status> = [process], found = List<Shell>()
  loop {
    child = copy line[line.size - 1]
    wait = @tree.wait_of(child.parent)
    if not @sets_off_parent(line, wait) { return found }
    parent = @tree.parent_of(child) else fail Obstacle.hidden_parent
    if shells.meddler_name(parent) is some(name) { fail Obstacle.under(name) }
    if members.has(parent) and not parent.controls(child) { return found }
    if line.has(parent) or not @may_be_held_for(parent, line) { fail Obstacle.distracted_shell }

    id = parent.id() else fail Obstacle.protected_shell
    found.insert(0, Shell {
      id,
      wait,
      is_stopped: parent.is_stopped,
      has_signal: procfs.has_signal_waiting(parent),
    })

    line.push(parent)
  }
}

// `line` is a process of a copy, and then the shells that are waiting for it, from the inside out.
// This is whether a pause of the last of them would set off its parent, which may be hidden.
fn Surroundings.sets_off_parent(self, line: [Status], parent_wait: Wait?) -> Bool {
  parent = @tree.parent_of(line[line.size - 1])
    else return line.size > 1 or line.any(process => process.has_terminal())
  reacts_to_pause(parent, parent_wait, line)
}

// A shell with job control takes a pause for Ctrl-Z, and goes on to its next command, both after a
// foreground command and after `wait`. The parent's child is the last of the line.
fn reacts_to_pause(parent: Status, parent_wait: Wait?, line: [Status]) -> Bool {
  if shells.meddler_name(parent) is not none { return true }

  // Such a shell gives a command a group of its own, except in $(...), where Ctrl-Z is ignored.
  child = line[line.size - 1]
  is_shell_job = parent.session == child.session
    and (parent.group != child.group or parent.ignores(:tstp) or child.ignores(:tstp))
  if not is_shell_job { return false }
  if line.any(process => process.has_terminal()) { return true }

  // Once an interactive shell, which ignores Ctrl-Z, has handed over its terminal, it's waiting for
  // that other command, which may well be this program. A script needn't have a terminal at all.
  is_busy_elsewhere = parent.ignores(:tstp) and parent.group != child.foreground_group
  parent_wait is some(:for_child | :for_signal) and not is_busy_elsewhere
}

// A shell is only held if it's this line that it's waiting for. It mustn't have become another
// copy, or this program, by exec.
fn Surroundings.may_be_held_for(self, shell: Status, line: [Status]) -> Bool {
  if @tree.copies.has(shell.pid) or procfs.own_pid() == shell.pid { return false }
  shell.has_terminal()
    or line.any(process => process.has_terminal())
    or waiting.waits_for(@tree, shell, line[line.size - 1])
}

fn Surroundings.has_busy_shell(self, process: Status) -> Bool {
  shell = @tree.parent_of(process) else return false
  shells.has_job(shell, process)
    and not @running_turns.has(shell.pid)
    and not shells.is_at_prompt(shell)
}

// Linux hangs up a group that has a stopped process once it has lost its last tie, which is a
// member whose parent is elsewhere in the session. A group that has no tie can't lose one.
fn Surroundings.may_be_hung_up(self, group: Int, paused: [Status]) -> Bool {
  ties = @tree.processes.filter((_, each) => each.group == group and @is_tie(each)).values()
  if ties.is_empty() { return false }

  // This is the usual case of a held shell's job, and needs nothing more from /proc.
  pids = paused.map(process => process.pid)
  if ties.any(tie => pids.has(tie.pid) and pids.has(tie.parent)) { return false }

  // An interactive shell only ends when its owner leaves it.
  lasting = @outlasting_pause_of(paused)
  not ties.any(tie => {
    lasting.has(tie.pid)
      and (lasting.has(tie.parent)
        or (@tree.parent_of(tie) is some(parent) and shells.is_interactive(parent)))
  })
}

// Process 1 doesn't count. A parent that's hidden from us might, unless this leads the session.
fn Surroundings.is_tie(self, process: Status) -> Bool {
  if process.parent <= 1 { return false }
  parent = @tree.parent_of(process) else return process.pid != process.session
  parent.controls(process)
}

// The processes that won't end while the copy is paused: its own and its held shells, those that
// are waiting for them, and those that are running this program, which resumes it before it ends.
fn Surroundings.outlasting_pause_of(self, paused: [Status]) -> Set<Int> {
  waiting.kept_alive_by(@tree, paused).union(@running_turns)
}
