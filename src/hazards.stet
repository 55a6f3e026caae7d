// Tells whether pausing a copy could do it harm, from the processes around it.
import ./ids { ProcessId }
import ./pipes
import ./process_tree { Tree }
import ./procfs { Status, Wait }
import ./shells { Shell }
import ./waiting

// The reasons that a pause could lose work.
pub type Hazard =
  | in_foreground          // Its shell would go on to the next command, unless that's held.
  | cannot_hold(Obstacle)  // It's in the foreground, and there's no help for that.
  | busy_shell             // Its shell might come to a `wait`, which wouldn't wait for it.
  | hang_up                // The system would kill it if its script ended.
  | live_source            // What it reads may not wait for it.

// The reasons that a foreground copy's shells can't be held.
pub type Obstacle =
  | under(Text)  // This program would stop too, or would undo the pause.
  | hidden_parent
  | distracted_shell  // It, or something above it, is busy with another command.
  | stopped_shell
  | protected_shell
  | woken_shell

// What one look found out about the processes that aren't copies.
pub type Surroundings {
  tree: Tree,
  running_turns: Set<Int>,
  fragile_groups: Set<Int>,  // the process groups in which a hang-up would lose work
}

pub fn Surroundings.new(
  everyone: [Status],
  copies: [Status],
  held_shells: Map<ProcessId, Wait?>,
) -> Surroundings {
  tree = Tree {
    processes: Map.of(everyone, process => (process.pid, process)),
    copies: Set.of(copies.map(process => process.pid)),
    held_shells,
  }

  Surroundings {
    running_turns: Set.of(waiting.running_turns(tree).map(process => process.pid)),
    fragile_groups: Set.of(copies.map(process => process.group)).filter(group => {
      members = everyone.filter(process => process.group == group)
      is_fragile(members, tree.copies) or has_mortal_subshell(members, tree)
    }),
    tree,
  }
}

// A hang-up goes to the whole group. So nohup is only enough if it covers each copy there, and what
// they're piped to.
fn is_fragile(group: [Status], copies: Set<Int>) -> Bool {
  mortal = group.filter(process => not process.ignores(:hup))
  mortal.any(process => copies.has(process.pid))
    or pipes.are_joined(mortal, group.filter(process => process.ignores(:hup)))
}

// Nor is it enough while a subshell waits for a copy, since the commands after that would be lost.
// The group of an interactive shell's job isn't hung up before that job's own process has ended.
fn has_mortal_subshell(group: [Status], tree: Tree) -> Bool {
  kept_alive = waiting.kept_alive_by(tree, group.filter(process => tree.copies.has(process.pid)))
  group.any(process => {
    kept_alive.has(process.pid)
      and not process.ignores(:hup)
      and shells.is_shell(process)
      and not (tree.parent_of(process) is some(parent)
        and parent.controls(process)
        and shells.is_interactive(parent))
  })
}

// `team` is the processes of one copy. One that's in the foreground comes with the shells that
// would have to be held, each after any that's waiting for it.
pub fn Surroundings.hazard_of(
  self,
  team: [Status],
  has_live_source: Bool,
) -> (Hazard?, List<Shell>) {
  // This comes first, since nothing that's done about its shell would make it safe.
  if has_live_source { return (:live_source, []) }

  is_foreground = team.any(process => @sets_off_parent([process], @tree.wait_of(process.parent)))
  if not is_foreground { return (@hazard_beyond(team, []), []) }

  var to_hold = List<Shell>()
  for process in team {
    above = @shells_above(process, team) catch obstacle { return (:cannot_hold(obstacle), []) }
    to_hold.append(above.filter(shell => not to_hold.any(each => each.id == shell.id)))
  }

  if @hazard_beyond(team, to_hold.map(shell => @tree.processes[shell.id.pid])) is not none {
    return (:cannot_hold(:distracted_shell), [])
  }

  (:in_foreground, to_hold)
}

// The harm that could still come of pausing all of these, none of which has a shell waiting for it
// that isn't `held`.
fn Surroundings.hazard_beyond(self, team: [Status], held: [Status]) -> Hazard? {
  paused = team + held
  outermost = paused.filter(process => not held.any(shell => shell.pid == process.parent))
  if outermost.any(process => @has_busy_shell(process)) { return :busy_shell }

  fragile = team.filter(process => @fragile_groups.has(process.group)) + held
  if fragile.any(process => @may_be_hung_up(process.group, paused)) { return :hang_up }
  none
}

// The shell that's waiting for this process, any that's waiting for that one, and so on. The
// outermost is first.
fn Surroundings.shells_above(self, process: Status, team: [Status]) -> List<Shell> {
  var line: List<Status> = [process], found = List<Shell>()
  loop {
    child = copy line[line.size - 1]
    wait = @tree.wait_of(child.parent)
    if not @sets_off_parent(line, wait) { return found }
    parent = @tree.parent_of(child) else fail Obstacle.hidden_parent
    if shells.meddler_name(parent) is some(name) { fail Obstacle.under(name) }
    if team.has(parent) and not parent.controls(child) { return found }
    if line.has(parent) or not @is_in_wait_for(parent, line) { fail Obstacle.distracted_shell }

    id = parent.id() else fail Obstacle.protected_shell
    found.insert(0, Shell {
      id,
      wait,
      is_stopped: parent.is_stopped,
      has_signal: procfs.has_signal_waiting(parent),
    })

    line.push(parent)
  }
}

// `line` is a process of a copy, and then the shells that are waiting for it, from the inside out.
// This is about the last of them.
fn Surroundings.sets_off_parent(self, line: [Status], parent_wait: Wait?) -> Bool {
  child = line[line.size - 1]
  is_parent_waiting = parent_wait is some(:for_child | :for_signal)
  parent = @tree.parent_of(child) else return line.size > 1 or has_terminal(line)  // It's hidden.
  is_in_foreground(child, parent, is_parent_waiting, has_terminal(line))
}

fn has_terminal(line: [Status]) -> Bool {
  line.any(process => process.group == process.foreground_group)
}

// Whether it's this line that the shell is waiting for. A shell may also have become another copy,
// or this program, by exec.
fn Surroundings.is_in_wait_for(self, shell: Status, line: [Status]) -> Bool {
  if @tree.copies.has(shell.pid) or procfs.own_pid() == shell.pid { return false }
  has_terminal(line + [shell]) or waiting.waits_for(@tree, shell, line[line.size - 1])
}

fn Surroundings.has_busy_shell(self, process: Status) -> Bool {
  shell = @tree.parent_of(process) else return false
  shells.has_job(shell, process)
    and not @running_turns.has(shell.pid)
    and not shells.is_at_prompt(shell)
}

// Linux hangs up a group that has a stopped process once it has lost its last tie, which is a
// member whose parent is elsewhere in the session. A group that has no tie can't lose one.
fn Surroundings.may_be_hung_up(self, group: Int, paused: [Status]) -> Bool {
  ties = @tree.processes.filter((_, each) => each.group == group and @is_tie(each)).values()
  if ties.is_empty() { return false }

  // This is the usual case of a held shell's job, and needs nothing more from /proc.
  pids = paused.map(process => process.pid)
  if ties.any(tie => pids.has(tie.pid) and pids.has(tie.parent)) { return false }

  // An interactive shell only ends when its owner leaves it.
  lasting = @outlasting_pause_of(paused)
  not ties.any(tie => {
    lasting.has(tie.pid)
      and (lasting.has(tie.parent)
        or (@tree.parent_of(tie) is some(parent) and shells.is_interactive(parent)))
  })
}

// Process 1 doesn't count. A parent that's hidden from us might, unless this leads the session.
fn Surroundings.is_tie(self, process: Status) -> Bool {
  if process.parent <= 1 { return false }
  parent = @tree.parent_of(process) else return process.pid != process.session
  parent.controls(process)
}

// The processes that won't end while the copy is paused: its own and its held shells, those that
// are waiting for them, and those that are running this program, which resumes it before it ends.
fn Surroundings.outlasting_pause_of(self, paused: [Status]) -> Set<Int> {
  waiting.kept_alive_by(@tree, paused).union(@running_turns)
}

// Whether pausing the process would set off its parent. A shell with job control takes the pause
// for Ctrl-Z, and goes on to its next command, both after a foreground command and after `wait`.
fn is_in_foreground(
  process: Status,
  shell: Status,
  is_parent_waiting: Bool,
  holds_terminal: Bool,
) -> Bool {
  if shells.meddler_name(shell) is not none { return true }

  // Such a shell gives a command a group of its own, except in $(...), where Ctrl-Z is ignored.
  is_shell_job = shell.session == process.session
    and (shell.group != process.group or shell.ignores(:tstp) or process.ignores(:tstp))

  // Once an interactive shell, which ignores Ctrl-Z, has handed over its terminal, it's waiting for
  // that other command, which may well be this program. A script needn't have a terminal at all.
  is_busy_elsewhere = shell.ignores(:tstp) and shell.group != process.foreground_group
  is_shell_job and (holds_terminal or (is_parent_waiting and not is_busy_elsewhere))
}
