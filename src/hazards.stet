// Tells whether pausing a copy could do it harm, from the processes around it.
import ./pipes
import ./procfs { Status }
import ./shells { Tree }

// The reasons that a pause could lose work.
pub type Hazard =
  | in_foreground  // Its shell would go on to the next command.
  | busy_shell     // Its shell might come to a `wait`, which wouldn't wait for it.
  | hang_up        // The system would kill it if its script ended.

// What one look found out about the processes that aren't copies.
pub type Surroundings {
  tree: Tree,
  running_turns: Set<Int>,
  fragile_groups: Set<Int>,  // the process groups in which a hang-up would lose work
}

pub fn Surroundings.new(everyone: [Status], copies: [Status]) -> Surroundings {
  tree = Tree {
    processes: Map.of(everyone, process => (process.pid, process)),
    copies: Set.of(copies.map(process => process.pid)),
  }

  Surroundings {
    running_turns: Set.of(tree.running_turns().map(process => process.pid)),
    fragile_groups: Set.of(copies.map(process => process.group)).filter(group => {
      members = everyone.filter(process => process.group == group)
      is_fragile(members, tree.copies) or has_mortal_subshell(members, tree)
    }),
    tree,
  }
}

// A hang-up goes to the whole group. So nohup is only enough if it covers each copy there, and what
// they're piped to.
fn is_fragile(group: [Status], copies: Set<Int>) -> Bool {
  mortal = group.filter(process => not process.ignores(:hup))
  if mortal.any(process => copies.has(process.pid)) { return true }
  survivors = group.filter(process => process.ignores(:hup)).map(each => pipes.held_by(each.pid))
  mortal.any(process => {
    held = pipes.held_by(process.pid)
    survivors.any(other => other.feeds(held.read) or held.feeds(other.read))
  })
}

// Nor is it enough while a subshell waits for a copy, since the commands after that would be lost.
// The group of an interactive shell's job isn't hung up before that job's own process has ended.
fn has_mortal_subshell(group: [Status], tree: Tree) -> Bool {
  waiting = tree.waiting_for(group.filter(process => tree.copies.has(process.pid)))
  group.any(process => {
    waiting.has(process.pid)
      and not process.ignores(:hup)
      and shells.is_shell(process)
      and not (tree.parent_of(process) is some(parent)
        and parent.controls(process)
        and shells.is_interactive(parent))
  })
}

// `team` is the processes of one copy.
pub fn Surroundings.hazard_of(self, team: [Status]) -> Hazard? {
  if team.any(process => @sets_off_parent(process)) { return :in_foreground }
  if team.any(process => @has_busy_shell(process)) { return :busy_shell }
  if team.any(process => @may_be_hung_up(process.group, team)) { return :hang_up }
  none
}

fn Surroundings.sets_off_parent(self, process: Status) -> Bool {
  is_parent_waiting = procfs.wait_of(process.parent) is some(:for_child | :for_signal)
  is_in_foreground(process, copy @tree.parent_of(process), is_parent_waiting)
}

fn Surroundings.has_busy_shell(self, process: Status) -> Bool {
  shell = @tree.parent_of(process) else return false
  shells.has_job(shell, process)
    and not @running_turns.has(shell.pid)
    and not shells.is_at_prompt(shell)
}

// Linux hangs up a group that has a stopped process once it has lost its last tie, which is a
// member whose parent is elsewhere in the session. A group that has no tie can't lose one.
fn Surroundings.may_be_hung_up(self, group: Int, team: [Status]) -> Bool {
  if not @fragile_groups.has(group) { return false }
  ties = @tree.processes.filter((_, each) => each.group == group and @is_tie(each)).values()
  if ties.is_empty() { return false }

  // An interactive shell only ends when its owner leaves it.
  lasting = @outlasting_pause_of(team)
  not ties.any(tie => {
    lasting.has(tie.pid)
      and (lasting.has(tie.parent)
        or (@tree.parent_of(tie) is some(parent) and shells.is_interactive(parent)))
  })
}

// Process 1 doesn't count. A parent that's hidden from us might, unless this leads the session.
fn Surroundings.is_tie(self, process: Status) -> Bool {
  if process.parent <= 1 { return false }
  parent = @tree.parent_of(process) else return process.pid != process.session
  parent.controls(process)
}

// The processes that won't end while the copy is paused: its own, those that are waiting for it,
// and those that are running this program, which resumes it before it ends.
fn Surroundings.outlasting_pause_of(self, team: [Status]) -> Set<Int> {
  @tree.waiting_for(team).union(@running_turns)
}

// Whether pausing the process would set off its parent. A shell with job control takes the pause
// for Ctrl-Z, and goes on to its next command, both after a foreground command and after `wait`.
fn is_in_foreground(process: Status, parent: Status?, is_parent_waiting: Bool) -> Bool {
  has_terminal = process.group == process.foreground_group
  shell = parent else return has_terminal  // It's hidden from us, and might be one.
  if shells.wrappers.has(shell.name) { return true }

  // Such a shell gives a command a group of its own, except in $(...), where Ctrl-Z is ignored.
  is_shell_job = shell.session == process.session
    and (shell.group != process.group or shell.ignores(:tstp) or process.ignores(:tstp))

  // Once an interactive shell, which ignores Ctrl-Z, has handed over its terminal, it's waiting for
  // that other command, which may well be this program. A script needn't have a terminal at all.
  is_busy_elsewhere = shell.ignores(:tstp) and shell.group != process.foreground_group
  is_shell_job and (has_terminal or (is_parent_waiting and not is_busy_elsewhere))
}
