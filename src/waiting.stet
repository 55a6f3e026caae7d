// Works out what a shell, or any other parent of a copy, is waiting for. Linux only says that it's
// waiting for some child, so which one goes by how shells behave.
import graph
import ./background
import ./pipes
import ./process_tree { Tree }
import ./procfs { Status }
import ./shells

// Whether the parent stays where it is for as long as this child is paused.
pub fn waits_for(tree: Tree, parent: Status, child: Status) -> Bool {
  if shells.is_wrapper(parent) {
    is_wrapped_command(tree, parent, child)
  } else {
    is_run_by_xargs(tree, parent, child) or is_blocked_on(tree, parent, child)
  }
}

// sudo and the like wait for what they start, but not for what a shell left to them by exec, which
// is older.
fn is_wrapped_command(tree: Tree, wrapper: Status, child: Status) -> Bool {
  not tree.has_child(wrapper, other => other.is_newer(child))
}

// xargs waits for all that it starts, whatever it's blocked in at the moment.
fn is_run_by_xargs(tree: Tree, parent: Status, child: Status) -> Bool {
  parent.name == "xargs" and not background.is_left_to_xargs(tree, parent, child)
}

// Whether the call that the parent is blocked in will last until this child ends.
fn is_blocked_on(tree: Tree, parent: Status, child: Status) -> Bool {
  (wait, children) =
    procfs.wait_and_children_of(parent.pid, tree.wait_when_held(parent.pid)) else return false
  at = children.find(child.pid) else return false
  newest = children[children.size - 1]

  // dash's `wait` is its only use of sigsuspend. bash's looks like any other command, but if a
  // shell has one in the foreground, that's its newest child.
  match wait {
    :for_signal if shells.program_of(parent) is "sh" | "dash" => true
    :for_child | :for_signal => {
      is_in_bash_wait =
        tree.processes.get(newest) is some(job) and background.is_surely_bash_job(tree, parent, job)
      is_in_bash_wait or is_one_pipeline(children[at..])
    }
    :on_pipe => is_one_pipeline(children[at..]) and pipes.feeds(newest, parent.pid)
    :on_terminal | :polling => false
  }
}

fn is_one_pipeline(pids: [Int]) -> Bool {
  for at in 1..pids.size {
    if not pipes.feeds_input_of(pids[at - 1], pids[at]) { return false }
  }

  true
}

// The pids of all that a pause of these would keep from ending: their own, and those of the
// processes that wait for them, however indirectly.
pub fn kept_alive_by(tree: Tree, paused: [Status]) -> Set<Int> {
  graph.reachable(paused.map(process => process.pid), pid => {
    child = tree.processes[pid]
    parent = tree.parent_of(child) else return []
    if waits_for(tree, parent, child) { [parent.pid] } else { [] }
  })
}

// This process, and each above it that's running it, however indirectly. One that has left it in
// the background isn't running it, and nor are any above that.
pub fn running_turns(tree: Tree) -> List<Status> {
  var line = List<Status>()
  var next = tree.processes.get(procfs.own_pid() else return [])
  while next is some(process) and not line.has(process) {
    if line.last() is some(child) and not is_running(tree, process, child, line) { break }
    line.push(process)
    next = tree.parent_of(process)
  }

  line
}

// `line` is this program and each process above it, up to the child.
fn is_running(tree: Tree, parent: Status, child: Status, line: [Status]) -> Bool {
  if shells.is_interactive(parent) { return parent.has_given_terminal_to(line) }
  if waits_for(tree, parent, child) { return true }

  // Programs other than shells have ways to wait that can't be seen.
  not shells.is_shell(parent) and not background.is_left_running(parent, child, line)
}
