// Tells whether a process was started in the background. A shell without job control has such a job
// ignore SIGINT and SIGQUIT, but a program may also inherit that, do it for itself or undo it. So
// the three questions here read those signs in different ways, on purpose.
//
// - `is_left_to_xargs` goes by SIGQUIT alone, since some copies catch SIGINT. Where xargs ignores
//   it too, the sign says nothing, and the command line decides.
// - `is_surely_bash_job` asks for the most, since a yes means that the script is in `wait`, and a
//   wrong one could kill a copy.
// - `is_left_running` asks just for both signals. It's only about this program and those above it.
import ./process_tree { Tree }
import ./procfs { Status, standard_input }

// Whether a shell started this child and then became xargs, as opposed to xargs having started it.
pub fn is_left_to_xargs(tree: Tree, xargs: Status, child: Status) -> Bool {
  if child.is_fork { return true }
  was_told_to_ignore = child.ignores(:quit) and not has_child_that_heeds_quit(tree, child)
  if was_told_to_ignore and not xargs.ignores(:quit) { return true }

  // A shell may give a job its own group instead. xargs does neither of these, but it may be in the
  // background itself, and a program such as timeout makes its own group.
  may_be_left = was_told_to_ignore or xargs.controls(child)
  may_be_left and not mentions(xargs, child)
}

// Whether its command line has the name of the other's program, as `xargs sh -c 'cp …'` has cp.
fn mentions(process: Status, other: Status) -> Bool {
  command = procfs.command_of(process.pid) else return false
  command.join(" ").words().any(word => {
    (whole, after_slash) = word.cut_last('/')
    other.is_named(after_slash else whole)
  })
}

// Whether it's clear that a bash script started this child with `&`. A script that ignores SIGINT
// itself passes both signals on to every command.
pub fn is_surely_bash_job(tree: Tree, script: Status, child: Status) -> Bool {
  is_bash = script.name == "bash" or script.ignores(:quit)  // as bash does under any name
  if not is_bash or script.ignores(:int) or not child.ignores(:quit) { return false }

  // A background subshell doesn't pass them on. Nor does a foreground program such as time, which
  // ignores them itself.
  if has_child_that_heeds_quit(tree, child) { return child.is_fork and child.ignores(:int) }

  // No copying program does that, though some catch SIGINT even when they're told to ignore it. Any
  // other program has to have lost the terminal too.
  if tree.copies.has(child.pid) {
    return child.ignores(:int) or child.name is "rsync" | "ddrescue" | "pv"
  }

  child.ignores(:int) and not has_terminal_as_input(child)
}

fn has_child_that_heeds_quit(tree: Tree, parent: Status) -> Bool {
  tree.has_child(parent, child => not child.ignores(:quit))
}

fn has_terminal_as_input(process: Status) -> Bool {
  procfs.descriptor_of(process.pid, standard_input) is some(input) and input.reads and input.writes
}

// Whether a script left this child in the background, and then became `parent`. `line` is this
// program and each process above it, up to the child.
pub fn is_left_running(parent: Status, child: Status, line: [Status]) -> Bool {
  was_told_to_ignore = child.ignores(:int) and child.ignores(:quit) and not parent.ignores(:int)

  // With job control, it would have a group of its own instead, and not be given the terminal.
  was_given_own_group = parent.controls(child) and parent.foreground_group > 0
  was_told_to_ignore or (was_given_own_group and not parent.has_given_terminal_to(line))
}
