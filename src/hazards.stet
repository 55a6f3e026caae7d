// Tells whether pausing a copy could do it harm, from the processes around it.
import ./procfs { Status }

// The reasons that a pause could lose work.
pub type Hazard = in_foreground

pub fn hazard_of(team: [Status], everyone: [Status]) -> Hazard? {
  sets_off_parent = team.any(process => {
    parent = everyone.first_where(other => other.pid == process.parent)
    is_in_foreground(process, parent, procfs.is_waiting_for_child(process.parent))
  })

  if sets_off_parent { :in_foreground } else { none }
}

// These stop themselves when their child stops, and stay stopped.
const wrappers: List<Text> = ["sudo", "su", "runuser", "script", "nsenter"]

// Whether pausing the process would set off its parent. A shell with job control takes the pause
// for Ctrl-Z, and goes on to its next command, both after a foreground command and after `wait`.
fn is_in_foreground(process: Status, parent: Status?, is_parent_waiting: Bool) -> Bool {
  has_terminal = process.group == process.foreground_group
  shell = parent else return has_terminal  // It's hidden from us, and might be one.
  if wrappers.has(shell.name) { return true }

  // Such a shell gives a command a group of its own, except in $(...), where Ctrl-Z is ignored.
  is_shell_job = shell.session == process.session
    and (shell.group != process.group or shell.ignores_ctrl_z or process.ignores_ctrl_z)

  // Once an interactive shell, which ignores Ctrl-Z, has handed over its terminal, it's waiting for
  // that other command, which may well be this program. A script needn't have a terminal at all.
  is_busy_elsewhere = shell.ignores_ctrl_z and shell.group != process.foreground_group
  is_shell_job and (has_terminal or (is_parent_waiting and not is_busy_elsewhere))
}
