// Every process that one look found, with its parent and its children.
import ./ids { ProcessId }
import ./procfs { Status, Wait }

pub data Tree {
  processes: Map<Int, Status>,  // by pid
  copies: Set<Int>,             // the pids of those that run a copying program
  held_shells: Map<ProcessId, Wait?>,
}

pub fn Tree.parent_of(self, process: Status) -> read Status? { @processes.get(process.parent) }

pub fn Tree.has_child(self, parent: Status, is_wanted: fn(Status) -> Bool) -> Bool {
  @processes.any((_, process) => process.parent == parent.pid and is_wanted(process))
}

pub fn Tree.wait_of(self, pid: Int) -> Wait? { @wait_when_held(pid) else procfs.wait_of(pid) }

// /proc doesn't show the wait that a stopped process will go back to.
pub fn Tree.wait_when_held(self, pid: Int) -> Wait? {
  process = try @processes.get(pid)
  if process.is_stopped { try @held_shells.get(try process.id()) } else { none }
}
