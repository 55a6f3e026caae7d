// Looks afresh at one process, just as it's signaled. The survey's news is too old by then.
import ./ids { ProcessId }
import ./procfs { Wait }

pub data Glance {
  is_stopped: Bool = false,
  is_asleep: Bool = false,
  wait: Wait? = none,
  has_ctrl_z: Bool = false,  // It has been sent SIGTSTP, and has yet to act on that.
}

pub port Onlooker {
  glance(id: ProcessId) within forever -> seen(Glance) | gone
}

default Onlooker = ProcFiles {}

pub data ProcFiles {}

pub ProcFiles is Onlooker {
  fn glance(self, id: ProcessId) -> Onlooker.glance {
    status = procfs.status_of(id.pid) else return :gone
    if status.id() != id { return :gone }
    :seen(Glance {
      is_stopped: status.is_stopped,
      is_asleep: status.is_asleep,
      wait: procfs.wait_of(id.pid),
      has_ctrl_z: procfs.signals_due_to(status).has(:tstp),
    })
  }
}

// This has to work while the program is quitting, too.
pub fn glance_at(id: ProcessId) -> Glance? {
  if as_cleanup(() => Onlooker.glance(id)) is :seen(glance) { glance } else { none }
}
