// A second process that resumes whatever is still paused when this one ends, even by SIGKILL or a
// crash. It's told of each pause through a pipe, which the kernel closes when this process ends.
import exec
import io
import net
import ./ids { Pid, ProcessId }
import ./pauser { Guardian, NoGuardian, Role }

// The argument that makes this program act as the guardian.
pub const argument = "--guardian"

pub type Connection { input: net.ConnId }

pub fn start() -> Connection {
  // In a session of its own, it outlives the terminal and doesn't get Ctrl-C.
  options = exec.Start { input: :pipe, group: :new_session, input_permit: exec.any_input() }
  :started(child) = exec.start_detached("/proc/self/exe --guardian", options)
    else fail NoGuardian {}
  Connection { input: Exec.stream(child, :input) else panic("the input is a pipe") }
}

// Each line is short enough for the kernel to deliver it whole or not at all.
pub Connection is Guardian {
  fn watch(self, id: ProcessId, role: Role) -> Guardian.watch {
    verb = if role is :shell { "hold" } else { "watch" }
    @input.add("{verb} {id.pid} {id.start_time}\n") catch _ { return :gone }
    :noted
  }

  fn forget(self, id: ProcessId) -> Guardian.forget {
    @input.add("forget {id.pid} {id.start_time}\n") catch _ { return :gone }
    :noted
  }
}

// The guardian's own main.
pub fn serve() {
  var watched = Set<ProcessId>(), shells = List<ProcessId>()

  // Input that can't be read any more has ended, as far as the paused processes are concerned.
  _ = io.each_stdin_line(line => match parse(line) {
    some(:watch(id)) => _ = watched.add(id)
    some(:hold(id)) => {
      watched.add(id)
      shells.push(id)
    }
    some(:forget(id)) => {
      watched.swap_remove(id)
      shells.retain(each => each != id)
    }
    none => {}
  }) catch _ {}

  for id in pauser.shells_last(watched, shells) { _ = pauser.end_pause(id) }
}

type Message = watch(ProcessId) | hold(ProcessId) | forget(ProcessId)

fn parse(line: [u8]) -> Message? {
  [verb, pid, start_time] = (try line.utf8()).words().list() else return none
  id = ProcessId { pid: try Pid.of(try pid.to_int()), start_time: try start_time.to_int() }
  match verb {
    "watch" => :watch(id)
    "hold" => :hold(id)
    "forget" => :forget(id)
    else => none
  }
}
