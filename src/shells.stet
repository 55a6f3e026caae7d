// Recognizes shells, and the other programs that act on a pause of their child.
import ./ids { ProcessId }
import ./procfs { Status, Wait, standard_input }

// These wait for their child, and if that stops they stop themselves, and stay stopped.
const wrappers: List<Text> = ["sudo", "su", "runuser", "script", "nsenter"]

pub fn is_wrapper(process: Status) -> Bool { wrappers.has(process.name) }

// Names the process if it's one of those, or is tmux or screen, which wake a child that stops.
pub fn meddler_name(process: Status) -> Text? {
  (name, _) = process.name.lower_ascii().cut(':')  // as in "tmux: server"
  if is_wrapper(process) or name is "tmux" | "screen" { name } else { none }
}

// A shell that would notice a copy's pause, unless it's paused first.
pub data Shell {
  id: ProcessId,
  wait: Wait? = none,
  is_stopped: Bool = false,
  has_signal: Bool = false,
}

// A script with job control may ignore Ctrl-Z too, but not SIGTERM.
pub fn is_interactive(process: Status) -> Bool { process.ignores(:tstp) and process.ignores(:term) }

// A script's process is named after the script, so this goes by its command line. A login shell's
// begins with a dash.
pub fn program_of(process: Status) -> Text {
  some([path, ..]) = procfs.command_of(process.pid) else return ""
  (name, after_slash) = path.cut_last('/')
  after_slash else name.trim_prefix("-")
}

pub fn is_shell(process: Status) -> Bool {
  program_of(process) is "sh" | "dash" | "ash" | "bash" | "ksh" | "zsh"
}

// Whether the parent is a shell with job control, and the child is one of its jobs.
pub fn has_job(parent: Status, child: Status) -> Bool {
  parent.controls(child) and (is_interactive(parent) or is_shell(parent))
}

// `read` waits for the terminal too, but not in quite the same way. dash's asks for one byte of its
// standard input, and bash's for one or for 4096, or else polls with SIGCHLD blocked.
pub fn is_at_prompt(shell: Status) -> Bool {
  if not is_interactive(shell) or not shell.has_terminal() { return false }
  match procfs.wait_of(shell.pid) {
    some(:polling) => not shell.blocks(:chld)
    some(:on_terminal) => {
      (descriptor, size) = procfs.pending_read_of(shell.pid) else return false
      not (descriptor == standard_input and size == 1) and size != 4096
    }
    else => false
  }
}
