// Tells which of a process's open files it's copying between, as opposed to its logs and the like.
import ./procfs { Descriptor, Status }

// The programs that count as copies, unless the owner names others. A *filter* may copy from its
// standard input or to its standard output. The rest only print messages there.
table Program | is_filter: Bool {
  cp          | false
  mv          | false
  rsync       | false
  ddrescue    | false
  dd          | true
  cat         | true
  pv          | true
  tar         | true
  cpio        | true
}

pub fn usual_programs() -> List<Text> { Program.all.map(program => copy program.name) }

const standard_input = 0
const standard_output = 1
const standard_error = 2

pub data Ends { inputs: List<Descriptor>, outputs: List<Descriptor> }

// `is_inherited` says whether the parent has the same descriptor, as it does for flock's lock.
pub fn ends_of(program: Str, open: [Descriptor], is_inherited: fn(Descriptor) -> Bool) -> Ends {
  own = open.filter(file => {
    file.number > standard_error
      and not file.is_folder
      and not file.appends
      and not is_inherited(file)
  })

  var inputs = own.filter(file => not file.writes), outputs = own.filter(file => file.writes)
  if Program.from_name(program)?.is_filter else true {
    if inputs.is_empty() and data_stream(open, standard_input) is some(file) { inputs.push(file) }
    if outputs.is_empty() and data_stream(open, standard_output) is some(file) {
      outputs.push(file)
    }
  }

  Ends { inputs, outputs }
}

// A stream that goes where the errors go is a log or a terminal.
fn data_stream(open: [Descriptor], number: Int) -> Descriptor? {
  stream = try open.first_where(file => file.number == number)
  if open.any(file => file.number == standard_error and file.is_same_file(stream)) { return none }
  stream
}

// These stop themselves when their child stops, and stay stopped.
const wrappers: List<Text> = ["sudo", "su", "runuser", "script", "nsenter"]

// Whether pausing the process would set off its parent. A shell with job control takes the pause
// for Ctrl-Z, and goes on to its next command, both after a foreground command and after `wait`.
pub fn is_in_foreground(process: Status, parent: Status?, is_parent_waiting: Bool) -> Bool {
  has_terminal = process.group == process.foreground_group
  shell = parent else return has_terminal  // It's hidden from us, and might be one.
  if wrappers.has(shell.name) { return true }

  // Such a shell gives a command a group of its own, except in $(...), where Ctrl-Z is ignored.
  is_shell_job = shell.session == process.session
    and (shell.group != process.group or shell.ignores_ctrl_z or process.ignores_ctrl_z)

  // Once an interactive shell, which ignores Ctrl-Z, has handed over its terminal, it's waiting for
  // that other command, which may well be this program. A script needn't have a terminal at all.
  is_busy_elsewhere = shell.ignores_ctrl_z and shell.group != process.foreground_group
  is_shell_job and (has_terminal or (is_parent_waiting and not is_busy_elsewhere))
}
