// Tells which of a process's open files it's copying between, as opposed to its logs and the like.
import ./procfs { Descriptor, Status }

// The programs that count as copies, unless the owner names others. A *filter* may copy from its
// standard input or to its standard output. The rest only print messages there.
table Program | is_filter: Bool {
  cp          | false
  mv          | false
  rsync       | false
  ddrescue    | false
  dd          | true
  cat         | true
  pv          | true
  tar         | true
  cpio        | true
}

pub fn usual_programs() -> List<Text> { Program.all.map(program => copy program.name) }

const standard_input = 0
const standard_output = 1
const standard_error = 2

pub data Ends { inputs: List<Descriptor>, outputs: List<Descriptor> }

// `is_inherited` says whether the parent has the same descriptor, as it does for flock's lock.
pub fn ends_of(program: Str, open: [Descriptor], is_inherited: fn(Descriptor) -> Bool) -> Ends {
  own = open.filter(file => {
    file.number > standard_error
      and not file.is_folder
      and not file.appends
      and not is_inherited(file)
  })

  var inputs = own.filter(file => not file.writes), outputs = own.filter(file => file.writes)
  if Program.from_name(program)?.is_filter else true {
    if inputs.is_empty() and data_stream(open, standard_input) is some(file) { inputs.push(file) }
    if outputs.is_empty() and data_stream(open, standard_output) is some(file) {
      outputs.push(file)
    }
  }

  Ends { inputs, outputs }
}

// A stream that goes where the errors go is a log or a terminal.
fn data_stream(open: [Descriptor], number: Int) -> Descriptor? {
  stream = try open.first_where(file => file.number == number)
  if open.any(file => file.number == standard_error and file.is_same_file(stream)) { return none }
  stream
}

// Whether pausing the process would set off its parent. A shell on a terminal takes the pause for
// Ctrl-Z, and goes on to its next command, both after a foreground command and after `wait`. sudo
// and su stop themselves, and stay stopped.
pub fn is_in_foreground(process: Status, parent: Status, is_parent_waiting: Bool) -> Bool {
  if parent.name is "sudo" | "su" | "runuser" { return true }

  is_shell_job = parent.session == process.session and parent.group != process.group
  is_awaited = is_parent_waiting and parent.group == process.foreground_group
  is_shell_job and (process.group == process.foreground_group or is_awaited)
}
