// Tells which of a process's open files it's copying between, as opposed to its logs and the like.
import ./command_lines { StreamUse }
import ./mounts { Mount }
import ./procfs { Descriptor, Status }
import ./programs

const standard_input = 0
const standard_output = 1
const standard_error = 2

// A shell keeps its own descriptors from this one up.
const first_spare_number = 10

// What one process has open. `inherited` has the descriptors that its parent has too, as it does
// for flock's lock.
pub data Holdings { open: List<Descriptor>, inherited: List<Int>, table: List<Mount> }

pub fn holdings_of(process: Status) -> Holdings? {
  open = try procfs.descriptors_of(process.pid)
  inherited = open.filter(file => procfs.descriptor_of(process.parent, file.number) == file)
  Holdings {
    open,
    inherited: inherited.map(file => file.number),
    table: try procfs.mounts_of(process.pid),
  }
}

fn Holdings.stream(self, number: Int) -> read Descriptor? {
  @open.first_where(file => file.number == number)
}

fn Holdings.is_same_as(self, file: Descriptor, number: Int) -> Bool {
  @stream(number) is some(stream) and stream.is_same_file(file)
}

// The files that it may have opened for itself. One that a script left open, and then ended, can't
// be told from those.
fn Holdings.own_files(self) -> List<Descriptor> {
  @open.filter(file => {
    file.number > standard_error
      and not file.is_folder
      and not @inherited.has(file.number)
      and not @is_spare(file)
  })
}

// After `2> >(tee log)`, a program has that pipe by the shell's number for it too.
fn Holdings.is_spare(self, file: Descriptor) -> Bool {
  file.number >= first_spare_number
    and (@is_same_as(file, standard_output) or @is_same_as(file, standard_error))
}

// xz has both ends of a pipe, by which its signal handler wakes it. So does make, to count its
// jobs.
fn Holdings.has_both_ends(self, file: Descriptor) -> Bool {
  @open.any(other => other.is_same_file(file) and other.writes != file.writes)
}

// A socket or a device that it can read, other than its terminal.
fn Holdings.is_two_way_source(self, file: Descriptor) -> Bool {
  file.reads
    and not file.is_file(@table)
    and not [standard_input, standard_output, standard_error].any(at => @is_same_as(file, at))
}

pub data Ends { inputs: List<Descriptor>, outputs: List<Descriptor> }

// For a process that isn't a copy, these are all that might have data.
pub fn Holdings.relay_ends(self) -> Ends {
  own = @own_files().filter(file => not @has_both_ends(file))
  Ends {
    inputs: own.filter(file => not file.writes)
      + @open.filter(file => file.number == standard_input),
    outputs: own.filter(file => file.writes) + @open.filter(file => file.number == standard_output),
  }
}

// These have the process's data, and whatever can't be told from that.
pub fn ends_of(program: Str, arguments: [Text], held: Holdings, bytes_moved: Int) -> Ends {
  own = held.own_files().filter(file => {
    not file.appends and not (programs.is_compressor(program) and held.has_both_ends(file))
  })

  streams = command_lines.streams_of(program, arguments)

  // The usual programs open a source just for reading, but a recorder may open one both ways.
  may_record = not programs.is_usual(program) and not programs.is_compressor(program)
  inputs = own.filter(file => not file.writes or (may_record and held.is_two_way_source(file)))
  outputs = own.filter(file => file.writes)
  Ends {
    inputs: held.with_stream(inputs, standard_input, streams.input, bytes_moved),
    outputs: held.with_stream(outputs, standard_output, streams.output, bytes_moved),
  }
}

// Adds the standard stream to the process's own files at that end, if it may have data too.
fn Holdings.with_stream(
  self,
  own: [Descriptor],
  number: Int,
  stream_use: StreamUse,
  bytes_moved: Int,
) -> List<Descriptor> {
  stream = @stream(number) else return own
  is_only_file = own.is_empty()
  has_errors = @is_same_as(stream, standard_error)
  is_shared = has_errors or @inherited.has(number)
  has_data = match stream_use {
    :carries_data => true
    :other => false
    :reopened => is_only_file or not is_shared

    // A stream that goes where the errors go is likely a log, and a log is far shorter than data.
    :unknown if stream.is_pipe(@table) => is_only_file or not has_errors
    :unknown if stream.is_file(@table) =>
      (is_only_file and not has_errors) or stream.position > bytes_moved / 100

    // A shell passes on its terminal open both ways, but opens `< DEVICE` just for reading.
    :unknown if stream.writes and stream.mount_in(@table) is not none =>
      is_only_file and not is_shared
    :unknown => not has_errors
  }

  if has_data { own + [stream] } else { own }
}
