// Tells which of a process's open files it's copying between, as opposed to its logs and the like.
import ./command_lines { StreamUse }
import ./open_files { OpenFiles }
import ./procfs { Descriptor, standard_error, standard_input, standard_output }
import ./programs

pub data DataEnds { inputs: List<Descriptor>, outputs: List<Descriptor> }

// For a copying program or a compressor. These have its data, and whatever can't be told from that.
pub fn of_worker(program: Str, arguments: [Text], open: OpenFiles, bytes_moved: Int) -> DataEnds {
  own = open.own_files().filter(file => {
    not file.appends and not (programs.is_compressor(program) and open.has_both_ends(file))
  })

  streams = command_lines.streams_of(program, arguments)

  // The usual programs open a source just for reading, but a recorder may open one both ways.
  may_record = not programs.is_usual(program) and not programs.is_compressor(program)
  inputs = own.filter(file => not file.writes or (may_record and is_two_way_source(open, file)))
  outputs = own.filter(file => file.writes)
  DataEnds {
    inputs: with_stream(open, inputs, standard_input, streams.input, bytes_moved),
    outputs: with_stream(open, outputs, standard_output, streams.output, bytes_moved),
  }
}

// For a program that nothing is known of, such as tee. These are all that might have data.
pub fn of_other_program(open: OpenFiles) -> DataEnds {
  own = open.own_files().filter(file => not open.has_both_ends(file))
  DataEnds {
    inputs: own.filter(file => not file.writes)
      + open.descriptors.filter(file => file.number == standard_input),
    outputs: own.filter(file => file.writes)
      + open.descriptors.filter(file => file.number == standard_output),
  }
}

// A socket or a device that it can read, other than its terminal.
fn is_two_way_source(open: OpenFiles, file: Descriptor) -> Bool {
  file.reads and not file.is_file(open.table) and not open.is_standard_stream(file)
}

// Adds the standard stream to the process's own files at that end, if it may have data too.
fn with_stream(
  open: OpenFiles,
  own: [Descriptor],
  number: Int,
  stream_use: StreamUse,
  bytes_moved: Int,
) -> List<Descriptor> {
  stream = open.stream(number) else return own
  is_only_file = own.is_empty()
  has_errors = open.is_same_as(stream, standard_error)
  is_shared = has_errors or open.inherited.has(number)
  has_data = match stream_use {
    :carries_data => true
    :other => false
    :reopened => is_only_file or not is_shared

    // A stream that goes where the errors go is likely a log, and a log is far shorter than data.
    :unknown if stream.is_pipe(open.table) => is_only_file or not has_errors
    :unknown if stream.is_file(open.table) =>
      (is_only_file and not has_errors) or stream.position > bytes_moved / 100

    // A shell passes on its terminal open both ways, but opens `< DEVICE` just for reading.
    :unknown if stream.writes and stream.mount_in(open.table) is not none =>
      is_only_file and not is_shared
    :unknown => not has_errors
  }

  if has_data { own + [stream] } else { own }
}
