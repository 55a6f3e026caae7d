// Finds the pipes that join processes.
import graph
import ./data_ends
import ./ids { Pipe }
import ./live
import ./open_files { OpenFiles }
import ./procfs { Status, standard_input, standard_output }

// Whether the first process writes to a pipe that the second reads.
pub fn feeds(writer: Int, reader: Int) -> Bool {
  open_files.of(reader) is some(open) and writes_to_any(writer, open.pipes_read())
}

// The same, where that pipe is the second's standard input.
pub fn feeds_input_of(writer: Int, reader: Int) -> Bool {
  open_files.of(reader) is some(open) and writes_to_any(writer, open.pipes_at(standard_input))
}

fn writes_to_any(writer: Int, wanted: [Pipe]) -> Bool {
  open_files.of(writer) is some(open) and open.pipes_written().any(pipe => wanted.has(pipe))
}

// Whether one of these processes feeds one of the others, or is fed by one.
pub fn are_joined(these: [Status], others: [Status]) -> Bool {
  files = others.filter_map(process => open_files.of(process.pid))
  read = Set.of(files.flat_map(open => open.pipes_read()))
  written = Set.of(files.flat_map(open => open.pipes_written()))
  these.any(process => {
    open = open_files.of(process.pid) else return false
    open.pipes_read().any(pipe => written.has(pipe))
      or open.pipes_written().any(pipe => read.has(pipe))
  })
}

// A process that may pass data on, as gzip and tee do. `has_source` is whether it has data of its
// own to pass, unlike a script that just holds pipes to the copies that it started.
pub data Relay { inputs: List<Pipe>, outputs: List<Pipe>, has_source: Bool }

pub fn relay_of(process: Status) -> Relay? {
  open = try open_files.of(process.pid, process.parent)
  ends = data_ends.of_other_program(open)
  outputs = Set.of(open.pipes_among(ends.outputs)).keys()
  if outputs.is_empty() { return none }
  Relay {
    inputs: open.pipes_among(ends.inputs),
    outputs,
    has_source: ends.inputs.any(file => {
      file.is_file(open.table)
        or (file.number == standard_input and file.is_pipe(open.table))
        or (not file.writes and live.is_live(process.pid, file, open.table))
    }),
  }
}

// A copy's own files are accounted for, but what seems to be its log may be data that it passes on.
pub fn relay_through(open: OpenFiles) -> Relay {
  Relay {
    inputs: open.pipes_at(standard_input),
    outputs: open.pipes_at(standard_output),
    has_source: false,
  }
}

// The given pipes, and those that they lead to.
pub fn downstream(starts: [Pipe], relays: [Relay]) -> Set<Pipe> {
  graph.reachable(
    starts,
    pipe => relays.filter(relay => relay.inputs.has(pipe)).flat_map(relay => relay.outputs),
  )
}

// For each relay at which data branches, the pipes that it leads to.
pub fn branches(relays: [Relay]) -> List<Set<Pipe>> {
  sources = relays.filter(relay => relay.has_source)
  with_data = downstream(sources.flat_map(relay => relay.outputs), relays)
  relays
    .filter(relay => relay.outputs.size > 1)
    .filter(relay => relay.has_source or relay.inputs.any(pipe => with_data.has(pipe)))
    .map(relay => downstream(relay.outputs, relays))
}
