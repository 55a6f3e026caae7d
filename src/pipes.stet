// Follows the pipes that join processes.
import graph
import ./data_ends
import ./ids { Pipe }
import ./live
import ./open_files
import ./procfs { Status, standard_input, standard_output }
import ./workers { Worker }

// Whether the first process writes to a pipe that the second reads.
pub fn feeds(writer: Int, reader: Int) -> Bool {
  open_files.of(reader) is some(open) and writes_to_any(writer, open.pipes_read())
}

// The same, where that pipe is the second's standard input.
pub fn feeds_input_of(writer: Int, reader: Int) -> Bool {
  open_files.of(reader) is some(open) and writes_to_any(writer, open.pipes_at(standard_input))
}

fn writes_to_any(writer: Int, wanted: [Pipe]) -> Bool {
  open_files.of(writer) is some(open) and open.pipes_written().any(pipe => wanted.has(pipe))
}

// Whether one of these processes feeds one of the others, or is fed by one.
pub fn are_joined(these: [Status], others: [Status]) -> Bool {
  if these.is_empty() or others.is_empty() { return false }
  files = others.filter_map(process => open_files.of(process.pid))
  read = Set.of(files.flat_map(open => open.pipes_read()))
  written = Set.of(files.flat_map(open => open.pipes_written()))
  these.any(process => {
    open = open_files.of(process.pid) else return false
    open.pipes_read().any(pipe => written.has(pipe))
      or open.pipes_written().any(pipe => read.has(pipe))
  })
}

// A process that may pass data on, as gzip and tee do. `has_source` is whether it has data of its
// own to pass, unlike a script that just holds pipes to the copies that it started.
data Relay { inputs: List<Pipe>, outputs: List<Pipe>, has_source: Bool }

// All the ways that the workers' data may go from one pipe to another.
pub type Plumbing { relays: List<Relay> }

pub fn Plumbing.new(watched: [Worker], everyone: [Status]) -> Plumbing {
  piped = watched.filter(worker => not worker.data_pipes().is_empty())
  if piped.is_empty() { return Plumbing { relays: [] } }
  others = neighbors_of(piped, watched, everyone).filter_map(status => inspect_relay(status))

  // A worker's own files are accounted for, but what seems to be its log may be data that it passes
  // on.
  Plumbing {
    relays: others + piped.map(worker => Relay {
      inputs: worker.piping.stream_in,
      outputs: worker.piping.stream_out,
      has_source: false,
    }),
  }
}

// It would take too long to read all that every process has open. So these are the processes that
// aren't watched, and that share a session with a piped worker or have a pipe as their input.
fn neighbors_of(piped: [Worker], watched: [Worker], everyone: [Status]) -> List<Status> {
  pipe_mounts = Set.of(piped.flat_map(worker => worker.data_pipes()).map(pipe => pipe.mount_id))
  sessions = Set.of(piped.map(worker => worker.status.session))
  watched_pids = Set.of(watched.map(worker => worker.status.pid))
  everyone.filter(status => {
    if watched_pids.has(status.pid) { return false }
    sessions.has(status.session)
      or (procfs.descriptor_of(status.pid, standard_input) is some(input)
        and pipe_mounts.has(input.mount_id))
  })
}

// It's none for a process that feeds no pipe.
fn inspect_relay(process: Status) -> Relay? {
  open = try open_files.of(process.pid, process.parent)
  ends = data_ends.of_other_program(open)
  outputs = Set.of(open.pipes_among(ends.outputs)).keys()
  if outputs.is_empty() { return none }
  Relay {
    inputs: open.pipes_among(ends.inputs),
    outputs,
    has_source: ends.inputs.any(file => {
      file.is_file(open.table)
        or (file.number == standard_input and file.is_pipe(open.table))
        or (not file.writes and live.is_live(process.pid, file, open.table))
    }),
  }
}

// Gives each worker the files that a compressor reads or writes at the far end of its pipes.
pub fn Plumbing.add_compressed_files(self, edit watched: List<Worker>, compressors: [Worker]) {
  // What comes out of another copy may be its log, as from `tar xv`.
  read_by_workers = Set.of(watched.flat_map(worker => worker.piping.data_in))
  filters = @relays.filter(relay => not relay.inputs.any(pipe => read_by_workers.has(pipe)))
  reached_by_compressors = compressors.map(each => downstream(each.piping.data_out, filters))
  for edit worker in watched {
    reached = downstream(worker.piping.data_out, filters)
    for at, compressor in compressors {
      if worker.reads_any(reached_by_compressors[at]) {
        worker.sources.extend(compressor.sources)
        if compressor.has_live_source { worker.has_live_source = true }
      }

      if compressor.reads_any(reached) { worker.destinations.extend(compressor.destinations) }
    }
  }
}

// Each list has the positions of some workers that have the same data: one with those that it
// feeds, or those that one branching relay feeds. A worker may be in several of the lists.
pub fn Plumbing.sharing_data(self, watched: [Worker]) -> List<List<Int>> {
  var sharers = @branches().map(reached => readers_of(reached, watched))
  for at, worker in watched {
    if worker.piping.data_out.is_empty() { continue }
    sharers.push(readers_of(downstream(worker.piping.data_out, @relays), watched) + [at])
  }

  sharers
}

fn readers_of(reached: Set<Pipe>, watched: [Worker]) -> List<Int> {
  var positions = List<Int>()
  for at, worker in watched {
    if worker.reads_any(reached) { positions.push(at) }
  }

  positions
}

// For each relay at which data branches, the pipes that it leads to.
fn Plumbing.branches(self) -> List<Set<Pipe>> {
  sources = @relays.filter(relay => relay.has_source)
  with_data = downstream(sources.flat_map(relay => relay.outputs), @relays)
  @relays
    .filter(relay => relay.outputs.size > 1)
    .filter(relay => relay.has_source or relay.inputs.any(pipe => with_data.has(pipe)))
    .map(relay => downstream(relay.outputs, @relays))
}

// The given pipes, and those that they lead to.
fn downstream(starts: [Pipe], relays: [Relay]) -> Set<Pipe> {
  graph.reachable(
    starts,
    pipe => relays.filter(relay => relay.inputs.has(pipe)).flat_map(relay => relay.outputs),
  )
}
