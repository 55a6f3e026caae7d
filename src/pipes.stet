// Finds the pipes that join processes.
import graph
import ./copying { Holdings }
import ./ids { FileId }
import ./live
import ./mounts { Mount }
import ./procfs { Descriptor, Status }

pub type Pipe = FileId

pub fn among(files: [Descriptor], table: [Mount]) -> List<Pipe> {
  files.filter(file => file.is_pipe(table) and file.inode is not none).map(file => file.id())
}

// The pipes that one process has open. `input` is the one at its standard input, if any is.
pub data Held { input: List<Pipe> = [], read: List<Pipe> = [], written: List<Pipe> = [] }

pub fn held_by(pid: Int) -> Held {
  table = procfs.mounts_of(pid) else return Held {}
  open = procfs.descriptors_of(pid) else return Held {}
  Held {
    input: among(open.filter(file => file.number == 0), table),
    read: among(open.filter(file => file.reads), table),
    written: among(open.filter(file => file.writes), table),
  }
}

pub fn Held.feeds(self, others: [Pipe]) -> Bool { @written.any(pipe => others.has(pipe)) }

// A process that may pass data on, as gzip and tee do. `has_source` is whether it has data of its
// own to pass, unlike a script that just holds pipes to the copies that it started.
pub data Relay { inputs: List<Pipe>, outputs: List<Pipe>, has_source: Bool }

pub fn relay_of(process: Status) -> Relay? {
  held = try copying.holdings_of(process)
  ends = held.relay_ends()
  outputs = Set.of(among(ends.outputs, held.table)).keys()
  if outputs.is_empty() { return none }
  Relay {
    inputs: among(ends.inputs, held.table),
    outputs,
    has_source: ends.inputs.any(file => {
      file.is_file(held.table)
        or (file.number == 0 and file.is_pipe(held.table))
        or (not file.writes and live.is_live(process.pid, file, held.table))
    }),
  }
}

// A copy's own files are accounted for, but what seems to be its log may be data that it passes on.
pub fn relay_through(held: Holdings) -> Relay {
  Relay {
    inputs: among(held.open.filter(file => file.number == 0), held.table),
    outputs: among(held.open.filter(file => file.number == 1), held.table),
    has_source: false,
  }
}

// The given pipes, and those that they lead to.
pub fn downstream(starts: [Pipe], relays: [Relay]) -> Set<Pipe> {
  graph.reachable(
    starts,
    pipe => relays.filter(relay => relay.inputs.has(pipe)).flat_map(relay => relay.outputs),
  )
}

// For each relay at which data branches, the pipes that it leads to.
pub fn branches(relays: [Relay]) -> List<Set<Pipe>> {
  sources = relays.filter(relay => relay.has_source)
  with_data = downstream(sources.flat_map(relay => relay.outputs), relays)
  relays
    .filter(relay => relay.outputs.size > 1)
    .filter(relay => relay.has_source or relay.inputs.any(pipe => with_data.has(pipe)))
    .map(relay => downstream(relay.outputs, relays))
}
