// Finds the pipes that join processes. A pipe is known by its inode.
import graph
import ./mounts { Mount }
import ./procfs { Descriptor }

pub fn among(files: [Descriptor], table: [Mount]) -> List<Int> {
  files.filter(file => file.is_pipe(table)).filter_map(file => file.inode)
}

// The pipes that one process has open. `input` is the one at its standard input, if any is.
pub data Held { input: List<Int> = [], read: List<Int> = [], written: List<Int> = [] }

pub fn held_by(pid: Int) -> Held {
  table = procfs.mounts_of(pid) else return Held {}
  open = procfs.descriptors_of(pid) else return Held {}
  Held {
    input: among(open.filter(file => file.number == 0), table),
    read: among(open.filter(file => file.reads), table),
    written: among(open.filter(file => file.writes), table),
  }
}

pub fn Held.feeds(self, others: [Int]) -> Bool { @written.any(pipe => others.has(pipe)) }

// A process in the middle of a pipeline, such as a gzip.
pub data Relay { input: Int, output: Int }

pub fn relay_of(pid: Int, table: [Mount]) -> Relay? {
  streams = [try procfs.descriptor_of(pid, 0), try procfs.descriptor_of(pid, 1)]
  [input, output] = among(streams, table) else return none
  Relay { input, output }
}

// The given pipes, and those that they lead to.
pub fn downstream(starts: [Int], relays: [Relay]) -> Set<Int> {
  graph.reachable(
    starts,
    pipe => relays.filter(relay => relay.input == pipe).map(relay => relay.output),
  )
}
