// Inspects one process of a copying program, or of a compressor.
import ./data_ends
import ./ids { FileId, Pipe, ProcessId }
import ./live
import ./mounts { Mount }
import ./open_files
import ./procfs { Descriptor, Status, standard_input, standard_output }

pub data Worker {
  id: ProcessId,
  status: Status,
  command: Text,
  bytes_moved: Int,
  sources: List<DataFile>,
  destinations: List<DataFile>,
  piping: Piping,
  has_live_source: Bool,
}

pub data DataFile { id: FileId, mount: Mount }

pub data Piping {
  // The pipes that it's known to copy from and to.
  data_in: List<Pipe>,
  data_out: List<Pipe>,
  // The pipes at its standard input and output, even if they seem to be a list of names or a log.
  stream_in: List<Pipe>,
  stream_out: List<Pipe>,
}

pub fn Worker.data_pipes(self) -> List<Pipe> { @piping.data_in + @piping.data_out }

pub fn Worker.reads_any(self, pipes: Set<Pipe>) -> Bool {
  @piping.data_in.any(pipe => pipes.has(pipe))
}

pub fn inspect(status: Status) -> Worker? {
  id = try status.id()
  open = try open_files.of(id.pid, status.parent)
  command = try procfs.command_of(id.pid)
  bytes_moved = try procfs.bytes_moved_by(id.pid)
  ends = data_ends.of_worker(status.name, command.last_items(command.size - 1), open, bytes_moved)
  Worker {
    id,
    status,
    command: command.join(" "),
    bytes_moved,
    sources: files_among(ends.inputs, open.table),
    destinations: files_among(ends.outputs, open.table),
    piping: Piping {
      data_in: open.pipes_among(ends.inputs),
      data_out: open.pipes_among(ends.outputs),
      stream_in: open.pipes_at(standard_input),
      stream_out: open.pipes_at(standard_output),
    },
    has_live_source: ends.inputs.any(file => live.is_live(id.pid, file, open.table)),
  }
}

fn files_among(descriptors: [Descriptor], table: [Mount]) -> List<DataFile> {
  descriptors.filter_map(file => DataFile { id: file.id(), mount: try file.mount_in(table) })
}
