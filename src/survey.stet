// Finds the copies that are running, and the drives that each is using.
import graph
import ./data_ends
import ./drives { DriveMap, Placement }
import ./hazards { Hazard, Surroundings }
import ./ids { Drive, FileId, JobId, Pid, Pipe, ProcessId }
import ./live
import ./mounts { Mount }
import ./open_files
import ./pipes { Relay }
import ./procfs { Descriptor, Status, Wait, standard_input }
import ./programs
import ./shells { Shell }

// What the owner asked to have watched. It's every run of the programs, unless some are `chosen`.
pub data Scope {
  programs: List<Text>,
  chosen: List<ProcessId>? = none,
  placements: List<Placement> = [],
}

// The processes that have these pids now. Any that's given one of them later is a stranger.
pub fn processes_with(pids: [Pid]) -> List<ProcessId> {
  procfs.statuses().filter_map(status => status.id()).filter(id => pids.has(id.pid))
}

pub data Member {
  id: ProcessId,
  is_stopped: Bool = false,
  has_signal: Bool = false,  // A key or a `kill` is waiting for it to run.
  bytes_moved: Int = 0,
}

// The processes that work on one copy, such as the three of an rsync or both ends of a pipeline.
// The drives are those that it, or its compressor, has files open on at this moment. An end with no
// drives is either between two files, or has one open on something like a network file system.
pub data Job {
  id: JobId,
  members: List<Member>,
  command: Text,
  sources: List<Drive>,
  destinations: List<Drive>,
  source_files: List<FileId> = [],
  destination_files: List<FileId> = [],
  hazard: Hazard? = none,
  shells: List<Shell> = [],  // those to hold if it's in the foreground, outermost first
}

pub fn Job.processes(self) -> List<ProcessId> {
  claim every id: ProcessId {
    result.has(id) == any member in @members { member.id == id }
  }

  @members.map(member => member.id)
}

pub fn Job.has(self, id: ProcessId) -> Bool {
  claim result == any member in @members { member.id == id }

  @members.any(member => member.id == id)
}

pub fn Job.has_signal(self) -> Bool {
  @members.any(member => member.has_signal) or @shells.any(shell => shell.has_signal)
}

pub fn Job.has_drives(self) -> Bool { not @sources.is_empty() or not @destinations.is_empty() }

// Such as `attic → usb`. A dash is an end that isn't on a drive.
pub fn Job.route(self) -> Text { "{end_name(@sources)} → {end_name(@destinations)}" }

fn end_name(names: [Drive]) -> Text {
  if names.is_empty() { "-" } else { names.join("+") }
}

data OpenFile { id: FileId, mount: Mount }

// One process of a copying program, or of a compressor.
data Worker {
  id: ProcessId,
  status: Status,
  command: Text,
  bytes_moved: Int,
  sources: List<OpenFile>,
  destinations: List<OpenFile>,
  reads_pipes: List<Pipe>,
  feeds_pipes: List<Pipe>,
  as_relay: Relay,
  has_live_source: Bool,
}

fn Worker.pipes(self) -> List<Pipe> { @reads_pipes + @feeds_pipes }

fn Worker.reads_any(self, reached: Set<Pipe>) -> Bool {
  @reads_pipes.any(pipe => reached.has(pipe))
}

fn Scope.watches(self, process: Status) -> Bool { @programs.any(name => process.is_named(name)) }

// Returns the jobs, oldest first. `held_shells` has what each was waiting in when it was held.
pub fn jobs(scope: Scope, held_shells: Map<ProcessId, Wait?> = Map()) -> List<Job> {
  drive_map = DriveMap(procfs.own_mounts(), scope.placements)
  everyone = procfs.statuses().sorted_by(status => (status.start_time, status.pid))
  var workers =
    everyone.filter(status => scope.watches(status)).filter_map(status => inspect(status))
  compressors = everyone
    .filter(status => programs.is_compressor(status.name) and not scope.watches(status))
    .filter_map(status => inspect(status))
  relays = relays_around(workers, everyone)
  add_compressed_files(edit workers, compressors, relays)
  surroundings = Surroundings(everyone, workers.map(worker => worker.status), held_shells)
  teams(workers, relays)
    .filter(team => scope.chosen is not some(ids) or team.any(worker => ids.has(worker.id)))
    .map(team => job_of(team, drive_map, surroundings))
}

fn inspect(status: Status) -> Worker? {
  id = try status.id()
  open = try open_files.of(id.pid, status.parent)
  command = try procfs.command_of(id.pid)
  bytes_moved = try procfs.bytes_moved_by(id.pid)
  ends = data_ends.of_worker(status.name, command.last_items(command.size - 1), open, bytes_moved)
  Worker {
    id,
    status,
    command: command.join(" "),
    bytes_moved,
    sources: files_among(ends.inputs, open.table),
    destinations: files_among(ends.outputs, open.table),
    reads_pipes: open.pipes_among(ends.inputs),
    feeds_pipes: open.pipes_among(ends.outputs),
    as_relay: pipes.relay_through(open),
    has_live_source: ends.inputs.any(file => live.is_live(id.pid, file, open.table)),
  }
}

fn files_among(open: [Descriptor], table: [Mount]) -> List<OpenFile> {
  open.filter_map(file => OpenFile { id: file.id(), mount: try file.mount_in(table) })
}

fn ids_of(files: [OpenFile]) -> List<FileId> {
  files.filter(file => file.mount.holds_files()).map(file => file.id)
}

// It would take too long to read all that every process has open. So these are the relays that
// share a session with a worker that uses a pipe, or have a pipe as their standard input.
fn relays_around(workers: [Worker], everyone: [Status]) -> List<Relay> {
  piped = workers.filter(worker => not worker.pipes().is_empty())
  if piped.is_empty() { return [] }
  pipe_mounts = Set.of(piped.flat_map(worker => worker.pipes()).map(pipe => pipe.mount_id))
  sessions = Set.of(piped.map(worker => worker.status.session))
  worker_pids = Set.of(workers.map(worker => worker.status.pid))
  others = everyone
    .filter(status => not worker_pids.has(status.pid))
    .filter(status => {
      sessions.has(status.session)
        or (procfs.descriptor_of(status.pid, standard_input) is some(input)
          and pipe_mounts.has(input.mount_id))
    })
    .filter_map(status => pipes.relay_of(status))
  others + piped.map(worker => worker.as_relay)
}

// Gives each worker the files that a compressor reads or writes at the far end of its pipes.
fn add_compressed_files(edit workers: List<Worker>, compressors: [Worker], relays: [Relay]) {
  // What comes out of another copy may be its log, as from `tar xv`.
  read_by_workers = Set.of(workers.flat_map(worker => worker.reads_pipes))
  filters = relays.filter(relay => not relay.inputs.any(pipe => read_by_workers.has(pipe)))
  reached_by_compressors = compressors.map(each => pipes.downstream(each.feeds_pipes, filters))
  for edit worker in workers {
    reached = pipes.downstream(worker.feeds_pipes, filters)
    for at, compressor in compressors {
      if worker.reads_any(reached_by_compressors[at]) {
        worker.sources.extend(compressor.sources)
        if compressor.has_live_source { worker.has_live_source = true }
      }

      if compressor.reads_any(reached) { worker.destinations.extend(compressor.destinations) }
    }
  }
}

// Processes that depend on each other have to be paused together, or neither would get anywhere.
fn teams(workers: [Worker], relays: [Relay]) -> List<List<Worker>> {
  var linked = graph.UnionFind.new()
  for i, a in workers {
    reached = pipes.downstream(a.feeds_pipes, relays)
    for j, b in workers {
      if programs.is_helper_of(b.status, a.status) or b.reads_any(reached) {
        _ = linked.union(i, j)
      }
    }
  }

  for reached in pipes.branches(relays) {
    first = workers.find_where(worker => worker.reads_any(reached)) else continue
    for at, worker in workers {
      if worker.reads_any(reached) { _ = linked.union(first, at) }
    }
  }

  var by_team = Map<Int, List<Worker>>()
  for i, worker in workers { by_team.get_or_insert(linked.find(i), []).push(worker) }
  by_team.values()
}

fn job_of(team: [Worker], drive_map: DriveMap, surroundings: Surroundings) -> Job {
  var commands = team.map(worker => worker.command)
  commands.dedup()
  sources = team.flat_map(worker => worker.sources)
  destinations = team.flat_map(worker => worker.destinations)
  (hazard, to_hold) = surroundings.hazard_of(
    team.map(worker => worker.status),
    has_live_source: team.any(worker => worker.has_live_source),
  )

  Job {
    id: team[0].id,
    members: team.map(worker => Member {
      id: worker.id,
      is_stopped: worker.status.is_stopped,
      has_signal: procfs.has_signal_waiting(worker.status),
      bytes_moved: worker.bytes_moved,
    }),
    command: commands.join(" | "),
    sources: drives.distinct(sources.flat_map(file => drive_map.drives_of(file.mount))),
    destinations: drives.distinct(destinations.flat_map(file => drive_map.drives_of(file.mount))),
    source_files: ids_of(sources),
    destination_files: ids_of(destinations),
    hazard,
    shells: to_hold,
  }
}
