// Finds the copies that are running, and the drives that each is using.
import graph
import ./copying
import ./drives { DriveMap, Placement }
import ./hazards { Hazard, Surroundings }
import ./ids { Drive, JobId, Pid, ProcessId }
import ./mounts { Mount }
import ./pipes
import ./procfs { Descriptor, Status }

// What the owner asked to have watched. It's every run of the programs, unless some are `chosen`.
pub data Scope {
  programs: List<Text>,
  chosen: List<ProcessId>? = none,
  placements: List<Placement> = [],
}

// The processes that have these pids now. Any that's given one of them later is a stranger.
pub fn processes_with(pids: [Pid]) -> List<ProcessId> {
  procfs.statuses().filter_map(status => status.id()).filter(id => pids.has(id.pid))
}

pub data Member { id: ProcessId, is_stopped: Bool = false, bytes_moved: Int = 0 }

// The processes that work on one copy, such as the three of an rsync or both ends of a pipeline.
// The drives are those that it has files open on at this moment. An end with no drives is either
// between two files, or has one open on something like a network file system.
pub data Job {
  id: JobId,
  members: List<Member>,
  command: Text,
  sources: List<Drive>,
  destinations: List<Drive>,
  has_source_open: Bool = false,
  has_destination_open: Bool = false,
  hazard: Hazard? = none,
}

pub fn Job.processes(self) -> List<ProcessId> {
  claim every id: ProcessId {
    result.has(id) == any member in @members { member.id == id }
  }

  @members.map(member => member.id)
}

pub fn Job.has(self, id: ProcessId) -> Bool {
  claim result == any member in @members { member.id == id }

  @members.any(member => member.id == id)
}

pub fn Job.has_drives(self) -> Bool { not @sources.is_empty() or not @destinations.is_empty() }

// Such as `attic → usb`. A dash is an end that isn't on a drive.
pub fn Job.route(self) -> Text { "{end_name(@sources)} → {end_name(@destinations)}" }

fn end_name(names: [Drive]) -> Text {
  if names.is_empty() { "-" } else { names.join("+") }
}

// One process of a copying program. A pipe is known by its inode.
data Worker {
  id: ProcessId,
  status: Status,
  command: Text,
  bytes_moved: Int,
  sources: List<Mount>,
  destinations: List<Mount>,
  reads_pipes: List<Int>,
  feeds_pipes: List<Int>,
}

// The kernel keeps only this much of a program's name.
const max_name_bytes = 15

// Returns the jobs, oldest first.
pub fn jobs(scope: Scope) -> List<Job> {
  drive_map = DriveMap(procfs.own_mounts(), scope.placements)
  everyone = procfs.statuses().sorted_by(status => (status.start_time, status.pid))
  workers = everyone
    .filter(status => scope.programs.any(name => name.first_bytes(max_name_bytes) == status.name))
    .filter_map(status => inspect(status, everyone))
  surroundings = Surroundings(everyone, workers.map(worker => worker.status))
  teams(workers)
    .filter(team => scope.chosen is not some(ids) or team.any(worker => ids.has(worker.id)))
    .map(team => job_of(team, drive_map, surroundings))
}

fn inspect(status: Status, everyone: [Status]) -> Worker? {
  id = try status.id()
  pid = id.pid
  table = try procfs.mounts_of(pid)
  command = try procfs.command_of(pid)
  arguments = command.last_items(command.size - 1)
  ends = copying.ends_of(status.name, arguments, try procfs.descriptors_of(pid), file => {
    procfs.descriptor_of(status.parent, file.number) is some(same) and same.is_same_file(file)
  })

  Worker {
    id,
    status,
    command: command.join(" "),
    bytes_moved: try procfs.bytes_moved_by(pid),
    sources: mounts_under(ends.inputs, table),
    destinations: mounts_under(ends.outputs, table),
    reads_pipes: pipes.among(ends.inputs, table),
    feeds_pipes: downstream(pipes.among(ends.outputs, table), status.group, everyone, table),
  }
}

fn mounts_under(files: [Descriptor], table: [Mount]) -> List<Mount> {
  table.filter(mount => files.any(file => file.mount_id == mount.id))
}

// The given pipes, and those that they lead to through the rest of a pipeline, such as a gzip.
fn downstream(starts: [Int], group: Int, everyone: [Status], table: [Mount]) -> List<Int> {
  if starts.is_empty() { return [] }
  relays = everyone.filter(status => status.group == group).filter_map(status => {
    streams = [try procfs.descriptor_of(status.pid, 0), try procfs.descriptor_of(status.pid, 1)]
    [input, output] = pipes.among(streams, table) else return none
    (input, output)
  })

  graph
    .reachable(starts, pipe => relays.filter(relay => relay.0 == pipe).map(relay => relay.1))
    .keys()
}

// Processes that depend on each other have to be paused together, or neither would get anywhere.
fn teams(workers: [Worker]) -> List<List<Worker>> {
  var linked = graph.UnionFind.new()
  for i, a in workers {
    for j, b in workers {
      if copying.is_helper_of(b.status, a.status)
          or a.feeds_pipes.any(pipe => b.reads_pipes.has(pipe)) {
        _ = linked.union(i, j)
      }
    }
  }

  var by_team = Map<Int, List<Worker>>()
  for i, worker in workers { by_team.get_or_insert(linked.find(i), []).push(worker) }
  by_team.values()
}

fn job_of(team: [Worker], drive_map: DriveMap, surroundings: Surroundings) -> Job {
  var commands = team.map(worker => worker.command)
  commands.dedup()
  sources = team.flat_map(worker => worker.sources)
  destinations = team.flat_map(worker => worker.destinations)
  Job {
    id: team[0].id,
    members: team.map(worker => Member {
      id: worker.id,
      is_stopped: worker.status.is_stopped,
      bytes_moved: worker.bytes_moved,
    }),
    command: commands.join(" | "),
    sources: drives.distinct(sources.flat_map(mount => drive_map.drives_of(mount))),
    destinations: drives.distinct(destinations.flat_map(mount => drive_map.drives_of(mount))),
    has_source_open: sources.any(mount => mount.holds_files()),
    has_destination_open: destinations.any(mount => mount.holds_files()),
    hazard: surroundings.hazard_of(team.map(worker => worker.status)),
  }
}
