// Finds the copies that are running, and the drives that each is using.
import graph
import ./drives { DriveMap, Placement }
import ./hazards { Hazard, Surroundings }
import ./ids { Drive, FileId, JobId, Pid, ProcessId }
import ./pipes { Plumbing }
import ./procfs { Status, Wait }
import ./programs
import ./shells { Shell }
import ./workers { DataFile, Worker }

// What the owner asked to have watched. It's every run of the programs, unless some are `chosen`.
pub data Scope {
  programs: List<Text>,
  chosen: List<ProcessId>? = none,
  placements: List<Placement> = [],
}

// The processes that have these pids now. Any that's given one of them later is a stranger.
pub fn processes_with(pids: [Pid]) -> List<ProcessId> {
  procfs.statuses().filter_map(status => status.id()).filter(id => pids.has(id.pid))
}

pub data Member {
  id: ProcessId,
  is_stopped: Bool = false,
  has_signal: Bool = false,  // A key or a `kill` is waiting for it to run.
  bytes_moved: Int = 0,
}

// The files that a job, or its compressor, has open at one end of the copy, and their drives. An
// end with no drives is either between two files, or has one open on something like a network file
// system.
pub data End { drives: List<Drive> = [], files: List<FileId> = [] }

// A dash is an end that isn't on a drive.
fn End.name(self) -> Text {
  if @drives.is_empty() { "-" } else { @drives.join("+") }
}

// The processes that work on one copy, such as the three of an rsync or both ends of a pipeline.
pub data Job {
  id: JobId,
  members: List<Member>,
  command: Text,
  source: End,
  destination: End,
  hazard: Hazard? = none,
  shells: List<Shell> = [],  // those to hold if it's in the foreground, outermost first
}

pub fn Job.processes(self) -> List<ProcessId> {
  claim every id: ProcessId {
    result.has(id) == any member in @members { member.id == id }
  }

  @members.map(member => member.id)
}

pub fn Job.has(self, id: ProcessId) -> Bool {
  claim result == any member in @members { member.id == id }

  @members.any(member => member.id == id)
}

pub fn Job.has_signal(self) -> Bool {
  @members.any(member => member.has_signal) or @shells.any(shell => shell.has_signal)
}

pub fn Job.has_drives(self) -> Bool {
  not @source.drives.is_empty() or not @destination.drives.is_empty()
}

// Such as `attic → usb`.
pub fn Job.route(self) -> Text { "{@source.name()} → {@destination.name()}" }

fn Scope.watches(self, process: Status) -> Bool { @programs.any(name => process.is_named(name)) }

// Returns the jobs, oldest first. `held_shells` has what each was waiting in when it was held.
pub fn jobs(scope: Scope, held_shells: Map<ProcessId, Wait?> = Map()) -> List<Job> {
  drive_map = DriveMap(procfs.own_mounts(), scope.placements)
  everyone = procfs.statuses().sorted_by(status => (status.start_time, status.pid))
  var watched =
    everyone.filter(status => scope.watches(status)).filter_map(status => workers.inspect(status))
  compressors = everyone
    .filter(status => programs.is_compressor(status.name) and not scope.watches(status))
    .filter_map(status => workers.inspect(status))
  plumbing = Plumbing(watched, everyone)
  plumbing.add_compressed_files(edit watched, compressors)
  surroundings = Surroundings(everyone, watched.map(worker => worker.status), held_shells)
  grouped_by_job(watched, plumbing)
    .filter(members => scope.chosen is not some(ids) or members.any(worker => ids.has(worker.id)))
    .map(members => job_of(members, drive_map, surroundings))
}

// Processes that depend on each other have to be paused together, or neither would get anywhere.
fn grouped_by_job(watched: [Worker], plumbing: Plumbing) -> List<List<Worker>> {
  var linked = graph.UnionFind.new()
  var position_of = Map<Int, Int>()
  for at, worker in watched { position_of[worker.status.pid] = at }
  for at, worker in watched {
    parent = position_of.get(worker.status.parent) else continue
    if programs.is_helper_of(worker.status, watched[parent].status) { _ = linked.union(parent, at) }
  }

  for positions in plumbing.sharing_data(watched) {
    for at in positions { _ = linked.union(positions[0], at) }
  }

  var by_job = Map<Int, List<Worker>>()
  for at, worker in watched { by_job.get_or_insert(linked.find(at), []).push(worker) }
  by_job.values()
}

fn job_of(members: [Worker], drive_map: DriveMap, surroundings: Surroundings) -> Job {
  var commands = members.map(worker => worker.command)
  commands.dedup()
  (hazard, to_hold) = surroundings.hazard_of(
    members.map(worker => worker.status),
    has_live_source: members.any(worker => worker.has_live_source),
  )

  Job {
    id: members[0].id,
    members: members.map(worker => Member {
      id: worker.id,
      is_stopped: worker.status.is_stopped,
      has_signal: procfs.has_signal_waiting(worker.status),
      bytes_moved: worker.bytes_moved,
    }),
    command: commands.join(" | "),
    source: end_of(members.flat_map(worker => worker.sources), drive_map),
    destination: end_of(members.flat_map(worker => worker.destinations), drive_map),
    hazard,
    shells: to_hold,
  }
}

fn end_of(files: [DataFile], drive_map: DriveMap) -> End {
  End {
    drives: drives.distinct(files.flat_map(file => drive_map.drives_of(file.mount))),
    files: files.filter(file => file.mount.holds_files()).map(file => file.id),
  }
}
