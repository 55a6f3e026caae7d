// Reads what /proc says about running processes.
import io
import system
import unix
import ./ids { Pid, ProcessId }
import ./mounts { Mount }

// The fields of /proc/PID/stat that matter here.
pub data Status {
  pid: Int,
  start_time: Int,
  name: Text,
  is_stopped: Bool,
  is_fork: Bool,  // It still runs the program that started it.
  parent: Int,
  group: Int,
  session: Int,
  foreground_group: Int,  // of its terminal
  ignores_ctrl_z: Bool,
}

// Process 1 has none, since it can't be part of a job.
pub fn Status.id(self) -> ProcessId? {
  ProcessId { pid: try Pid.of(@pid), start_time: @start_time }
}

pub data Descriptor {
  number: Int,
  mount_id: Int,
  inode: Int?,  // Linux has given this since 5.14.
  reads: Bool,
  writes: Bool,
  appends: Bool = false,
  is_folder: Bool = false,
}

pub fn Descriptor.is_same_file(self, other: Descriptor) -> Bool {
  @inode is not none and @inode == other.inode and @mount_id == other.mount_id
}

// A process can end between any two reads, and another user's can't be read at all. Either way
// it's not one to manage, so the functions that use this return none.
fn read(path: Path) -> List<u8>? {
  io.read(path) catch _ { none }
}

pub fn own_mounts() -> List<Mount> { mounts.parse(io.read("/proc/self/mountinfo")) }

// Every process that hasn't ended. That includes process 1, which in a container may be a shell.
pub fn statuses() -> List<Status> {
  io.list_names("/proc").filter_map(name => {
    pid = try name.parse_digits(10)
    parse_status(pid, try read("/proc/{pid}/stat"))
  })
}

pub fn mounts_of(pid: Pid) -> List<Mount>? { mounts.parse(try read("/proc/{pid}/mountinfo")) }

// The program as it was named, and then its arguments.
pub fn command_of(pid: Pid) -> List<Text>? {
  words = (try read("/proc/{pid}/cmdline")).utf8_lossy()
  words.trim_suffix("\u{0}").split(0).map(word => "{word}")
}

pub fn bytes_moved_by(pid: Pid) -> Int? { parse_bytes_moved(try read("/proc/{pid}/io")) }

// Whether it's blocked as a shell is until a child ends: in wait4 like bash, or in sigsuspend like
// dash. A kernel without symbols never says so.
pub fn is_waiting_for_child(pid: Int) -> Bool {
  place = read("/proc/{pid}/wchan") else return false
  place.starts_with("do_wait") or place.contains("sigsuspend")
}

pub fn descriptors_of(pid: Pid) -> List<Descriptor>? {
  names = io.list_names("/proc/{pid}/fdinfo") catch _ { return none }
  names.filter_map(name => descriptor_of(pid, try name.parse_digits(10)))
}

pub fn descriptor_of(pid: Int, number: Int) -> Descriptor? {
  parse_descriptor(number, try read("/proc/{pid}/fdinfo/{number}"), folder_flag())
}

// SIGTSTP is signal 20, and a set of signals has signal 1 in its lowest bit.
const ctrl_z_bit = 1 << 19
const fork_without_exec_flag = 0x40

// The name is in parentheses, and may itself have spaces and parentheses.
fn parse_status(pid: Int, line: [u8]) -> Status? {
  (front, some(back)) = line.cut_last(')') else return none
  (_, some(name)) = front.cut('(') else return none
  fields = back.words().list()
  [state, parent, group, session, _, foreground_group, flags, ..] = fields else return none
  if state == "Z" or state == "X" { return none }
  Status {
    pid,
    start_time: try fields.get(19)?.to_int(),
    name: name.utf8_lossy(),
    is_stopped: state == "T" or state == "t",
    is_fork: ((try flags.to_int()) & fork_without_exec_flag) != 0,
    parent: try parent.to_int(),
    group: try group.to_int(),
    session: try session.to_int(),
    foreground_group: try foreground_group.to_int(),
    ignores_ctrl_z: ((try fields.get(30)?.to_int()) & ctrl_z_bit) != 0,
  }
}

// No one counter follows every copy. The first two stand still during a long copy_file_range, and
// the others miss whatever doesn't reach a block device. So this takes the one that's ahead.
fn parse_bytes_moved(text: [u8]) -> Int? {
  counters = ["rchar", "wchar", "read_bytes", "write_bytes"].filter_map(name => field(text, name))
  copy counters.max()
}

const append_flag = 0o2000
const path_only_flag = 0o10000000

// O_DIRECTORY isn't the same on every processor.
fn folder_flag() -> Int {
  if unix.Process.uname(:machine) is :ok(name) and name == "aarch64" { 0o40000 } else { 0o200000 }
}

fn parse_descriptor(number: Int, text: [u8], folder_bit: Int) -> Descriptor? {
  flags = try field(text, "flags", radix: 8)
  if (flags & path_only_flag) != 0 { return none }
  Descriptor {
    number,
    mount_id: try field(text, "mnt_id"),
    inode: field(text, "ino"),
    reads: (flags & 3) != 1,
    writes: (flags & 3) != 0,
    appends: (flags & append_flag) != 0,
    is_folder: (flags & folder_bit) != 0,
  }
}

// Finds the number on a line such as `mnt_id: 32`.
fn field(text: [u8], name: Str, radix: Int = 10) -> Int? {
  for line in text.split('\n') {
    if line.cut(':') is (key, some(value)) and key == name {
      return value.trim().parse_digits(radix)
    }
  }

  none
}
