// Reads what /proc says about running processes.
import io
import system
import unix
import ./ids { FileId, Pid, ProcessId }
import ./mounts { Mount }

// The fields of /proc/PID/stat that matter here.
pub data Status {
  pid: Int,
  start_time: Int,
  name: Text,
  is_stopped: Bool,
  is_asleep: Bool,
  is_fork: Bool,  // It still runs the program that started it.
  parent: Int,
  group: Int,
  session: Int,
  foreground_group: Int,  // of its terminal
  blocked_signals: Int,
  ignored_signals: Int,
}

pub table Signal | number: Int {
  hup            | 1
  int            | 2
  quit           | 3
  term           | 15
  chld           | 17
  tstp           | 20
}

// A set of signals has signal 1 in its lowest bit.
fn Signal.is_in(self, set: Int) -> Bool { (set & (1 << (@number - 1))) != 0 }

pub fn Status.blocks(self, signal: Signal) -> Bool { signal.is_in(@blocked_signals) }

pub fn Status.ignores(self, signal: Signal) -> Bool { signal.is_in(@ignored_signals) }

// Whether its child is in another group of its session, as the job of a shell with job control is.
pub fn Status.controls(self, child: Status) -> Bool {
  @session == child.session and @group != child.group
}

// Whether it's in the foreground of its own terminal.
pub fn Status.has_terminal(self) -> Bool { @group == @foreground_group }

// Whether one of these is in the foreground of this process's terminal.
pub fn Status.has_given_terminal_to(self, others: [Status]) -> Bool {
  others.any(other => other.group == @foreground_group)
}

// The kernel keeps only this much of a program's name.
const max_name_bytes = 15

pub fn Status.is_named(self, name: Str) -> Bool { name.first_bytes(max_name_bytes) == @name }

pub fn Status.is_newer(self, other: Status) -> Bool {
  (@start_time, @pid) > (other.start_time, other.pid)
}

// Process 1 has none, since it can't be part of a job.
pub fn Status.id(self) -> ProcessId? {
  ProcessId { pid: try Pid.of(@pid), start_time: @start_time }
}

pub const standard_input = 0
pub const standard_output = 1
pub const standard_error = 2

pub data Descriptor {
  number: Int,
  mount_id: Int,
  inode: Int?,  // Linux has given this since 5.14.
  reads: Bool,
  writes: Bool,
  position: Int = 0,
  appends: Bool = false,
  is_folder: Bool = false,
}

pub fn Descriptor.is_same_file(self, other: Descriptor) -> Bool {
  @inode is not none and @inode == other.inode and @mount_id == other.mount_id
}

pub fn Descriptor.id(self) -> FileId { FileId { mount_id: @mount_id, inode: @inode } }

pub fn Descriptor.mount_in(self, table: [Mount]) -> read Mount? {
  table.first_where(mount => mount.id == @mount_id)
}

pub fn Descriptor.is_file(self, table: [Mount]) -> Bool { @mount_in(table)?.holds_files() == true }

// A pipe belongs to no mount that's listed. Nor does a socket, but that's open in both directions.
pub fn Descriptor.is_pipe(self, table: [Mount]) -> Bool {
  @reads != @writes and @mount_in(table) is none
}

// A process can end between any two reads, and another user's can't be read at all. Either way
// it's not one to manage, so the functions that use this return none.
fn read(path: Path) -> List<u8>? {
  io.read(path) catch _ { none }
}

pub fn own_mounts() -> List<Mount> { mounts.parse(io.read("/proc/self/mountinfo")) }

pub fn own_pid() -> Int? {
  (try read("/proc/self/stat")).words().first()?.parse_digits(10)
}

// Every process that hasn't ended. That includes process 1, which in a container may be a shell.
pub fn statuses() -> List<Status> {
  io.list_names("/proc").filter_map(name => status_of(try name.parse_digits(10)))
}

pub fn status_of(pid: Int) -> Status? { parse_status(pid, try read("/proc/{pid}/stat")) }

// Whether it's stopped, and so can't act on a Ctrl-C, Ctrl-\, Ctrl-Z or plain `kill` that has come.
pub fn has_signal_waiting(process: Status) -> Bool {
  process.is_stopped
    and signals_due_to(process).any(signal => signal is :int | :quit | :tstp | :term)
}

// The signals that it has been sent, and will act on as soon as it runs.
pub fn signals_due_to(process: Status) -> List<Signal> {
  text = read("/proc/{process.pid}/status") else return []

  // One set is the main thread's own. The real-time signals are left out, as they overflow an Int.
  sets =
    ["SigPnd", "ShdPnd"].filter_map(name => value_of(text, name)?.last_items(8).parse_digits(16))
  Signal.all.filter(signal => {
    sets.any(set => signal.is_in(set))
      and not process.blocks(signal)
      and not process.ignores(signal)
  })
}

pub fn mounts_of(pid: Int) -> List<Mount>? { mounts.parse(try read("/proc/{pid}/mountinfo")) }

// The program as it was named, and then its arguments.
pub fn command_of(pid: Int) -> List<Text>? {
  words = (try read("/proc/{pid}/cmdline")).utf8_lossy()
  words.trim_suffix("\u{0}").split(0).map(word => "{word}")
}

pub fn bytes_moved_by(pid: Pid) -> Int? { parse_bytes_moved(try read("/proc/{pid}/io")) }

// What a process is blocked in: wait4, sigsuspend, a read from a pipe or a terminal, or a poll.
pub type Wait = for_child | for_signal | on_pipe | on_terminal | polling

// It's none for anything else, and on a kernel without symbols.
pub fn wait_of(pid: Int) -> Wait? {
  place = try read("/proc/{pid}/wchan")
  if place.starts_with("do_wait") { return :for_child }
  if place.contains("sigsuspend") { return :for_signal }
  if place.contains("pipe_read") { return :on_pipe }
  if place == "wait_woken" or place == "n_tty_read" { return :on_terminal }
  if place.contains("select") or place.contains("poll") { return :polling }
  none
}

// The descriptor and the size of the read that it's blocked in. Only a process that may trace it
// can see these.
pub fn pending_read_of(pid: Int) -> (Int, Int)? {
  call = try read("/proc/{pid}/syscall")
  numbers = call.words().filter_map(word => word.strip_prefix("0x")?.parse_digits(16))
  [descriptor, _, size, ..] = numbers else return none
  (descriptor, size)
}

// What it's blocked in, and the children that it has meanwhile, oldest first. It's none if the
// process stirred between those two reads, as a script does between two commands. Starting or
// reaping a child changes its counts of page faults.
pub fn wait_and_children_of(pid: Int, known_wait: Wait?) -> (Wait, List<Int>)? {
  before = try read("/proc/{pid}/stat")
  wait = try (known_wait else wait_of(pid))
  children = try read("/proc/{pid}/task/{pid}/children")
  if read("/proc/{pid}/stat") != before { return none }
  (wait, children.words().filter_map(word => word.parse_digits(10)))
}

pub fn descriptors_of(pid: Int) -> List<Descriptor>? {
  names = io.list_names("/proc/{pid}/fdinfo") catch _ { return none }
  names.filter_map(name => descriptor_of(pid, try name.parse_digits(10)))
}

pub fn descriptor_of(pid: Int, number: Int) -> Descriptor? {
  parse_descriptor(number, try read("/proc/{pid}/fdinfo/{number}"), folder_flag())
}

// The inodes of those in the process's network.
pub fn udp_sockets_of(pid: Int) -> List<Int> {
  ["udp", "udp6"].flat_map(name => {
    table = read("/proc/{pid}/net/{name}") else return []
    table.split('\n').filter_map(line => line.words().get(9)?.parse_digits(10))
  })
}

const fork_without_exec_flag = 0x40

// The name is in parentheses, and may itself have spaces and parentheses.
fn parse_status(pid: Int, line: [u8]) -> Status? {
  (front, some(back)) = line.cut_last(')') else return none
  (_, some(name)) = front.cut('(') else return none
  fields = back.words().list()
  [state, parent, group, session, _, foreground_group, flags, ..] = fields else return none
  if state == "Z" or state == "X" { return none }
  Status {
    pid,
    start_time: try fields.get(19)?.to_int(),
    name: name.utf8_lossy(),
    is_stopped: state == "T" or state == "t",
    is_asleep: state == "S",
    is_fork: ((try flags.to_int()) & fork_without_exec_flag) != 0,
    parent: try parent.to_int(),
    group: try group.to_int(),
    session: try session.to_int(),
    foreground_group: try foreground_group.to_int(),
    blocked_signals: try fields.get(29)?.to_int(),
    ignored_signals: try fields.get(30)?.to_int(),
  }
}

// No one counter follows every copy. The first two stand still during a long copy_file_range, and
// the others miss whatever doesn't reach a block device. So this takes the one that's ahead.
fn parse_bytes_moved(text: [u8]) -> Int? {
  counters = ["rchar", "wchar", "read_bytes", "write_bytes"].filter_map(name => field(text, name))
  copy counters.max()
}

const append_flag = 0o2000
const path_only_flag = 0o10000000

// O_DIRECTORY isn't the same on every processor.
fn folder_flag() -> Int {
  if unix.Process.uname(:machine) is :ok(name) and name == "aarch64" { 0o40000 } else { 0o200000 }
}

fn parse_descriptor(number: Int, text: [u8], folder_bit: Int) -> Descriptor? {
  flags = try field(text, "flags", radix: 8)
  if (flags & path_only_flag) != 0 { return none }
  Descriptor {
    number,
    mount_id: try field(text, "mnt_id"),
    inode: field(text, "ino"),
    reads: (flags & 3) != 1,
    writes: (flags & 3) != 0,
    position: field(text, "pos") else 0,
    appends: (flags & append_flag) != 0,
    is_folder: (flags & folder_bit) != 0,
  }
}

// Finds the number on a line such as `mnt_id: 32`.
fn field(text: [u8], name: Str, radix: Int = 10) -> Int? {
  value_of(text, name)?.parse_digits(radix)
}

fn value_of(text: [u8], name: Str) -> [u8]? {
  for line in text.split('\n') {
    if line.cut(':') is (key, some(value)) and key == name { return value.trim() }
  }

  none
}
