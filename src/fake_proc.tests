// A fake /proc, for the tests to start processes in.
import file_details
import io
import system { FakeDisk }
import unix { FakeProcess, Process }
import ./procfs { Status }

const mount_table = """
  30 1 8:1 / / rw - ext4 /dev/sda1 rw
  31 30 8:17 / /b rw - ext4 /dev/sdb1 rw
  32 30 8:33 / /c rw - ext4 /dev/sdc1 rw
  33 30 8:34 / /d rw - ext4 /dev/sdc2 rw
  34 30 0:50 / /n rw - nfs4 nas:/videos rw
  35 30 0:1 / /dev rw - devtmpfs udev rw
  38 35 0:27 / /dev/pts rw - devpts devpts rw
  """

pub fn disk_with_mounts() -> FakeDisk {
  var disk = FakeDisk.new()
  disk.files["/proc/self/mountinfo"] = mount_table.bytes
  disk
}

with Fs, Disk, FileInfo, FileControl = disk_with_mounts(), Process = FakeProcess.new()

// SIGQUIT, SIGTERM, SIGTSTP, SIGTTIN and SIGTTOU.
pub const ignored_by_interactive_bash = 0x384004

pub const just_sigquit = 4

// It has no terminal, and is in the same group as every other, as when a script starts them. A
// higher pid is a later start.
pub fn plain_status(pid: Int, name: Str) -> Status {
  Status {
    pid,
    start_time: pid,
    name,
    is_stopped: false,
    is_asleep: true,
    is_fork: false,
    parent: 1,
    group: 5,
    session: 5,
    foreground_group: -1,
    blocked_signals: 0,
    ignored_signals: 0,
  }
}

// The fields that aren't in a Status are 0.
pub fn stat_line(process: Status) -> List<u8> {
  state = if process.is_stopped { "T" } else if process.is_asleep { "S" } else { "R" }
  flags = if process.is_fork { 0x400040 } else { 0x400000 }
  concat([
    "{process.pid} ({process.name}) {state} {process.parent} {process.group} {process.session} 0",
    " {process.foreground_group} {flags}{" 0".repeat(12)} {process.start_time}{" 0".repeat(9)}",
    " {process.blocked_signals} {process.ignored_signals} 0",
  ])
}

// What /proc has for the process, by path. Each word of `descriptors` is a number, < or > or = for
// both, one of the mounts / b c d n, v for /dev, t for /dev/pts, | for a pipe or s for a socket, an
// inode, and perhaps @ and a position.
pub fn files_of(
  process: Status,
  command: Str,
  descriptors: Str,
  table: Str = mount_table,
) -> List<(Text, List<u8>)> {
  folder = "/proc/{process.pid}"
  var files: List<(Text, List<u8>)> = [
    ("{folder}/stat", stat_line(process)),
    ("{folder}/cmdline", "{command} ".replace(" ", "\u{0}").into_bytes()),
    ("{folder}/io", "rchar: 0".bytes),
    ("{folder}/mountinfo", table.bytes),
  ]

  for word in descriptors.words() {
    at = word.find_in(ascii_set("<>=")) else panic("no direction")
    mount = 30 + ("/bcdnv|st".find(word[at + 1]) else panic("no such mount"))
    (inode, position) = word[at + 2..].cut('@')
    mode = "<>=".find(word[at]) else panic("it's one of those")
    info = "pos: {position else "0"}\nflags: {mode}\nmnt_id: {mount}\nino: {inode}\n"
    files.push(("{folder}/fdinfo/{word[..at]}", info.bytes))
  }

  files
}

// A fork is a process that still runs its parent's program.
pub fn start(pid: Int, command: Str, descriptors: Str, parent: Int = 1, is_fork: Bool = false) {
  process = Status { ..plain_status(pid, command.cut(' ').0), parent, is_fork }
  for (path, contents) in files_of(process, command, descriptors) { Fs.files[path] = contents }
}

pub fn status(pid: Int) -> Status { procfs.status_of(pid) else panic("{pid} was started") }

pub fn set_status(process: Status) { Fs.files["/proc/{process.pid}/stat"] = stat_line(process) }

// Of null, tty, video0 or sr0 in /dev.
pub fn inode_of(name: Str) -> Int {
  if not io.exists("/dev/sr0") {
    for device in ["video0", "tty"] { Fs.files["/dev/{device}"] = [] }
    file_details.make_pipe("/dev/sr0", 0o600)
  }

  io.stat("/dev/{name}")?.inode else panic("it's in /dev")
}
