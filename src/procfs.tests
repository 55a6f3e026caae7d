import system { FakeDisk }
import unix { FakeProcess, Process }
import ./fake_proc { ignored_by_interactive_bash }

with Fs, Disk, FileInfo, FileControl = FakeDisk.new(), Process = FakeProcess.new()

// This is a real line, so that the parser isn't only checked against the fake's own.
fn stat(name: Str, state: Str) -> List<u8> {
  concat([
    "7 ({name}) {state} 5 7 3 34816 9 4194304 134 0 0 0 0 0 0 0 20 0 1 0 11186 2990080 410",
    " 18446744073709551615 1 2 3 0 0 0 65536 {ignored_by_interactive_bash} 1266761467 1 0 0 17 0 0 0 0 0 0\n",
  ])
}

test "a process can't pass off its name as other fields" {
  expect parse_status(7, stat("a) T 1 (b", "D")) == Status {
    pid: 7,
    start_time: 11186,
    name: "a) T 1 (b",
    is_stopped: false,
    is_asleep: false,
    is_fork: false,
    parent: 5,
    group: 7,
    session: 3,
    foreground_group: 9,
    blocked_signals: 0x10000,
    ignored_signals: ignored_by_interactive_bash,
  }
}

test "zombies and processes that have just ended aren't listed" {
  Fs.files["/proc/1/stat"] = stat("init", "S")
  Fs.files["/proc/7/stat"] = stat("cp", "T")
  Fs.files["/proc/8/stat"] = stat("cp", "Z")
  Fs.files["/proc/9/io"] = []
  Fs.files["/proc/uptime"] = []
  expect statuses().map(status => (status.pid, status.is_stopped)) == [(1, false), (7, true)]
}

test "a signal that's blocked or ignored isn't due" {
  Fs.files["/proc/7/stat"] = stat("cp", "T")
  Fs.files["/proc/7/status"] = "SigPnd:\t0000000000000001\nShdPnd:\t8000000000090002\n".bytes
  expect signals_due_to(status_of(7) else panic("it's there")) == [:hup, :int]
}

test "a descriptor says how its file was opened" {
  for number, flags in ["0100000", "02102001", "0300000", "010200000"] {
    Fs.files["/proc/7/fdinfo/{number}"] =
      concat(["pos:\t0\nflags:\t{flags}\nmnt_id:\t32\nino:\t9\n"])
  }

  file = Descriptor { number: 0, mount_id: 32, inode: 9, reads: true, writes: false }
  expect descriptors_of(7) == [
    file,
    Descriptor { ..file, number: 1, reads: false, writes: true, appends: true },
    Descriptor { ..file, number: 2, is_folder: true },
  ]
  expect descriptors_of(8) is none
}

test "a command's arguments needn't be UTF-8" {
  Fs.files["/proc/7/cmdline"] = ['c', 'p', 0, 0xff, 0]
  expect command_of(7) == ["cp", "\u{fffd}"]
}

expect parse_bytes_moved("rchar: 5\nwchar: 4\nsyscr: 999\nread_bytes: 0\nwrite_bytes: 80\n") == 80
expect parse_bytes_moved("") is none

test "no text makes a parser panic" (text: List<u8>) {
  _ = parse_status(7, text)
  _ = parse_descriptor(3, text, 0o200000)
  _ = parse_bytes_moved(text)
  _ = mounts.parse(text)
}
