import file_details
import io
import unix { FakeProcess, Process }
import ./fake_proc {
  disk_with_mounts, ignored_by_interactive_bash, just_sigquit, plain_status, set_status, start,
  status,
}
import ./hazards { Obstacle }
import ./programs
import ./tracking { Tracker }

with Fs, Disk, FileInfo, FileControl = disk_with_mounts(), Process = FakeProcess.new()

fn found(scope: Scope = Scope { programs: programs.usual_programs() }) -> List<Text> {
  jobs(scope).map(job => {
    "{job.members.map(member => member.id.pid)} {job.source.drives.join("+")}>{job.destination.drives.join("+")}"
  })
}

test "copies that only share a log are separate jobs, and other programs aren't jobs" {
  start(10, "cp", "1>|9 3<b1 4>c2")
  start(11, "cp", "1>|9 3<d1 4>d2")
  start(12, "cat", "0<|9 1>/1")
  start(13, "vlc", "3<b1")
  expect found() == ["[10] /b>/c", "[11] /d>/d", "[12] >/"]
}

test "nohup, which sends errors to standard output, doesn't hide a destination" {
  start(10, "cat 1.dv 2.dv", "1>c1 2>c1 3<b1")
  start(11, "tar cf - .", "1>|1 2>|1 3<b2")
  start(12, "tar xf -", "0<|1 3>d1")
  expect found() == ["[10] /b>/c", "[11, 12] /b>/d"]
}

test "a tar that's between two files isn't copying to its log" {
  start(10, "tar -xvf tapes.tar", "1>/1 3<b1")
  expect found() == ["[10] /b>"]
}

// Commands that copy from /b to /c, with the descriptors that they do it by. 3 and 4 are for one
// file after another, and the rest stay open.
const usages: List<(Text, Text)> = [
  ("cp -v a b", "3<b1 4>c1"),
  ("mv a b", "3<b1 4>c1"),
  ("rsync -av a b", "3<b1 4>c1"),
  ("ddrescue a b", "8<b1 9>c1"),
  ("dd if=a", "0<b1 1>c1"),
  ("dd if=a of=b", "0<b1 1>c1"),
  ("cat a b", "3<b1 1>c1"),
  ("cat -u", "0<b1 1>c1"),
  ("cat a -", "0<b1 1>c1"),
  ("pv", "0<b1 1>c1"),
  ("tar cf - a", "3<b1 1>c1"),
  ("tar -C x -c -T -", "3<b1 1>c1"),
  ("tar --create a", "3<b1 1>c1"),
  ("tar --cre a", "3<b1 1>c1"),
  ("tar fcv x.tar a", "3<b1 9>c1"),
  ("tar gcf snap - a", "3<b1 1>c1"),
  ("tar -cf- a", "3<b1 1>c1"),
  ("tar -c --file - a", "3<b1 1>c1"),
  ("tar -c --file=- a", "3<b1 1>c1"),
  ("tar -cv --file=x.tar a", "3<b1 9>c1"),
  ("tar xv", "0<b1 4>c1"),
  ("tar -xv -f - --files-from list", "0<b1 4>c1"),
  ("tar -xv -Cclips -- -c", "0<b1 4>c1"),
  ("tar -xvfclips.tar", "8<b1 4>c1"),
  ("tar --extract --verbose --checkpoint --file a.tar clips", "8<b1 4>c1"),
  ("tar -xOf a.tar", "8<b1 1>c1"),
  ("tar x --to-stdout", "0<b1 1>c1"),
  ("cpio -oH newc", "3<b1 1>c1"),
  ("cpio -ovO x.cpio", "3<b1 9>c1"),
  ("cpio -iv -Hodc", "0<b1 4>c1"),
  ("cpio -i -F x.cpio", "8<b1 4>c1"),
  ("cpio -i --to-stdout", "0<b1 1>c1"),
  ("cpio -pdv copies", "3<b1 4>c1"),
]

test "a copy's drives are those of its data, wherever its other streams lead" {
  (command, data) = each(usages)
  closed = each("", "3", "4", "34")
  var open = data.words().filter(word => not closed.has(word[0])).map(word => "{word}")
  output = data.words().first_where(word => word[0] == '1') else "1>d2"
  if not data.contains("0<") { open.push("0<d1") }
  open.append([output, each("2>d3", "2{output[1..]}")])
  start(10, command, open.join(" "))

  source = if open.any(word => word.ends_with("b1")) { "/b" } else { "" }
  destination = if open.any(word => word.ends_with("c1")) { "/c" } else { "" }
  expect found() == ["[10] {source}>{destination}"]
}

// Something else that a process has open, such as a lock, a list or the pipe to its log.
data Extra { writes: Bool, is_pipe: Bool, is_high: Bool }

type Extras = List<Extra> where it.size <= 2

fn words_for(extras: Extras) -> Text {
  var words = ""
  for at, Extra { writes, is_pipe, is_high } in extras {
    words.add(" {if is_high { 63 - at } else { 6 + at }}{if writes { ">" } else { "<" }}")
    words.add("{if is_pipe { "|" } else { "d" }}{90 + at}")
  }

  words
}

fn is_one_job_across(scope: Scope = Scope { programs: programs.usual_programs() }) -> Bool {
  jobs(scope) is [job] and job.source.drives.has("/b") and job.destination.drives.has("/c")
}

test "the drives of a copy's data count, whatever else it has open" (extras: Extras) {
  (command, data) = each(usages + [("my-copier", "0<b1@900 1>c1@900"), ("my-copier", "3<b1 4>c1")])
  start(10, command, "0<d1 1>d2 2>d3 {data} {words_for(extras)}")
  expect is_one_job_across(Scope { programs: programs.usual_programs() + ["my-copier"] })
}

test "so do those at the ends of a pipeline, whatever else each part has open" (
  extras: [Extras; 3],
) {
  parts = each<[(Text, Text); 3]>(
    [("gzip -d", "0<b1 1>|1"), ("dd", "0<|1 1>|2"), ("xz", "0<|2 1>c1")],
    [("tar c .", "3<b1 1>|1"), ("pv", "0<|1 1>|2"), ("tar x", "0<|2 4>c1")],
    [("zcat a", "3<b1 1>|1"), ("my-copier", "0<|1 1>|2"), ("zstd -o b", "0<|2 4>c1")],
  )

  for at, (command, data) in parts { start(10 + at, command, "{data} {words_for(extras[at])}") }
  expect is_one_job_across(Scope { programs: programs.usual_programs() + ["my-copier"] })
}

test "the processes of an rsync are one job" {
  start(10, "rsync", "3<b1")
  start(11, "rsync", "0<|1", parent: 10, is_fork: true)
  start(12, "rsync", "3>c1", parent: 11, is_fork: true)
  expect found() == ["[10, 11, 12] /b>/c"]
}

// In `(cp a b & cp c d)`, dash starts the first cp and then becomes the second.
test "a copy isn't part of another just because its shell became that one" {
  start(10, "cp", "3<b1 4>b2")
  start(11, "cp", "3<c1 4>d1", parent: 10)
  expect found() == ["[10] /b>/b", "[11] /c>/d"]
}

test "a program that the owner names is one job with the copies that it starts" {
  start(10, "backup", "3<b1")
  start(11, "cp", "3<b2 4>c1", parent: 10)
  expect found(Scope { programs: ["backup", "cp"] }) == ["[10, 11] /b>/c"]
}

test "the ends of a pipeline are one job, whatever is between them" {
  start(10, "tar c .", "1>|1 3<b1")
  start(11, "gzip", "0<|1 1>|2")
  start(12, "gunzip", "0<|2 1>|3")
  start(13, "tar x", "0<|3 3>c1")
  start(14, "tar c .", "1>|4 3<d1")
  start(15, "dd", "0<|4 1>c2")
  expect found() == ["[10, 13] /b>/c", "[14, 15] /d>/c"]
}

// How a program that isn't a copy is hooked up.
type Hookup = plainly | by_name | in_own_group | in_own_session

// One program of a pipeline, which an earlier one feeds. With no hookup it's a copy, unless it
// has to feed several.
data Stage { feeder: u8, hookup: Hookup? }

type Pipeline = List<Stage> where 1 <= it.size <= 6

// Pids count up from `first`, and each stage reads the pipe of that number. All write their errors
// to one pipe. Returns the pids of the copies.
fn start_pipeline(stages: Pipeline, first: Int) -> List<Int> {
  var copies = List<Int>()
  for at, Stage { hookup, .. } in stages {
    fed = List
      .filled_by(stages.size, n => n)
      .filter(later => later > at and Int(stages[later].feeder) % later == at)
    pid = first + at
    input = if at == 0 { "b{pid}" } else { "|{pid}" }
    var files = if hookup is some(:by_name) { "0<v1 3<{input}" } else { "0<{input}" }
    files.add(" 1>c{pid} 2>|9 63>|9")
    for n, later in fed {
      files.add(" {if n == 0 { 1 } else { 3 + n }}>|{first + later}")
    }

    is_copy = hookup is none and fed.size <= 1
    if is_copy { copies.push(pid) }
    start(pid, if is_copy { "dd" } else { "tee" }, files)
    match hookup {
      some(:in_own_group) => set_status(Status { ..status(pid), group: pid })
      some(:in_own_session) if at > 0 =>
        set_status(Status { ..status(pid), group: pid, session: pid })
      else => {}
    }
  }

  copies
}

test "the copies that share data by pipes are one job, and those that only share a log aren't" (
  first: Pipeline,
  second: Pipeline,
) {
  start(9, "cat", "0<|9 1>d1")
  expected: List<List<Int>> = [[9], start_pipeline(first, 10), start_pipeline(second, 20)]
  teams = jobs(Scope { programs: ["cat", "dd"] })
    .map(job => job.members.map(member => Int(member.id.pid)))
  expect teams == expected.filter(team => not team.is_empty())
}

test "a copy passes on what comes through it, though its output seems to be a log" {
  start(10, "cat a", "3<b1 1>|1")
  start(11, each("tar --delete b", "my-copier"), "0<|1 1>|2 2>|2 3>n1")
  start(12, "dd", "0<|2 1>c1")
  expect found(Scope { programs: ["cat", "tar", "my-copier", "dd"] }) == ["[10, 11, 12] /b>/c"]
}

test "copies aren't one job just because their script holds a pipe to each" {
  start(9, "python3", "0<v{inode_of("null")} 1>|9 3>|1 4>|2 5<|3")
  start(10, "dd", "0<|1 1>b1", parent: 9)
  start(11, "dd", "0<|2 1>c1", parent: 9)
  expect found() == ["[10] >/b", "[11] >/c"]
}

const compressor_names = """
  gzip gunzip zcat uncompress bzip2 bunzip2 bzcat xz unxz xzcat lzma unlzma lzcat zstd unzstd
  zstdcat zstdmt
  """

// What's between a copy and the file at one end. It's nothing, or some other programs and then a
// compressor, which may have opened the file itself, and may have a pipe of its own as xz does.
data Stages { others: Few, name: u8, opens_file: Bool, has_own_pipe: Bool }

// Starts the stages from the file on one of the mounts, with pids and pipes that count up from
// `first`. Returns what the copy has open at that end.
fn start_stages(stages: Stages?, first: Int, mount: Str, is_source: Bool) -> Text {
  (toward_file, toward_copy) = if is_source { ("0<", "1>") } else { ("1>", "0<") }
  Stages { others, name, opens_file, has_own_pipe } = stages else return "{toward_file}{mount}1"
  names = compressor_names.words().list()
  file = if opens_file {
    "{toward_file}d1 5{toward_file[1..]}{mount}1"
  } else {
    "{toward_file}{mount}1"
  }

  own_pipe = if has_own_pipe { "3<|{first + 9} 4>|{first + 9}" } else { "" }
  operands = if not opens_file { "" } else if is_source { " a" } else { " -o b" }
  command = "{names[Int(name) % names.size]}{operands}"
  start(first, command, "{file} {toward_copy}|{first} 2>d2 {own_pipe}")
  for at in first + 1..=first + others {
    start(at, "gpg", "{toward_file}|{at - 1} {toward_copy}|{at}")
  }

  "{toward_file}|{first + others}"
}

test "a copy has the drives at both ends of its data, whatever compresses that or its log" (
  before: Stages?,
  after: Stages?,
  log: Stages,
) {
  input = start_stages(before, 20, "b", is_source: true)
  output = start_stages(after, 30, "c", is_source: false)
  logged = start_stages(log, 40, "d", is_source: false)
  (commands, expected) = each<(List<(Text, Text)>, Text)>(
    ([("dd", "{input} {output} 2{logged[1..]}")], "[10]"),
    ([("tar xvf a", "3{input[1..]} 4{output[1..]} {logged}")], "[10]"),
    ([("cat", "{input} 1>|1"), ("tar xv", "0<|1 4{output[1..]} {logged}")], "[10, 11]"),
  )

  for at, (command, files) in commands { start(10 + at, command, files) }
  expect found() == ["{expected} /b>/c"]
}

// What a copy may read, as the mode and mount of its descriptor, and the name in /dev whose inode
// it has. The fake has no block device, so a pipe stands in for one.
table Source     | opening: Str | twin: Str | can_wait: Bool {
  video_file     | "<b"         | "video0"  | true
  pipe           | "<|"         | "video0"  | true
  null           | "<v"         | "null"    | true
  disc           | "<v"         | "sr0"     | true
  tcp            | "=s"         | "null"    | true
  udp            | "=s"         | "video0"  | false
  udp6           | "=s"         | "tty"     | false
  camera         | "<v"         | "video0"  | false
  keyboard       | "<v"         | "tty"     | false
  other_terminal | "<t"         | "null"    | false
}

fn Source.hazard(self) -> Hazard? {
  if @can_wait { none } else { :live_source }
}

fn inode_of(name: Str) -> Int {
  if not io.exists("/dev/sr0") {
    for device in ["video0", "tty"] { Fs.files["/dev/{device}"] = [] }
    file_details.make_pipe("/dev/sr0", 0o600)
  }

  io.stat("/dev/{name}")?.inode else panic("it's in /dev")
}

// Starts it on the terminal of the shell 9, which is its input unless the source is.
fn start_reading(pid: Int, command: Str, source: Source, number: Str, files: Str) {
  start(9, "bash", "0=t99 1=t99 2=t99")
  input = "{number}{source.opening}{inode_of(source.twin)}"
  start(pid, command, "0=t99 1=t99 2=t99 {input} {files}", parent: 9)
  for (name, inode) in [("udp", inode_of("video0")), ("udp6", inode_of("tty"))] {
    row = "  70: 0100007F:0046 00000000:0000 07 0:0 00:0 0  70  0 {inode} 2 0 70"
    Fs.files["/proc/{pid}/net/{name}"] = "sl local_address\n{row}\n".bytes
  }
}

fn hazards_found() -> List<Hazard?> {
  jobs(Scope { programs: programs.usual_programs() + ["my-copier"] }).map(job => job.hazard)
}

test "a copy is at risk just when its source can't wait, however it reads that" {
  (command, data) = each(usages + [("my-copier", "0<b1 1>c1"), ("my-copier", "3<b1 4>c1")])
  (input, output) = (data[..1], data[5..])
  source = each(Source.all)

  // The usual programs can't open a socket, though they may be given one.
  if source.opening[0] == '=' and input != "0" and command != "my-copier" { return }
  start_reading(10, command, source, input, "{output} {each("", "2>d3", "6<d4 7>d5")}")
  expect hazards_found() == [source.hazard()]
}

test "so is a whole pipeline, whether a copy or a compressor reads the source" {
  source = each(Source.all)
  start_reading(10, each("cat", "gzip"), source, "0", "1>|81")
  start(11, "gpg", "0<|81 1>|82")
  start(12, "dd", "0<|82 1>c1")
  expect hazards_found() == [source.hazard()]
}

test "a recording in the foreground has no shells to hold" {
  start_under(["xterm", "bash"])
  Fs.files["/proc/20/fdinfo/3"] = "flags: 0\nmnt_id: 35\nino: {inode_of("video0")}\n".bytes
  expect hazard_and_shells() == (:live_source, [])
}

test "a program that the owner names may open a device both ways, and that may be its terminal" {
  (name, hazard) = each<(Text, Hazard?)>(("video0", :live_source), ("tty", none))
  start(10, "my-copier", "3=v{inode_of(name)} 4>c1")
  expect hazards_found() == [hazard]
}

test "the branches of a tee that reads a device are one job" {
  start_reading(10, "tee", :camera, "0", "1>|81 3>|82")
  start(11, "dd", "0<|81 1>b1")
  start(12, "dd", "0<|82 1>c1")
  expect found() == ["[11, 12] >/b+/c"]
}

test "merely having a terminal isn't a risk, even between two files" {
  (command, data) = each(usages + [("tar -rf x.tar a", "3<b1 9=c1"), ("my-copier", "3<b1 4>c1")])
  if not data.starts_with("3") { return }
  start_reading(10, command, :video_file, "3", "{data} {each("", "2>d3")}")
  _ = Fs.files.swap_remove("/proc/10/fdinfo/3")
  expect hazards_found() == [none]
}

test "a file that flock holds for a copy isn't one of its drives" {
  start(9, "flock", "3</7")
  start(10, "cp", "3</7 4<b1 5>c1", parent: 9)
  expect found() == ["[10] /b>/c"]
}

test "a source counts though the parent has opened it too, by the same number" {
  start(9, "python3", "3<b1")
  start(10, "cp", "3<b1@900 4>c1", parent: 9)
  expect found() == ["[10] /b>/c"]
}

test "the log of a program that the owner names doesn't count, as it's so much shorter" {
  start(10, "my-copier", "0<d1@20 1>d2@900 2>{each("d2", "v1")} 3<b1 4>c1")
  Fs.files["/proc/10/io"] = "rchar: 1000000".bytes
  expect found(Scope { programs: ["my-copier"] }) == ["[10] /b>/c"]
}

test "the owner says which file systems share a drive, and what to watch" {
  start(10, "cp", "3<c1 4>d1")
  start(11, "cp", "3<b1 4>d2")
  start(12, "a-very-long-nam", "3<b1 4>/1")
  placements = [Placement { drive: "old", place: "/c" }, Placement { drive: "old", place: "/d" }]
  expect found(Scope { programs: ["cp"], chosen: processes_with([10]), placements })
    == ["[10] old>old"]
  expect found(Scope { programs: ["a-very-long-name"] }) == ["[12] /b>/"]
}

// Gives the pid to a copy that has only just begun.
fn start_later(pid: Int) {
  start(pid, "cp", "3<b1 4>c1")
  set_status(Status { ..status(pid), start_time: 999 })
}

test "--pid doesn't pass to a stranger that's given the pid" {
  start(10, "cp", "3<b1 4>c1")
  scope = Scope { programs: ["cp"], chosen: processes_with([10]) }
  expect found(scope) == ["[10] /b>/c"]
  start_later(10)
  expect found(scope) == []
}

type Fate = lasts | ends | is_replaced | begins_later
type Candidates = List<(Bool, Fate)> where 1 <= it.size <= 4

test "with --pid, just the processes that had those pids at the start are ever watched" (
  candidates: Candidates,
) {
  var pids = List<Pid>(), expected = List<Text>()
  for at, (is_named, fate) in candidates {
    if is_named { pids.push(10 + at) }
    if is_named and fate is :lasts { expected.push("[{10 + at}] /b>/c") }
    if fate is not :begins_later { start(10 + at, "cp", "3<b1 4>c1") }
  }

  scope = Scope { programs: ["cp"], chosen: processes_with(pids) }
  for at, (_, fate) in candidates {
    match fate {
      :lasts => {}
      :ends => Fs.files.retain((path, _) => not path.starts_with("/proc/{10 + at}/"))
      :is_replaced | :begins_later => start_later(10 + at)
    }
  }

  expect found(scope) == expected
}

// Has the process lead a group of its own on a terminal, and be interactive if it's bash.
fn put_on_terminal(pid: Int, name: Str, parent: Int, foreground_group: Int) {
  set_status(Status {
    ..plain_status(pid, name),
    parent,
    group: pid,
    session: 1,
    foreground_group,
    ignored_signals: if name == "bash" { ignored_by_interactive_bash } else { 0 },
  })
}

test "a foreground copy is known as one if its shell is process 1 or can't be read" {
  shell = each(1, 9)
  start(10, "cp", "3<b1 4>c1")
  put_on_terminal(10, "cp", shell, foreground_group: 10)
  put_on_terminal(shell, "bash", 0, foreground_group: 10)
  is_hidden = each(false, true)
  if is_hidden { Fs.denied = ["/proc/{shell}/stat"] }

  // The shell 9 has a parent that can't be seen.
  obstacle: Obstacle = if is_hidden or shell == 9 { :hidden_parent } else { :protected_shell }
  expect jobs(Scope { programs: ["cp"] }).map(job => job.hazard) == [:cannot_hold(obstacle)]
}

// Starts the copy 20 under these, of which the first is the parent of a terminal's session. Each
// has a group of its own, and each bash is waiting.
fn start_under(names: [Text], foreground_group: Int = 20) {
  start(10, names[0], "", parent: 0)
  for at in 1..names.size {
    start(10 + at, names[at], "")
    put_on_terminal(10 + at, names[at], 9 + at, foreground_group)
    Fs.files["/proc/{10 + at}/wchan"] = "do_wait".bytes
  }

  start(20, "cp", "3<b1 4>c1")
  put_on_terminal(20, "cp", 9 + names.size, foreground_group)
}

fn hazard_and_shells() -> (Hazard?, List<Int>) {
  [job] = jobs(Scope { programs: ["cp"] }) else panic("there's one job")
  (job.hazard, job.shells.map(shell => Int(shell.id.pid)))
}

test "a foreground copy comes with each shell that's waiting, from the outside in" {
  start_under(["xterm", "bash", "bash", "bash"], foreground_group: each(20, 13))
  expect hazard_and_shells() == (:in_foreground, [11, 12, 13])
}

test "a held shell is still in the wait that it was held in" {
  start_under(["xterm", "bash"], foreground_group: 11)
  set_status(Status { ..status(11), is_stopped: true, is_asleep: false })
  Fs.files["/proc/11/wchan"] = "do_signal_stop".bytes
  (wait, hazard) = each<(Wait, Hazard)>((:for_child, :in_foreground), (:on_pipe, :busy_shell))
  var held_shells = Map<ProcessId, Wait?>()
  held_shells[ProcessId { pid: 11, start_time: 11 }] = wait
  expect jobs(Scope { programs: ["cp"] }, held_shells).map(job => job.hazard) == [hazard]
}

test "no shell is held if it or the copy is directly under a program that would meddle" {
  name = each("tmux", "screen", "sudo", "su", "runuser", "script", "nsenter")
  start_under(
    each<List<Text>>(
      [name],
      [name, "bash"],
      [name, "bash", "bash"],
      ["xterm", "bash", name, "bash"],
    )
  )
  expect hazard_and_shells() == (:cannot_hold(:under(name)), [])
}

test "tmux and screen are known by the names of their servers" {
  (server, name) = each(("tmux: server", "tmux"), ("SCREEN", "screen"))
  start_under(["xterm", "bash"])
  set_status(Status { ..status(10), name: server })
  expect hazard_and_shells() == (:cannot_hold(:under(name)), [])
}

test "a shell isn't held if that would be unsafe, or if it's waiting for something else" {
  // The script 12 has job control, and is in the background unless it has a command of its own.
  start_under(["xterm", "bash", "sh"], foreground_group: 30)
  Fs.files["/proc/12/task/12/children"] = each("20 ", "20 30 ").bytes
  expect hazard_and_shells() == (:cannot_hold(:distracted_shell), [])
}

test "a shell that has become this program isn't held" {
  start_under(["xterm", "bash"])
  Fs.files["/proc/self/stat"] = Fs.files["/proc/11/stat"]
  expect hazard_and_shells() == (:cannot_hold(:distracted_shell), [])
}

test "process 1 is never a job" {
  start(1, "cp", "3<b1 4>c1", parent: 0)
  expect found() == []
}

// Looks at one process with each of these sets of files in turn, and gives its route at the end.
fn route_after(command: Str, looks: [Text]) -> Text {
  var followed: Tracker? = none
  for files in looks {
    Fs.files.retain((path, _) => not path.contains("fdinfo"))
    start(10, command, "2>v9 {files}")
    [job] = jobs(Scope { programs: [command] }) else panic("there's one job")
    var next = followed else Tracker(job)
    next.observe(job, 1s, was_paused: false, patience: 1s)
    followed = next
  }

  followed?.job.route() else ""
}

test "a copy that moves on to a network file system gives up its drive" {
  expect route_after("cp", ["3<b1 4>c1", "3<n1 4>c2"]) == "- → /c"
}

// Where a file may be open, if it is, and what that says of the copy's drive.
table Whereabouts | mount: Str | drive: Str? {
  closed          | ""         | none
  device          | "v"        | none
  first_disk      | "b"        | "/b"
  second_disk     | "c"        | "/c"
  network         | "n"        | "-"
}

type Journey = List<(Whereabouts, Whereabouts)> where 1 <= it.size <= 5

test "each end of a copy is wherever it last had a file open" (journey: Journey) {
  looks = journey.map(((from, to)) => {
    ["3<{from.mount}1", "4>{to.mount}2"].filter(word => word.size == 4).join(" ")
  })

  source = journey.last_where(look => look.0.drive is not none)?.0.drive else "-"
  destination = journey.last_where(look => look.1.drive is not none)?.1.drive else "-"
  expect route_after("cp", looks) == "{source} → {destination}"
}

test "a tar that's between two files keeps its destination, though its index is open" {
  expect route_after("tar", ["0<b1 3>d1 4>c1", "0<b1 3>d1"]) == "/b → /c+/d"
}

test "each end keeps the drive that it last had a file open on, beside files that stay open" (
  journey: Journey,
) {
  lasting = each("6<d8 7>d9", "6<n8 7>n9", "6<b8 7>c9")
  looks = journey.map(((from, to)) => {
    ["3<{from.mount}1", "4>{to.mount}2"].filter(word => word.size == 4).join(" ") + " {lasting}"
  })

  source = journey.last_where(look => look.0.drive is not none)?.0.drive else "-"
  destination = journey.last_where(look => look.1.drive is not none)?.1.drive else "-"
  (sources, destinations) = route_after("cp", looks).cut_text(" → ")
  expect source == "-" or sources.contains(source)
  expect destination == "-" or destinations?.contains(destination) == true
}

test "a process that can't be read is left out" {
  start(10, "cp", "3<b1 4>c1")
  Fs.denied = ["/proc/10/io"]
  expect found() == []
}

type Few = Int where 0 <= it <= 3
type Family = List<(Few, Few, Few)> where it.size <= 6

// Each is a program, which earlier copy its shell became, if any, and how many
// processes it has forked, one from another.
type Neighbors = List<(u8, Few, Few)> where it.size <= 5

test "copies that have nothing to do with each other are separate jobs, each with its forks" (
  neighbors: Neighbors,
) {
  programs = programs.usual_programs()
  var expected = List<List<Int>>()
  for at, (choice, parent, forks) in neighbors {
    name = programs[Int(choice) % programs.size]
    pid = 10 + at * 10
    start(pid, name, "3<b{pid}", parent: if parent < at { 10 + parent * 10 } else { 1 })
    for n in 1..=forks {
      start(pid + n, name, "4>c{pid}", parent: pid + n - 1, is_fork: true)
    }

    expected.push(List.filled_by(forks + 1, n => pid + n))
  }

  expect jobs(Scope { programs }).map(job => job.members.map(member => Int(member.id.pid)))
    == expected
}

// The proof that a copy is paused whole relies on this.
test "however processes are related, each is in just one job, with its parent and what it feeds" (
  family: Family,
) {
  for at, (parent, reads, feeds) in family {
    start(10 + at, "cat", "0<|{reads} 1>|{feeds + 2}", parent: 8 + parent * 2, is_fork: true)
  }

  teams =
    jobs(Scope { programs: ["cat"] }).map(job => job.members.map(member => Int(member.id.pid)))
  expect teams.flat_map(team => team).sorted() == List.filled_by(family.size, at => 10 + at)
  for at, (parent, reads, _) in family {
    team = teams.first_where(each => each.has(10 + at)) else panic("it's in a job")
    for other, (_, _, feeds) in family {
      expect team.has(10 + other) or (10 + other != 8 + parent * 2 and feeds + 2 != reads)
    }
  }
}

// Puts the process in the group of the script 9, which the shell 8 started.
fn start_in_script(pid: Int, name: Str, parent: Int, ignored: Int) {
  start(pid, name, "0<v1 3<b{pid}", parent)
  set_status(Status {
    ..status(pid),
    group: min(pid, 9),
    session: 8,
    foreground_group: 9,
    ignored_signals: ignored,
  })
}

test "bash is known to be in `wait` though its last rsync catches SIGINT, if the kernel says enough" {
  start_in_script(8, "bash", parent: 1, ignored: ignored_by_interactive_bash)
  start_in_script(9, "backup.sh", parent: 8, ignored: just_sigquit)
  for pid in [10, 11] {
    start_in_script(pid, "rsync", parent: 9, ignored: just_sigquit)
  }

  Fs.files["/proc/9/wchan"] = "do_wait".bytes
  Fs.files["/proc/9/task/9/children"] = "10 11 ".bytes
  scope = Scope { programs: ["rsync"] }
  expect jobs(scope).map(job => job.hazard) == [none, none]

  Fs.denied = [each("/proc/9/wchan", "/proc/9/task/9/children", "/proc/8/stat")]
  expect jobs(scope).map(job => job.hazard) == [:hang_up, :hang_up]
}
