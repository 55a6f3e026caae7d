import unix { FakeProcess, Process }
import ./fake_proc { disk_with_mounts, inode_of, set_status, start, status }
import ./survey { Scope, jobs }
import ./surveying { Few, found }

with Fs, Disk, FileInfo, FileControl = disk_with_mounts(), Process = FakeProcess.new()

test "the ends of a pipeline are one job, whatever is between them" {
  start(10, "tar c .", "1>|1 3<b1")
  start(11, "gzip", "0<|1 1>|2")
  start(12, "gunzip", "0<|2 1>|3")
  start(13, "tar x", "0<|3 3>c1")
  start(14, "tar c .", "1>|4 3<d1")
  start(15, "dd", "0<|4 1>c2")
  expect found() == ["[10, 13] /b>/c", "[14, 15] /d>/c"]
}

// How a program that isn't a copy is hooked up.
type Hookup = plainly | by_name | in_own_group | in_own_session

// One program of a pipeline, which an earlier one feeds. With no hookup it's a copy, unless it
// has to feed several.
data Stage { feeder: u8, hookup: Hookup? }

type Pipeline = List<Stage> where 1 <= it.size <= 6

// Pids count up from `first`, and each stage reads the pipe of that number. All write their errors
// to one pipe. Returns the pids of the copies.
fn start_pipeline(stages: Pipeline, first: Int) -> List<Int> {
  var copies = List<Int>()
  for at, Stage { hookup, .. } in stages {
    fed = List
      .filled_by(stages.size, n => n)
      .filter(later => later > at and Int(stages[later].feeder) % later == at)
    pid = first + at
    input = if at == 0 { "b{pid}" } else { "|{pid}" }
    var files = if hookup is some(:by_name) { "0<v1 3<{input}" } else { "0<{input}" }
    files.add(" 1>c{pid} 2>|9 63>|9")
    for n, later in fed {
      files.add(" {if n == 0 { 1 } else { 3 + n }}>|{first + later}")
    }

    is_copy = hookup is none and fed.size <= 1
    if is_copy { copies.push(pid) }
    start(pid, if is_copy { "dd" } else { "tee" }, files)
    match hookup {
      some(:in_own_group) => set_status(Status { ..status(pid), group: pid })
      some(:in_own_session) if at > 0 =>
        set_status(Status { ..status(pid), group: pid, session: pid })
      else => {}
    }
  }

  copies
}

test "the copies that share data by pipes are one job, and those that only share a log aren't" (
  first: Pipeline,
  second: Pipeline,
) {
  start(9, "cat", "0<|9 1>d1")
  expected: List<List<Int>> = [[9], start_pipeline(first, 10), start_pipeline(second, 20)]
  by_job = jobs(Scope { programs: ["cat", "dd"] })
    .map(job => job.members.map(member => Int(member.id.pid)))
  expect by_job == expected.filter(pids => not pids.is_empty())
}

test "a copy passes on what comes through it, though its output seems to be a log" {
  start(10, "cat a", "3<b1 1>|1")
  start(11, each("tar --delete b", "my-copier"), "0<|1 1>|2 2>|2 3>n1")
  start(12, "dd", "0<|2 1>c1")
  expect found(Scope { programs: ["cat", "tar", "my-copier", "dd"] }) == ["[10, 11, 12] /b>/c"]
}

test "copies aren't one job just because their script holds a pipe to each" {
  start(9, "python3", "0<v{inode_of("null")} 1>|9 3>|1 4>|2 5<|3")
  start(10, "dd", "0<|1 1>b1", parent: 9)
  start(11, "dd", "0<|2 1>c1", parent: 9)
  expect found() == ["[10] >/b", "[11] >/c"]
}

const compressor_names = """
  gzip gunzip zcat uncompress bzip2 bunzip2 bzcat xz unxz xzcat lzma unlzma lzcat zstd unzstd
  zstdcat zstdmt
  """

// What's between a copy and the file at one end. It's nothing, or some other programs and then a
// compressor, which may have opened the file itself, and may have a pipe of its own as xz does.
data Stages { others: Few, name: u8, opens_file: Bool, has_own_pipe: Bool }

// Starts the stages from the file on one of the mounts, with pids and pipes that count up from
// `first`. Returns what the copy has open at that end.
fn start_stages(stages: Stages?, first: Int, mount: Str, is_source: Bool) -> Text {
  (toward_file, toward_copy) = if is_source { ("0<", "1>") } else { ("1>", "0<") }
  Stages { others, name, opens_file, has_own_pipe } = stages else return "{toward_file}{mount}1"
  names = compressor_names.words().list()
  file = if opens_file {
    "{toward_file}d1 5{toward_file[1..]}{mount}1"
  } else {
    "{toward_file}{mount}1"
  }

  own_pipe = if has_own_pipe { "3<|{first + 9} 4>|{first + 9}" } else { "" }
  operands = if not opens_file { "" } else if is_source { " a" } else { " -o b" }
  command = "{names[Int(name) % names.size]}{operands}"
  start(first, command, "{file} {toward_copy}|{first} 2>d2 {own_pipe}")
  for at in first + 1..=first + others {
    start(at, "gpg", "{toward_file}|{at - 1} {toward_copy}|{at}")
  }

  "{toward_file}|{first + others}"
}

test "a copy has the drives at both ends of its data, whatever compresses that or its log" (
  before: Stages?,
  after: Stages?,
  log: Stages,
) {
  input = start_stages(before, 20, "b", is_source: true)
  output = start_stages(after, 30, "c", is_source: false)
  logged = start_stages(log, 40, "d", is_source: false)
  (commands, expected) = each<(List<(Text, Text)>, Text)>(
    ([("dd", "{input} {output} 2{logged[1..]}")], "[10]"),
    ([("tar xvf a", "3{input[1..]} 4{output[1..]} {logged}")], "[10]"),
    ([("cat", "{input} 1>|1"), ("tar xv", "0<|1 4{output[1..]} {logged}")], "[10, 11]"),
  )

  for at, (command, files) in commands { start(10 + at, command, files) }
  expect found() == ["{expected} /b>/c"]
}
