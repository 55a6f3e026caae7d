import unix { FakeProcess, Process }
import ./fake_proc { disk_with_mounts, set_status, start, status }
import ./surveying { Few, found }

with Fs, Disk, FileInfo, FileControl = disk_with_mounts(), Process = FakeProcess.new()

test "copies that only share a log are separate jobs, and other programs aren't jobs" {
  start(10, "cp", "1>|9 3<b1 4>c2")
  start(11, "cp", "1>|9 3<d1 4>d2")
  start(12, "cat", "0<|9 1>/1")
  start(13, "vlc", "3<b1")
  expect found() == ["[10] /b>/c", "[11] /d>/d", "[12] >/"]
}

test "the processes of an rsync are one job" {
  start(10, "rsync", "3<b1")
  start(11, "rsync", "0<|1", parent: 10, is_fork: true)
  start(12, "rsync", "3>c1", parent: 11, is_fork: true)
  expect found() == ["[10, 11, 12] /b>/c"]
}

// In `(cp a b & cp c d)`, dash starts the first cp and then becomes the second.
test "a copy isn't part of another just because its shell became that one" {
  start(10, "cp", "3<b1 4>b2")
  start(11, "cp", "3<c1 4>d1", parent: 10)
  expect found() == ["[10] /b>/b", "[11] /c>/d"]
}

test "a program that the owner names is one job with the copies that it starts" {
  start(10, "backup", "3<b1")
  start(11, "cp", "3<b2 4>c1", parent: 10)
  expect found(Scope { programs: ["backup", "cp"] }) == ["[10, 11] /b>/c"]
}

test "the owner says which file systems share a drive, and what to watch" {
  start(10, "cp", "3<c1 4>d1")
  start(11, "cp", "3<b1 4>d2")
  start(12, "a-very-long-nam", "3<b1 4>/1")
  placements = [Placement { drive: "old", place: "/c" }, Placement { drive: "old", place: "/d" }]
  expect found(Scope { programs: ["cp"], chosen: processes_with([10]), placements })
    == ["[10] old>old"]
  expect found(Scope { programs: ["a-very-long-name"] }) == ["[12] /b>/"]
}

// Gives the pid to a copy that has only just begun.
fn start_later(pid: Int) {
  start(pid, "cp", "3<b1 4>c1")
  set_status(Status { ..status(pid), start_time: 999 })
}

test "--pid doesn't pass to a stranger that's given the pid" {
  start(10, "cp", "3<b1 4>c1")
  scope = Scope { programs: ["cp"], chosen: processes_with([10]) }
  expect found(scope) == ["[10] /b>/c"]
  start_later(10)
  expect found(scope) == []
}

type Fate = lasts | ends | is_replaced | begins_later
type Candidates = List<(Bool, Fate)> where 1 <= it.size <= 4

test "with --pid, just the processes that had those pids at the start are ever watched" (
  candidates: Candidates,
) {
  var pids = List<Pid>(), expected = List<Text>()
  for at, (is_named, fate) in candidates {
    if is_named { pids.push(10 + at) }
    if is_named and fate is :lasts { expected.push("[{10 + at}] /b>/c") }
    if fate is not :begins_later { start(10 + at, "cp", "3<b1 4>c1") }
  }

  scope = Scope { programs: ["cp"], chosen: processes_with(pids) }
  for at, (_, fate) in candidates {
    match fate {
      :lasts => {}
      :ends => Fs.files.retain((path, _) => not path.starts_with("/proc/{10 + at}/"))
      :is_replaced | :begins_later => start_later(10 + at)
    }
  }

  expect found(scope) == expected
}

test "process 1 is never a job" {
  start(1, "cp", "3<b1 4>c1", parent: 0)
  expect found() == []
}

test "a process that can't be read is left out" {
  start(10, "cp", "3<b1 4>c1")
  Fs.denied = ["/proc/10/io"]
  expect found() == []
}

type Family = List<(Few, Few, Few)> where it.size <= 6

// Each is a program, which earlier copy its shell became, if any, and how many
// processes it has forked, one from another.
type Neighbors = List<(u8, Few, Few)> where it.size <= 5

test "copies that have nothing to do with each other are separate jobs, each with its forks" (
  neighbors: Neighbors,
) {
  programs = programs.usual_programs()
  var expected = List<List<Int>>()
  for at, (choice, parent, forks) in neighbors {
    name = programs[Int(choice) % programs.size]
    pid = 10 + at * 10
    start(pid, name, "3<b{pid}", parent: if parent < at { 10 + parent * 10 } else { 1 })
    for n in 1..=forks {
      start(pid + n, name, "4>c{pid}", parent: pid + n - 1, is_fork: true)
    }

    expected.push(List.filled_by(forks + 1, n => pid + n))
  }

  expect jobs(Scope { programs }).map(job => job.members.map(member => Int(member.id.pid)))
    == expected
}

// The proof that a copy is paused whole relies on this.
test "however processes are related, each is in just one job, with its parent and what it feeds" (
  family: Family,
) {
  for at, (parent, reads, feeds) in family {
    start(10 + at, "cat", "0<|{reads} 1>|{feeds + 2}", parent: 8 + parent * 2, is_fork: true)
  }

  by_job =
    jobs(Scope { programs: ["cat"] }).map(job => job.members.map(member => Int(member.id.pid)))
  expect by_job.flat_map(pids => pids).sorted() == List.filled_by(family.size, at => 10 + at)
  for at, (parent, reads, _) in family {
    pids = by_job.first_where(each => each.has(10 + at)) else panic("it's in a job")
    for other, (_, _, feeds) in family {
      expect pids.has(10 + other) or (10 + other != 8 + parent * 2 and feeds + 2 != reads)
    }
  }
}
