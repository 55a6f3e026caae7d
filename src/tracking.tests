import unix { FakeProcess, Process }
import ./fake_proc { disk_with_mounts, start }
import ./ids { ProcessId }
import ./survey { Member, Scope, jobs }

with Fs, Disk, FileInfo, FileControl = disk_with_mounts(), Process = FakeProcess.new()

const megabyte = 1_000_000

// A job with a process for each of the counters.
fn look(counters: [Int], sources: [Drive] = [], destinations: [Drive] = []) -> Job {
  members = List.filled_by(counters.size, at => Member {
    id: ProcessId { pid: 100 + at, start_time: 0 },
    bytes_moved: counters[at],
  })

  Job {
    id: members[0].id,
    members,
    command: "cp",
    source: End { drives: sources },
    destination: End { drives: destinations },
  }
}

fn Tracker.run(edit self, job: Job) { @observe(job, 1s, was_paused: false, patience: 3s) }

test "a job keeps its drives between files, and gives one up when it moves to another" {
  var tracker = Tracker(look([0], ["b"], ["a"]))
  tracker.run(look([0]))
  expect tracker.drives() == ["a", "b"]
  tracker.run(look([0], sources: ["c"]))
  expect tracker.drives() == ["a", "c"]
}

test "bytes that pass through two processes count once, and a new process's past doesn't count" {
  var tracker = Tracker(look([0, 0]))
  tracker.run(look([megabyte, megabyte]))
  tracker.run(look([4 * megabyte, 4 * megabyte, 900 * megabyte]))
  expect tracker.bytes_per_second() == 2e6
}

test "a job is busy once it moves data, and until it has stood still for a while" {
  var tracker = Tracker(look([0])), busy = List<Bool>()
  for moved in [0, megabyte, megabyte, megabyte, megabyte + 100, 2 * megabyte] {
    tracker.run(look([moved]))
    busy.push(tracker.is_busy)
  }

  expect busy == [false, true, true, true, false, true]
}

test "a paused job stays busy, and its speed falls to nothing" {
  var tracker = Tracker(look([0]))
  tracker.run(look([megabyte]))
  for _ in 0..speed_samples {
    tracker.observe(look([megabyte]), 1s, was_paused: true, patience: 3s)
  }

  expect tracker.is_busy and tracker.bytes_per_second() == 0.0
}

// Looks at one process with each of these sets of files in turn, and gives its route at the end.
fn route_after(command: Str, looks: [Text]) -> Text {
  var followed: Tracker? = none
  for files in looks {
    Fs.files.retain((path, _) => not path.contains("fdinfo"))
    start(10, command, "2>v9 {files}")
    [job] = jobs(Scope { programs: [command] }) else panic("there's one job")
    var next = followed else Tracker(job)
    next.observe(job, 1s, was_paused: false, patience: 1s)
    followed = next
  }

  followed?.job.route() else ""
}

test "a copy that moves on to a network file system gives up its drive" {
  expect route_after("cp", ["3<b1 4>c1", "3<n1 4>c2"]) == "- → /c"
}

// Where a file may be open, if it is, and what that says of the copy's drive.
table Whereabouts | mount: Str | drive: Str? {
  closed          | ""         | none
  device          | "v"        | none
  first_disk      | "b"        | "/b"
  second_disk     | "c"        | "/c"
  network         | "n"        | "-"
}

type Journey = List<(Whereabouts, Whereabouts)> where 1 <= it.size <= 5

test "each end of a copy is wherever it last had a file open" (journey: Journey) {
  looks = journey.map(((from, to)) => {
    ["3<{from.mount}1", "4>{to.mount}2"].filter(word => word.size == 4).join(" ")
  })

  source = journey.last_where(look => look.0.drive is not none)?.0.drive else "-"
  destination = journey.last_where(look => look.1.drive is not none)?.1.drive else "-"
  expect route_after("cp", looks) == "{source} → {destination}"
}

test "a tar that's between two files keeps its destination, though its index is open" {
  expect route_after("tar", ["0<b1 3>d1 4>c1", "0<b1 3>d1"]) == "/b → /c+/d"
}

test "each end keeps the drive that it last had a file open on, beside files that stay open" (
  journey: Journey,
) {
  lasting = each("6<d8 7>d9", "6<n8 7>n9", "6<b8 7>c9")
  looks = journey.map(((from, to)) => {
    ["3<{from.mount}1", "4>{to.mount}2"].filter(word => word.size == 4).join(" ") + " {lasting}"
  })

  source = journey.last_where(look => look.0.drive is not none)?.0.drive else "-"
  destination = journey.last_where(look => look.1.drive is not none)?.1.drive else "-"
  (sources, destinations) = route_after("cp", looks).cut_text(" → ")
  expect source == "-" or sources.contains(source)
  expect destination == "-" or destinations?.contains(destination) == true
}
