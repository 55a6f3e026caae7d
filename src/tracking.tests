import ./ids { ProcessId }
import ./survey { Member }

const megabyte = 1_000_000

// A job with a process for each of the counters.
fn look(counters: [Int], sources: [Drive] = [], destinations: [Drive] = []) -> Job {
  members = List.filled_by(counters.size, at => Member {
    id: ProcessId { pid: 100 + at, start_time: 0 },
    bytes_moved: counters[at],
  })

  Job {
    id: members[0].id,
    members,
    command: "cp",
    source: End { drives: sources },
    destination: End { drives: destinations },
  }
}

fn Tracker.run(edit self, job: Job) { @observe(job, 1s, was_paused: false, patience: 3s) }

test "a job keeps its drives between files, and gives one up when it moves to another" {
  var tracker = Tracker(look([0], ["b"], ["a"]))
  tracker.run(look([0]))
  expect tracker.drives() == ["a", "b"]
  tracker.run(look([0], sources: ["c"]))
  expect tracker.drives() == ["a", "c"]
}

test "bytes that pass through two processes count once, and a new process's past doesn't count" {
  var tracker = Tracker(look([0, 0]))
  tracker.run(look([megabyte, megabyte]))
  tracker.run(look([4 * megabyte, 4 * megabyte, 900 * megabyte]))
  expect tracker.bytes_per_second() == 2e6
}

test "a job is busy once it moves data, and until it has stood still for a while" {
  var tracker = Tracker(look([0])), busy = List<Bool>()
  for moved in [0, megabyte, megabyte, megabyte, megabyte + 100, 2 * megabyte] {
    tracker.run(look([moved]))
    busy.push(tracker.is_busy)
  }

  expect busy == [false, true, true, true, false, true]
}

test "a paused job stays busy, and its speed falls to nothing" {
  var tracker = Tracker(look([0]))
  tracker.run(look([megabyte]))
  for _ in 0..speed_samples {
    tracker.observe(look([megabyte]), 1s, was_paused: true, patience: 3s)
  }

  expect tracker.is_busy and tracker.bytes_per_second() == 0.0
}
