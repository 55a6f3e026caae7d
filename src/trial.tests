const ann = JobId { pid: 100, start_time: 0 }
const bob = JobId { pid: 101, start_time: 0 }

// Runs a trial of two jobs that have these speeds, and returns its result.
fn measure(alone: (Int, Int), together: (Int, Int)) -> Int? {
  var trial = Trial(ann, bob, ["a"], 27s)
  for _ in 0..27 {
    (first, second) = match trial.part() {
      :first_alone => (alone.0, 0)
      :second_alone => (0, alone.1)
      :both => together
    }

    trial.record(1s, first, second)
  }

  trial.together_percent()
}

expect measure(alone: (100, 100), together: (20, 20)) == 40
expect measure(alone: (100, 100), together: (50, 50)) == 100
expect measure(alone: (100, 10), together: (100, 10)) == 200
expect measure(alone: (100, 100), together: (0, 0)) == 0
expect measure(alone: (100, 0), together: (50, 50)) is none

// Together they move more than the average of their speeds alone, and yet would finish later.
expect measure(alone: (100, 10), together: (60, 1)) == 70

expect is_better_apart(89) and not is_better_apart(90)

test "each job rests while the other is measured" {
  var trial = Trial(ann, bob, ["a"], 30s), resting = List<JobId?>()
  for _ in 0..3 {
    resting.push(trial.resting())
    trial.record(10s, 0, 0)
  }

  expect resting == [bob, ann, none]
}

test "a burst into the cache at the start of a part isn't counted" {
  var trial = Trial(ann, bob, ["a"], 27s)
  for second in 0..27 {
    bytes = if second % 9 < 3 { 1_000_000 * second } else { 50 }
    trial.record(1s, bytes, bytes)
  }

  expect trial.together_percent() == 200
}

test "a trial that slept through a part has no result" {
  var trial = Trial(ann, bob, ["a"], 27s)
  for _ in 0..5 { trial.record(1s, 100, 0) }
  trial.record(1m, 100, 0)
  trial.record(1s, 100, 100)
  expect trial.together_percent() is none
}
