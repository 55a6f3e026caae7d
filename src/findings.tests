import ./queues { rota_of }

fn Findings.next(self, queue: Rota) -> Text {
  chosen = @next_trial(queue, 30s) else return "nothing"
  "{chosen.first.pid} and {chosen.second.pid} on {chosen.drives.join("")}"
}

test "each set of shared drives is measured once" {
  queue = rota_of("ad bd cd ae f")
  var findings = Findings()
  expect findings.next(queue) == "100 and 101 on d"
  findings.add(["d"], 180, 30s)
  expect findings.next(queue) == "100 and 103 on a"
  findings.add(["a"], 40, 30s)
  expect findings.next(queue) == "nothing" and findings.crowded() == [["a"]]
}

test "a crowded drive settles a larger set, and a roomy one doesn't" {
  var findings = Findings()
  findings.add(["a"], 180, 30s)
  expect findings.next(rota_of("ab ab")) == "100 and 101 on ab"
  findings.add(["b"], 40, 30s)
  expect findings.next(rota_of("ab ab")) == "nothing"
}

test "a trial isn't held beside an overdue job" {
  expect Findings().next(rota_of("ab ac cd", limit: 1)) == "nothing"

  var queue = rota_of("ab ac de", limit: 1)
  queue.give_turn(queue.entries[1].job)
  expect Findings().next(queue) == "100 and 101 on a"
}

test "an overdue job doesn't begin a trial by resting" {
  var queue = rota_of("ab ac de", limit: 1)
  expect Findings().next(queue) == "nothing"
  queue.give_turn(queue.entries[0].job)
  expect Findings().next(queue) == "101 and 100 on a"
}

test "findings expire, and an unclear one separates nobody and goes first" {
  var findings = Findings()
  findings.add(["a"], 40, 30s)
  findings.add(["b"], none, 30s)
  expect findings.crowded() == [["a"]]
  for (wait, left) in [(299s, 2), (1s, 1), (25m, 0)] {
    findings.pass_time(wait)
    findings.forget_expired()
    expect findings.all.size == left
  }
}

test "each set of drives has its own count of trials cut short, until it gets any finding" {
  var findings = Findings()
  for drives in ["a", "a b", "b", "a", "a b", "b"] {
    findings.note_cut_short(drives.words().map(word => "{word}"), 30s)
  }

  expect findings.all == []
  findings.add(["a"], each<Int?>(40, 180, none), 30s)
  findings.pass_time(30m)
  findings.forget_expired()
  for _ in 0..2 { findings.note_cut_short(["a"], 30s) }
  findings.note_cut_short(["a", "b"], 30s)
  expect findings.all == [
    Finding {
      drives: ["a", "b"],
      together_percent: none,
      time_left: 300s,
      load: OutsideLoad {},
      least_time_left: 300s,
    },
  ]
}

table Outcome      | percent: Int? {
  better_apart     | 40
  fine_together    | 180
  unclear          | none
  cut_short_thrice | none
}

table DriveSet | names: Str {
  a            | "a"
  b            | "b"
  both         | "a b"
}

test "a result's life goes by how many in a row have been unclear for just those drives" (
  results: List<(DriveSet, Outcome)>,
) {
  var findings = Findings()
  for at, (set, outcome) in results {
    drives = set.names.words().map(word => "{word}")
    if outcome is :cut_short_thrice {
      for _ in 0..3 { findings.note_cut_short(drives, 1s) }
    } else {
      findings.add(drives, outcome.percent, 1s)
    }

    so_far = results[..at + 1].filter(result => result.0 == set).reversed()
    in_a_row = so_far.find_where(result => result.1.percent is not none) else so_far.size
    expected = match in_a_row {
      1 => 10s
      2 => 20s
      3 => 40s
      else => 60s
    }

    expect findings.all.map(finding => finding.time_left) == [expected]
    findings.pass_time(1h)
    findings.forget_expired()
  }
}
