import ./queues { job, requests_of, rota_of }

fn all_crowded() -> Rivalry { Rivalry { crowded: [["a"], ["b"], ["c"], ["d"]] } }

// The numbers of the jobs that run, in order.
fn running(rota: Rota, rivalry: Rivalry, resting: JobId? = none, ahead: [JobId] = []) -> Text {
  var numbers = List<Int>()
  for at, runs in rota.who_runs(rivalry, resting, ahead) {
    if runs { numbers.push(rota.entries[at].job.pid - 100) }
  }

  numbers.sorted().map(number => "{number}").join("")
}

fn turns(take rota: Rota, rivalry: Rivalry, count: Size, ahead: [JobId] = []) -> Text {
  var groups = List<Text>()
  for _ in 0..count {
    rota.begin_turn(rivalry, ahead: ahead)
    groups.push(running(rota, rivalry, ahead: ahead))
  }

  groups.join(" ")
}

test "six copies among four drives go two at a time" {
  expect turns(rota_of("ab ac ad bc bd cd"), all_crowded(), 6) == "05 14 23 05 14 23"
}

test "a job that needs two drives isn't starved by jobs that need one each" {
  expect turns(rota_of("a b ab"), all_crowded(), 4) == "01 2 01 2"
}

test "a job with drives of its own runs in every turn" {
  expect turns(rota_of("ab ab cd"), all_crowded(), 3) == "02 12 02"
}

test "jobs share drives that aren't crowded" {
  expect turns(rota_of("ad ad bd"), Rivalry { crowded: [["a"]] }, 2) == "02 12"
  expect turns(rota_of("ab ab ac"), Rivalry { crowded: [["a", "b"]] }, 2) == "02 12"
  expect turns(rota_of("ab ab"), Rivalry {}, 2) == "01 01"
}

test "when there are too many jobs for the limit, the overdue ones run together" {
  expect turns(rota_of("a a a a", limit: 2), all_crowded(), 5) == "0 123 0 1 23"
}

test "a waiting job fills in when its rival finishes, and keeps its place" {
  var rota = rota_of("a a a")
  rota.begin_turn(all_crowded())
  rota.update(requests_of("a a a")[1..])
  expect running(rota, all_crowded()) == "1"
  expect turns(rota, all_crowded(), 2) == "1 2"
}

test "jobs on trial have their drives to themselves" {
  rivalry = Rivalry { on_trial: [job(1), job(2)] }
  var rota = rota_of("b ab ac d")
  rota.begin_turn(rivalry)
  expect running(rota, rivalry) == "123"
  expect running(rota, rivalry, resting: job(2)) == "13"
  expect running(rota, rivalry, resting: job(1)) == "023"
}

test "a job that's put ahead has every turn that the limit leaves" {
  expect turns(rota_of("a a", limit: 3), all_crowded(), 8, [job(1)]) == "1 1 0 1 1 1 0 1"
  expect turns(rota_of("a a a", limit: 3), all_crowded(), 8, [job(2)]) == "2 2 01 2 2 2 01 2"
  expect turns(rota_of("a a", limit: 1), all_crowded(), 4, [job(1)]) == "01 1 0 1"
}

test "jobs that are put ahead take turns, and the others get the drives that are left" {
  expect turns(rota_of("ab cd ac ad bd"), all_crowded(), 4, [job(3), job(2)]) == "24 3 24 3"
}

test "a job that's put ahead fills in first" {
  var rota = rota_of("a a a")
  rota.begin_turn(all_crowded())
  expect running(rota, all_crowded(), ahead: [job(2)]) == "0"
  rota.update(requests_of("a a a")[1..])
  expect running(rota, all_crowded(), ahead: [job(2)]) == "2"
}

type Letter = a | b | c | d
type SmallLimit = Int where 1 <= it <= 6

fn words_of(jobs: [(Letter, Letter)]) -> Text {
  jobs.map(((from, to)) => "{from.name}{to.name}").join(" ")
}

test "counted from outside, no job misses more turns than the limit as jobs come and go" (
  limit: SmallLimit,
  rounds: List<List<(Letter, Letter)>>,
) {
  var rota = Rota(limit), missed = Map<JobId, Int>()
  for jobs in rounds {
    rota.update(requests_of(words_of(jobs)))
    missed.retain((id, _) => rota.find(id) is not none)
    for _ in 0..3 {
      rota.begin_turn(all_crowded())
      for at, runs in rota.who_runs(all_crowded()) {
        edit count = missed.get_or_insert(rota.entries[at].job, 0)
        count = if runs { 0 } else { count + 1 }
        expect count <= limit
      }
    }
  }
}

test "with no more jobs than the limit, a crowded drive never has two at once" (
  jobs: List<(Letter, Letter)>,
) {
  var rota = rota_of(words_of(jobs), limit: max(jobs.size, 1))
  for _ in 0..2 * jobs.size {
    rota.begin_turn(all_crowded())
    holders = rota.entries.filter(entry => entry.passed_over == 0)
    for letter in Letter.all {
      expect holders.count(entry => entry.drives.has(letter.name)) <= 1
    }
  }
}

// Each job has the turn if it's overdue, or else if no job that was picked before it is its rival.
test "overdue jobs are picked, then those put ahead and then the rest, longest wait first" (
  limit: SmallLimit,
  jobs: List<(Letter, Letter, Bool)>,
) {
  var rota = rota_of(words_of(jobs.map(each => (each.0, each.1))), limit)
  ahead = List.filled_by(jobs.size, at => at).filter(at => jobs[at].2).map(at => job(at))
  for _ in 0..12 {
    var picked = rota.entries.filter(entry => entry.passed_over == limit)
    for entry in rota.entries.sorted_by(each => (not ahead.has(each.job), -each.passed_over)) {
      if not picked.any(other => other.drives.any(drive => entry.drives.has(drive))) {
        picked.push(entry)
      }
    }

    rota.begin_turn(all_crowded(), ahead: ahead)
    holders = rota.entries.filter(entry => entry.passed_over == 0)
    expect Set.of(holders.map(entry => entry.job)) == Set.of(picked.map(entry => entry.job))
  }
}
