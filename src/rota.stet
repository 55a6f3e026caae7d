// Decides which jobs run in each turn. It knows nothing of processes or of time.
import ./ids { Drive, JobId }

// How many turns in a row a job may be passed over.
pub type Limit = Int where it >= 1

pub data Request { job: JobId, drives: List<Drive> }

// `passed_over` counts the turns in a row that the job hasn't had, including the current one, so
// it's 0 for a job that has the current turn.
pub data Entry { job: JobId, drives: List<Drive>, passed_over: Int }

// What's kept of a job that has to be left running for the moment.
pub data Place { passed_over: Int, has_run_all_turn: Bool }

// The reasons to keep jobs apart.
pub data Rivalry {
  // Each item is a set of drives. Two jobs that both use all of one set do better apart.
  crowded: List<List<Drive>> = [],
  // These jobs are being measured, and so need their drives to themselves.
  on_trial: List<JobId> = [],
}

pub fn share_a_drive(a: Entry, b: Entry) -> Bool {
  claim result == any drive in a.drives { b.drives.has(drive) }

  a.drives.any(drive => b.drives.has(drive))
}

pub fn Rivalry.separates(self, a: Entry, b: Entry) -> Bool {
  share_a_drive(a, b)
    and (@on_trial.has(a.job)
      or @on_trial.has(b.job)
      or @crowded.any(set => set.all(drive => a.drives.has(drive) and b.drives.has(drive))))
}

// Says for each entry whether it runs. Those that are `entitled` do. Then so does each of the jobs
// that are put `ahead`, and then each of the others, in order, unless a rival of it is running.
fn admit(entries: [Entry], entitled: [Bool], rivalry: Rivalry, ahead: [JobId]) -> List<Bool> {
  require entitled.size == entries.size
  claim result.size == entries.size
  claim every i in 0..entries.size {
    if entitled[i] { result[i] }
  }

  claim waits_only_for_rivals(entries, result, rivalry)
  claim every i in 0..entries.size {
    result[i] or gives_way(entries, i, result, entitled, rivalry, ahead)
  }

  claim keeps_rivals_apart(entries, result, entitled, rivalry)

  var runs: List<Bool> = copy entitled
  for at, entry in entries {
    invariant keeps_rivals_apart(entries, runs, entitled, rivalry)
    invariant every i in 0..entries.size {
      if i < at and ahead.has(entries[i].job) {
        runs[i] or gives_way(entries, i, runs, entitled, rivalry, ahead)
      } else {
        runs[i] == entitled[i]
      }
    }

    if ahead.has(entry.job) and not has_running_rival(entry, entries, runs, rivalry) {
      runs[at] = true
    }
  }

  for at, entry in entries {
    // This goes on from where the first loop left off, with every job that's put ahead settled.
    invariant keeps_rivals_apart(entries, runs, entitled, rivalry)
    invariant every i in 0..entries.size {
      if i < at or ahead.has(entries[i].job) {
        runs[i] or gives_way(entries, i, runs, entitled, rivalry, ahead)
      } else {
        runs[i] == entitled[i]
      }
    }

    if not has_running_rival(entry, entries, runs, rivalry) { runs[at] = true }
  }

  runs
}

fn has_running_rival(entry: Entry, entries: [Entry], runs: [Bool], rivalry: Rivalry) -> Bool {
  require runs.size == entries.size

  any other in 0..entries.size { runs[other] and rivalry.separates(entry, entries[other]) }
}

pub spec fn waits_only_for_rivals(entries: [Entry], runs: [Bool], rivalry: Rivalry) -> Bool {
  runs.size == entries.size and every i in 0..entries.size {
    runs[i] or any j in 0..entries.size { runs[j] and rivalry.separates(entries[i], entries[j]) }
  }
}

// Two rivals only run together if both are entitled to.
spec fn keeps_rivals_apart(
  entries: [Entry],
  runs: [Bool],
  entitled: [Bool],
  rivalry: Rivalry,
) -> Bool {
  runs.size == entries.size and entitled.size == entries.size and every i in 0..entries.size {
    every j in 0..entries.size {
      if i != j and runs[i] and runs[j] and rivalry.separates(entries[i], entries[j]) {
        entitled[i] and entitled[j]
      }
    }
  }
}

// A rival of the entry at `i` runs, and is entitled to or is picked before it.
spec fn gives_way(
  entries: [Entry],
  i: Int,
  runs: [Bool],
  entitled: [Bool],
  rivalry: Rivalry,
  ahead: [JobId],
) -> Bool {
  runs.size == entries.size
    and entitled.size == entries.size
    and 0 <= i < entries.size
    and any j in 0..entries.size {
      runs[j]
        and rivalry.separates(entries[i], entries[j])
        and (entitled[j] or is_picked_before(entries, j, i, ahead))
    }
}

// Jobs that are put ahead come before the rest, and otherwise the queue's order decides.
pub spec fn is_picked_before(entries: [Entry], i: Int, j: Int, ahead: [JobId]) -> Bool {
  0 <= i < entries.size
    and 0 <= j < entries.size
    and if ahead.has(entries[i].job) == ahead.has(entries[j].job) {
      i < j
    } else {
      ahead.has(entries[i].job)
    }
}

// The jobs that compete for drives, with the one that has waited longest first.
pub type Rota {
  pub readonly limit: Limit,
  pub readonly entries: List<Entry> = [],
  // These have left the queue and may be back. They're still counted, until they've run for a whole
  // turn.
  pub readonly aside: Map<JobId, Place> = Map(),
}
  // No job is passed over more than the set number of turns.
  claim every entry in @entries { 0 <= entry.passed_over <= @limit }
  claim every _, place in @aside { 0 <= place.passed_over <= @limit }
  claim has_each_job_once(@entries)
  claim every entry in @entries { not @aside.has(entry.job) }

pub spec fn has_each_job_once(entries: [Entry]) -> Bool {
  every i, a in entries {
    every j, b in entries { i == j or a.job != b.job }
  }
}

// It has no job that the other hasn't, and each has the same drives.
pub spec fn Rota.has_jobs_of(self, other: Rota) -> Bool {
  every entry in @entries {
    any earlier in other.entries { earlier.job == entry.job and earlier.drives == entry.drives }
  }
}

// No count has changed, unless that job has been given the turn.
pub spec fn Rota.is_in_turn_of(self, earlier: Rota) -> Bool {
  identical(@aside, earlier.aside)
    and every entry in @entries { entry.passed_over == 0 or earlier.entries.has(entry) }
}

// Each job has the turn, or has been passed over once more.
pub spec fn Rota.is_turn_after(self, earlier: Rota) -> Bool {
  has_counted_places(@aside, earlier.aside, earlier.limit) and every entry in @entries {
    entry.passed_over == 0 or any before in earlier.entries {
      before.job == entry.job and entry.passed_over == before.passed_over + 1
    }
  }
}

pub spec fn Rota.has_turn(self, job: JobId) -> Bool {
  any entry in @entries { entry.job == job and entry.passed_over == 0 }
}

pub fn Rota.new(limit: Limit) -> Rota { Rota { limit } }

pub fn Rota.find(self, job: JobId) -> read Entry? {
  @entries.first_where(entry => entry.job == job)
}

// Replaces the jobs with these, and keeps the places of those that are `set_aside`. One that was
// here already keeps its count, and a newcomer has missed the start of this turn, which counts as
// being passed over once.
pub fn Rota.update(edit self, requests: [Request], set_aside: [JobId] = []) {
  claim every entry in @entries {
    (any earlier in old @entries {
      earlier.job == entry.job and earlier.passed_over == entry.passed_over
    })
      or (entry.passed_over == (old self).count_on_arrival(entry.job)
        and every earlier in old @entries { earlier.job != entry.job })
  }

  claim every entry in @entries {
    requests.has(Request { job: entry.job, drives: entry.drives })
  }

  claim every request in requests {
    any entry in @entries { entry.job == request.job }
  }

  claim every job in set_aside {
    (any request in requests { request.job == job }) or @aside.get(job) == (old self).place_of(job)
  }

  var entries = List<Entry>()
  for at, entry in @entries {
    // The old entries have each job once, and each is kept at most once.
    invariant has_each_job_once(entries)
    invariant every kept in entries {
      any i in 0..at { @entries[i].job == kept.job }
    }

    request = requests.first_where(each => each.job == entry.job) else continue
    entries.push(Entry { ..entry, drives: request.drives })
  }

  for at, request in requests {
    invariant every i, each in requests {
      if i < at or @entries.any(earlier => earlier.job == each.job) {
        entries.any(kept => kept.job == each.job)
      }
    }

    invariant every entry in entries {
      requests.has(Request { job: entry.job, drives: entry.drives })
        and ((any earlier in @entries {
          earlier.job == entry.job and earlier.passed_over == entry.passed_over
        })
          or (entry.passed_over == @count_on_arrival(entry.job)
            and every earlier in @entries { earlier.job != entry.job }))
    }

    if not entries.any(entry => entry.job == request.job) {
      passed_over = @count_on_arrival(request.job)
      entries.push(Entry { job: request.job, drives: request.drives, passed_over })
    }
  }

  places = @places_of(set_aside.filter(job => not requests.any(request => request.job == job)))
  @entries = longest_wait_first(entries, @aside)
  @aside = places
}

pub fn Rota.count_on_arrival(self, job: JobId) -> Int { @aside.get(job)?.passed_over else 1 }

// What's kept of the job if it's set aside now.
pub fn Rota.place_of(self, job: JobId) -> Place? {
  claim every entry in @entries {
    if entry.job == job {
      result == Place { passed_over: entry.passed_over, has_run_all_turn: false }
    }
  }

  claim (any entry in @entries { entry.job == job }) or result == @aside.get(job)

  entry = @find(job) else return @aside.get(job)
  Place { passed_over: entry.passed_over, has_run_all_turn: false }
}

fn Rota.places_of(self, jobs: [JobId]) -> Map<JobId, Place> {
  claim every job: JobId {
    result.get(job) == if jobs.has(job) { @place_of(job) } else { none }
  }

  var places = Map<JobId, Place>()
  for job in jobs {
    if @place_of(job) is some(place) { places[job] = place }
  }

  places
}

// One that has been aside goes ahead of its equals, since it may have been owed this turn.
fn longest_wait_first(entries: [Entry], aside: Map<JobId, Place>) -> List<Entry> {
  claim is_permutation(result, entries)
  claim if has_each_job_once(entries) { has_each_job_once(result) }

  entries.sorted_by(entry => (-entry.passed_over, not aside.has(entry.job)))
}

pub fn Rota.is_overdue(self, entry: Entry) -> Bool { entry.passed_over >= @limit }

// Gives the new turn to the jobs that are overdue or on trial, and to as many others as fit,
// beginning with those that are put `ahead`. One that begins by `resting` has its drives kept for
// it, but is passed over until `give_turn`, since the turn may end before it has run.
pub fn Rota.begin_turn(edit self, rivalry: Rivalry, resting: JobId? = none, ahead: [JobId] = []) {
  proved require every entry in @entries {
    if resting == entry.job { not @is_overdue(entry) }
  }

  claim every entry in @entries {
    if resting == entry.job { entry.passed_over > 0 }
  }

  claim @has_jobs_of(old self) and @limit == old @limit
  claim @is_turn_after(old self)

  // Each job either has the new turn or has been counted as passed over once more.
  claim @entries.size == (old @entries).size
  claim every earlier in old @entries {
    any entry in @entries {
      entry.job == earlier.job
        and (entry.passed_over == 0 or entry.passed_over == earlier.passed_over + 1)
    }
  }

  // A job is only passed over for a rival that's overdue, is on trial or is picked before it.
  claim every i, earlier in old @entries {
    resting == earlier.job or @has_turn(earlier.job) or any j, rival in old @entries {
      rivalry.separates(earlier, rival)
        and (resting == rival.job or @has_turn(rival.job))
        and (rival.passed_over >= @limit
          or rivalry.on_trial.has(rival.job)
          or is_picked_before(old @entries, j, i, ahead))
    }
  }

  entitled = @entries.map(entry => @is_overdue(entry) or rivalry.on_trial.has(entry.job))
  runs = admit(@entries, entitled, rivalry, ahead)
  counted = List.filled_by(@entries.size, at => Entry {
    ..@entries[at],
    passed_over: if runs[at] and resting != @entries[at].job {
      0
    } else {
      @entries[at].passed_over + 1
    },
  })

  @entries = longest_wait_first(counted, @aside)
  @aside = counted_on(@aside, @limit)
}

// A turn has begun. A place is only given up by a job that ran for all of the last one.
pub spec fn has_counted_places(
  now: Map<JobId, Place>,
  earlier: Map<JobId, Place>,
  limit: Limit,
) -> Bool {
  (every job, _ in now { earlier.has(job) }) and every job, before in earlier {
    if now.get(job) is some(place) {
      place.passed_over == if before.passed_over >= limit { 0 } else { before.passed_over + 1 }
    } else {
      before.has_run_all_turn
    }
  }
}

// A job that's aside may be back at any moment, so it's only given a turn when it's overdue.
fn counted_on(aside: Map<JobId, Place>, limit: Limit) -> Map<JobId, Place> {
  claim has_counted_places(result, aside, limit)

  var places = Map<JobId, Place>()
  for job, place in aside {
    if place.has_run_all_turn { continue }
    passed_over = if place.passed_over < limit { place.passed_over + 1 } else { 0 }
    places[job] = Place { passed_over, has_run_all_turn: true }
  }

  places
}

// Gives the rest of this turn to a job that began it by resting, if it's still here.
pub fn Rota.give_turn(edit self, job: JobId) {
  claim @has_jobs_of(old self) and identical(@aside, old @aside)
  claim every entry in @entries { entry.job != job or entry.passed_over == 0 }

  // No job is dropped or added, and no other job's count changes.
  claim @entries.size == (old @entries).size
  claim every earlier in old @entries {
    @entries.has(earlier)
      or (earlier.job == job and @entries.has(Entry { ..earlier, passed_over: 0 }))
  }

  claim every entry in @entries { entry.job == job or (old @entries).has(entry) }

  at = @entries.find_where(entry => entry.job == job) else return
  entry = @entries.remove(at)
  @entries.push(Entry { ..entry, passed_over: 0 })
}

// Says for each entry whether it runs now. Those that have the turn do, apart from one that's
// `resting` while its partner is measured alone. Others fill in where drives have come free,
// beginning with those that are put `ahead`, which doesn't cost them their place.
pub fn Rota.who_runs(
  self,
  rivalry: Rivalry,
  resting: JobId? = none,
  ahead: [JobId] = [],
) -> List<Bool> {
  claim result.size == @entries.size
  claim every i, entry in @entries {
    if entry.passed_over == 0 and resting != entry.job { result[i] }
  }

  claim waits_only_for_rivals(@entries, result, rivalry)

  // Rivals only run together if both have the turn, and fill in by the order of picking.
  claim every i, a in @entries {
    every j, b in @entries {
      if i != j and result[i] and result[j] and rivalry.separates(a, b) {
        a.passed_over == 0 and b.passed_over == 0
      }
    }
  }

  claim every i, entry in @entries {
    result[i] or any j, rival in @entries {
      result[j]
        and rivalry.separates(entry, rival)
        and (rival.passed_over == 0 or is_picked_before(@entries, j, i, ahead))
    }
  }

  // Whatever the rivalry says, a job only waits while another one is using one of its drives.
  claim every i, entry in @entries {
    result[i] or any j, other in @entries {
      result[j] and any drive in entry.drives { other.drives.has(drive) }
    }
  }

  entitled = @entries.map(entry => entry.passed_over == 0 and resting != entry.job)
  admit(@entries, entitled, rivalry, ahead)
}
