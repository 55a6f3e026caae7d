// The terms that the planner's claims use. They're part of what's claimed, so read them with it.
part of planner

// What holds between any two steps. Above all, no turn or trial has outlasted its time.
pub spec fn Planner.is_sound(self) -> Bool { 0s <= @turn_age < @rules.turn and @is_consistent() }

// The queue has the owner's limit. A trial runs on the turn's clock, and on drives with no finding.
pub spec fn Planner.is_consistent(self) -> Bool {
  @queue.limit == @rules.max_wait
    and if @on_trial is some(current) {
      not @known.has_finding(current.drives)
        and current.length == @rules.turn
        and current.age == @turn_age
        and (any entry in @queue.entries { entry.job == current.first })
        and (any entry in @queue.entries { entry.job == current.second })
        and every entry in @queue.entries {
          if entry.job == current.second and @turn_age < @rules.turn / 3 { entry.passed_over > 0 }
        }
    }
}

// A job that has the turn only waits in the middle third of it, while its partner is measured.
pub spec fn Planner.rests_for_a_third(self) -> Bool {
  every entry in @queue.entries {
    if entry.passed_over == 0 and @is_waiting(entry.job) {
      @rules.turn / 3 <= @turn_age < @rules.turn * 2 / 3
    }
  }
}

// Each job that's waiting has been passed over this many more times than it had been.
pub spec fn Planner.has_counted(self, earlier: Rota, turns: Int) -> Bool {
  every i, entry in @queue.entries {
    every before in earlier.entries {
      if before.job == entry.job and not @who_runs()[i] {
        entry.passed_over == before.passed_over + turns
      }
    }
  }
}

// Either the same turn goes on, and is older by all of `elapsed`, or a new one has just begun.
pub spec fn Planner.follows(self, earlier: Planner, elapsed: Duration) -> Bool {
  @rules == earlier.rules
    and ((@turn_age == earlier.turn_age + elapsed and @has_counted(earlier.queue, 0))
      or (@turn_age == 0s and @has_counted(earlier.queue, 1)))
}

pub spec fn Planner.is_waiting(self, job: JobId) -> Bool {
  opaque

  claim if result {
    any entry in @queue.entries { entry.job == job }
  }

  any i, entry in @queue.entries { entry.job == job and not @who_runs()[i] }
}

// The two share a drive, and one of them is being measured or their drives are better used apart.
pub spec fn Planner.has_reason_to_part(self, a: Entry, b: Entry) -> Bool {
  (any drive in a.drives { b.drives.has(drive) })
    and ((@on_trial is some(current)
        and any job in [current.first, current.second] { job == a.job or job == b.job })
      or any finding in @known.all {
        finding.is_better_apart()
          and every drive in finding.drives { a.drives.has(drive) and b.drives.has(drive) }
      })
}

pub spec fn Planner.is_on_trial(self, job: JobId) -> Bool {
  @on_trial is some(current) and (job == current.first or job == current.second)
}

// A turn has begun. Each marked job has it, is being measured, or shares a drive with one that's
// being measured, or that has the turn and is marked or had reached the limit.
pub spec fn Planner.has_put_marked_first(self, earlier: Rota) -> Bool {
  every entry in earlier.entries {
    if @marked.has(entry.job) and not @queue.has_turn(entry.job) and not @is_on_trial(entry.job) {
      any rival in earlier.entries {
        (any drive in entry.drives { rival.drives.has(drive) })
          and (@is_on_trial(rival.job)
            or (@queue.has_turn(rival.job)
              and (@marked.has(rival.job) or rival.passed_over >= earlier.limit)))
      }
    }
  }
}

// Each team is what there is to pause for a job that has to wait, and each such job has a team.
pub spec fn Planner.has_waiting_processes(self, teams: [Team]) -> Bool {
  (every team in teams {
    any id, followed in @trackers { @is_waiting(id) and @rules.is_team_of(team, followed.job) }
  })
    and every id, followed in @trackers {
      if @is_waiting(id) {
        any team in teams { @rules.is_team_of(team, followed.job) }
      }
    }
}

// It has a tracker for each of these jobs, and for no other.
pub spec fn Planner.has_seen(self, jobs: [Job]) -> Bool {
  (every job in jobs { @trackers.has(job.id) }) and every id, followed in @trackers {
    any job in jobs { job.id == id and followed.has_seen(job) }
  }
}

// Each job in the queue may be paused, and is there with all of its drives and no others.
pub spec fn Planner.has_valid_queue(self, pauses: Pauses) -> Bool {
  every entry in @queue.entries {
    @trackers.get(entry.job) is some(followed)
      and followed.is_busy
      and may_be_queued(entry.drives, followed.job, pauses, @rules)
  }
}

pub spec fn may_be_queued(drives: [Drive], job: Job, pauses: Pauses, rules: Rules) -> Bool {
  may_be_paused(job, pauses, rules) and every drive: Drive {
    drives.has(drive) == (job.source.drives.has(drive) or job.destination.drives.has(drive))
  }
}

// Each paused process of a busy job was in that same job at the last look, so the job's wait covers
// the process's.
pub spec fn Planner.keeps_members(self, earlier: Planner, pauses: Pauses) -> Bool {
  every id, followed in @trackers {
    every member in followed.job.members {
      if followed.is_busy and pauses.held.has(member.id) {
        earlier.trackers.get(id) is some(before) and before.job.has(member.id)
      }
    }
  }
}

// Each job that's back from being aside, or is aside now, has the turn or has been passed over this
// many more times than it had been. It only loses its place by running for all of a turn.
pub spec fn Planner.has_kept_places(self, earlier: Rota, turns: Int) -> Bool {
  (every entry in @queue.entries {
    if earlier.aside.get(entry.job) is some(before) {
      entry.passed_over == 0 or entry.passed_over == before.passed_over + turns
    }
  })
    and every job, reason in @exempt {
      if reason is :at_risk(_) | :signaled and earlier.place_of(job) is some(before) {
        if @queue.aside.get(job) is some(place) {
          place.passed_over == 0 or place.passed_over == before.passed_over + turns
        } else {
          turns == 1 and before.has_run_all_turn
        }
      }
    }
}

pub spec fn Planner.time_due(self, finding: Finding) -> Duration {
  if finding.load.has_lost_a_copy(@trackers, @exempt) {
    finding.least_time_left
  } else {
    finding.time_left
  }
}
