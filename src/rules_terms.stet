// The terms in which claims say what the rules allow to be paused.
part of rules

pub spec fn Rules.is_team_of(self, team: Team, job: Job) -> Bool {
  team.shells == (if @holds_shells { job.shells } else { [] })
    and (every id: ProcessId { team.members.has(id) == job.has(id) })
    and every id in team.stopped {
      any member in job.members { member.id == id and member.is_stopped }
    }
}

// It's one of the job's processes, or with the option, one of its shells.
pub spec fn Rules.pauses_with(self, job: Job, id: ProcessId) -> Bool {
  job.has(id) or (@holds_shells and any shell in job.shells { shell.id == id })
}

// Nobody else has stopped any of it, no signal is waiting for it or its shells, and a pause can't
// harm it unless the owner accepts that.
pub spec fn may_be_paused(job: Job, pauses: Pauses, rules: Rules) -> Bool {
  (rules.pauses_foreground or is_harmless(job, pauses, rules))
    and (every shell in job.shells { not shell.has_signal })
    and every member in job.members {
      (pauses.held.has(member.id) or not member.is_stopped)
        and not pauses.refused.has(member.id)
        and not member.has_signal
    }
}

// It has no hazard, or else only shells that are waiting for it, all of which will be held.
pub spec fn is_harmless(job: Job, pauses: Pauses, rules: Rules) -> Bool {
  (job.hazard is none or (rules.holds_shells and job.hazard is some(:in_foreground)))
    and every shell in job.shells {
      (pauses.held.has(shell.id) or not shell.is_stopped)
        and not pauses.refused.has(shell.id)
        and not pauses.woken.has(shell.id)
    }
}
