// What the owner has asked of the turns.
part rules_terms

import ./hazards { Hazard }
import ./ids { ProcessId }
import ./marking { Mark }
import ./pauser { Pauses, Team }
import ./rota { Limit }
import ./survey { Job }

pub type TurnLength = Duration where it >= 1s, "must be at least 1s"

pub data Rules {
  turn: TurnLength,
  max_wait: Limit,
  holds_shells: Bool = false,
  pauses_foreground: Bool = false,
  marks: List<Mark> = [],  // A job goes first if its command has one of these.
}

pub fn Rules.accepts(self, hazard: Hazard) -> Bool {
  @pauses_foreground or (@holds_shells and hazard is :in_foreground)
}

pub fn Rules.team_of(self, job: Job) -> Team {
  claim @is_team_of(result, job)

  Team {
    members: job.processes(),
    stopped: job.members.filter(member => member.is_stopped).map(member => member.id),
    shells: if @holds_shells { job.shells } else { [] },
  }
}
