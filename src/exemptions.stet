// Decides which jobs are left as they are, instead of taking turns.
import ./hazards { Hazard, Obstacle }
import ./pauser { Pauses }
import ./rules { Rules, may_be_paused }
import ./survey { Job }
import ./tracking { Tracker }

pub type Exemption = stopped_by_another | protected | idle | at_risk(Hazard) | signaled

// Such a job may be back at any moment, so it keeps its place in the queue.
pub fn Exemption.keeps_place(self) -> Bool { self is :at_risk(_) | :signaled }

pub fn exemption_of(followed: Tracker, pauses: Pauses, rules: Rules) -> Exemption? {
  claim (result is none)
    == (followed.is_busy
      and not followed.is_answering()
      and (rules.pauses_foreground or not followed.has_lost_shell)
      and may_be_paused(followed.job, pauses, rules))

  members = followed.job.members
  if members.any(member => member.is_stopped and not pauses.held.has(member.id)) {
    :stopped_by_another
  } else if members.any(member => pauses.refused.has(member.id)) {
    :protected
  } else if not followed.is_busy {
    :idle
  } else if obstacle_to_holding(followed, pauses) is some(obstacle)
      and not rules.accepts(:cannot_hold(obstacle)) {
    :at_risk(:cannot_hold(obstacle))
  } else if followed.job.hazard is some(hazard) and not rules.accepts(hazard) {
    :at_risk(hazard)
  } else if followed.is_answering() {
    :signaled
  } else {
    none
  }
}

// The survey can't tell who stopped a shell, or what has come of trying to.
fn obstacle_to_holding(followed: Tracker, pauses: Pauses) -> Obstacle? {
  job = followed.job
  if followed.has_lost_shell or has_woken_shell(job, pauses) {
    :woken_shell
  } else if job.shells.any(shell => shell.is_stopped and not pauses.held.has(shell.id)) {
    :stopped_shell
  } else if job.shells.any(shell => pauses.refused.has(shell.id)) {
    :protected_shell
  } else {
    none
  }
}

pub fn has_woken_shell(job: Job, pauses: Pauses) -> Bool {
  job.shells.any(shell => pauses.woken.has(shell.id))
}
