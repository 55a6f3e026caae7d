// Follows the jobs that are busy on a trial's drives and can't be made to wait. The parts of a
// trial can only be compared while those stay the same, and its finding says little once one has
// gone.
part outside_load_terms

import ./exemptions { Exemption }
import ./ids { Drive, JobId }
import ./rota { Rota }
import ./tracking { Tracker }
import ./trial { Trial }

// The drives of a trial's two jobs, and each copy that's busy on one and can't be made to wait.
pub data OutsideLoad { drives: List<Drive> = [], copies: List<(JobId, Drive)> = [] }

pub fn beside(
  current: Trial,
  queue: Rota,
  trackers: Map<JobId, Tracker>,
  exempt: Map<JobId, Exemption>,
) -> OutsideLoad {
  measured = [current.first, current.second].filter_map(job => queue.find(job)?.drives)
  var load = OutsideLoad { drives: measured.flat_map(drives => drives) }
  for id, followed in trackers {
    cannot_wait = exempt.get(id) is some(:protected | :at_risk(_) | :signaled)
    if not cannot_wait or not followed.is_competing() { continue }
    for drive in followed.drives() {
      if load.drives.has(drive) { load.copies.push((id, drive)) }
    }
  }

  load
}

pub fn OutsideLoad.is_still_there(
  self,
  trackers: Map<JobId, Tracker>,
  exempt: Map<JobId, Exemption>,
) -> Bool {
  claim result != @has_lost_a_copy(trackers, exempt)

  @copies.all(((id, _)) => {
    trackers.get(id) is some(followed)
      and followed.is_busy
      and exempt.has(id)
      and followed.drives().any(drive => @drives.has(drive))
  })
}
