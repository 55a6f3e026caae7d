// The term in which claims say that an outside load has gone.
part of outside_load

// One of the copies in the load has ended, is idle, has left all of its drives or can be paused.
pub spec fn OutsideLoad.has_lost_a_copy(
  self,
  trackers: Map<JobId, Tracker>,
  exempt: Map<JobId, Exemption>,
) -> Bool {
  any (id, _) in @copies {
    not exempt.has(id)
      or not (trackers.get(id) is some(followed) and followed.is_busy and any drive in @drives {
        followed.job.source.drives.has(drive) or followed.job.destination.drives.has(drive)
      })
  }
}
