// Tells which jobs are marked by --first.
import printf
import ./ids { JobId }
import ./survey { Job }

pub type Mark = Text where not it.is_empty(), "can't be empty"

pub fn marked_among(jobs: [Job], marks: [Mark]) -> List<JobId> {
  claim if marks.is_empty() { result.is_empty() }

  if marks.is_empty() { return [] }
  jobs.filter_map(job => {
    command = as_listed(job.command)
    if marks.any(mark => command.contains(mark)) { job.id } else { none }
  })
}

// A table drops the invisible marks of direction, and replaces whatever else is unsafe to print.
fn as_listed(command: Str) -> Text {
  printf.replace_control_chars(
    command.replace("\u{200e}", "").replace("\u{200f}", "").replace("\u{61c}", "")
  )
}
