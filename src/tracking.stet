// Follows one job from look to look: its drives, its speed and whether it's doing anything.
import ./drives
import ./ids { Drive }
import ./survey { End, Job }

// A job that moves less than this, in the time that it's allowed, isn't competing for anything. It
// may be waiting at a prompt, or be a cat that's saving a log.
const busy_bytes = 64 << 10

// The speed is the average over this many looks.
const speed_samples = 6

// A job may catch a signal and take a while to end, as rsync does.
const time_to_answer = 2s

data Sample { time: Duration = 0s, bytes: Int = 0 }

pub type Tracker {
  pub readonly job: Job,
  pub readonly is_busy: Bool = false,
  pub readonly latest_bytes: Int = 0,         // moved between the last two looks
  pub readonly has_lost_shell: Bool = false,  // That was woken, and found it paused.
  undecided: Sample = Sample {},              // what's been seen since `is_busy` was last set
  recent: Deque<Sample> = Deque(),
  since_signal: Duration? = none,  // until it has gone back to copying
}

pub fn Tracker.new(job: Job) -> Tracker { Tracker { job } }

pub fn Tracker.drives(self) -> List<Drive> {
  claim every drive: Drive {
    result.has(drive) == (@job.source.drives.has(drive) or @job.destination.drives.has(drive))
  }

  drives.distinct(@job.source.drives + @job.destination.drives)
}

// An end of the job has no drive and no file that it didn't have at the last look.
spec fn is_nothing_new(seen: End, earlier: End) -> Bool {
  (every drive in seen.drives { earlier.drives.has(drive) })
    and every file in seen.files { earlier.files.has(file) }
}

// The end has the files that were seen. It keeps its earlier drives just if nothing there is new.
spec fn is_brought_up_to_date(end: End, seen: End, earlier: End) -> Bool {
  end.files == seen.files
    and end.drives == if is_nothing_new(seen, earlier) { earlier.drives } else { seen.drives }
}

// It has the job as it was seen, with all of its drives, and perhaps some that it had before.
pub spec fn Tracker.has_seen(self, job: Job) -> Bool {
  @job.id == job.id
    and @job.members == job.members
    and @job.hazard == job.hazard
    and @job.shells == job.shells
    and (every drive in job.source.drives { @job.source.drives.has(drive) })
    and every drive in job.destination.drives { @job.destination.drives.has(drive) }
}

// Takes in a new look at the job, which was either paused or free to run for all of `elapsed`.
pub fn Tracker.observe(
  edit self,
  job: Job,
  elapsed: Duration,
  was_paused: Bool,
  patience: Duration,
) {
  claim @has_seen(job)
  claim is_brought_up_to_date(@job.source, job.source, old @job.source)
  claim is_brought_up_to_date(@job.destination, job.destination, old @job.destination)

  @latest_bytes = bytes_between(@job, job)
  @follow_signal(job, elapsed)
  @job = Job {
    ..job,
    source: end_after(@job.source, job.source),
    destination: end_after(@job.destination, job.destination),
  }

  @recent.push_back(Sample { time: elapsed, bytes: @latest_bytes })
  if @recent.size > speed_samples { _ = @recent.pop_front() }
  if was_paused { return }

  @undecided.time += elapsed
  @undecided.bytes += @latest_bytes
  if @undecided.bytes >= busy_bytes or @undecided.time >= patience {
    @is_busy = @undecided.bytes >= busy_bytes
    @undecided = Sample {}
  }
}

// A job that's between two files has nothing open but a lock or the like, and is about to use the
// same drives again.
fn end_after(take earlier: End, seen: End) -> End {
  claim is_brought_up_to_date(result, seen, earlier)

  keeps_drives = seen.drives.all(drive => earlier.drives.has(drive))
    and seen.files.all(file => earlier.files.has(file))
  if keeps_drives { End { ..seen, drives: earlier.drives } } else { seen }
}

pub fn Tracker.lose_shell(edit self) { @has_lost_shell = true }

// A shell only needs one look for its own signal. After that it can be seen whether it still waits.
fn Tracker.follow_signal(edit self, job: Job, elapsed: Duration) {
  if job.members.any(member => member.has_signal) {
    @since_signal = 0s
  } else if @since_signal is some(time) {
    has_gone_back = time + elapsed >= time_to_answer and @latest_bytes > 0
    @since_signal = if has_gone_back { none } else { time + elapsed }
  }
}

// Whether it has to run, so as to act on a key or a `kill`.
pub fn Tracker.is_answering(self) -> Bool { @job.has_signal() or @since_signal is not none }

// Most jobs that are resumed for a signal end or stop at once, without moving any more.
pub fn Tracker.is_competing(self) -> Bool {
  @is_busy and not @job.has_signal() and (@since_signal is none or @latest_bytes > 0)
}

// The same bytes pass through each of a job's processes, so only the busiest is counted.
fn bytes_between(before: Job, after: Job) -> Int {
  var most = 0
  for member in after.members {
    earlier = before.members.first_where(each => each.id == member.id) else continue
    most = max(most, member.bytes_moved - earlier.bytes_moved)
  }

  most
}

pub fn Tracker.bytes_per_second(self) -> F64 {
  var total = Sample {}
  for sample in @recent {
    total.time += sample.time
    total.bytes += sample.bytes
  }

  if total.time > 0s { F64(total.bytes) / total.time.float_seconds() } else { 0.0 }
}
