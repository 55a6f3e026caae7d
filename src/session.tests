// These tests run the real loop, on a simulated clock and a fake /proc.
import sim
import system { At }
import unix { FakeProcess, Process }
import ./fake_proc { disk_with_mounts, plain_status, set_status }
import ./household
import ./pauser { Guardian }
import ./procfs { Status }

// Three copies on one drive. The owner has stopped the last.
const pids = [10, 11, 12]

with Fs, Disk, FileInfo, FileControl = disk_with_mounts(),
  Process, ProcessControl = FakeProcess { live_pids: pids },
  Guardian = household.Sentry {},
  Board = Latest()

// A /proc whose list of processes takes a while to come, as on a machine that's overloaded.
type SlowProc { delay: Duration }

SlowProc is Fs {
  fn list(self, at: At) -> Fs.list {
    Sim.delay(@delay.ms())
    Fs.list(at)
  }

  forward begin,
    read,
    write,
    list_with_stat,
    stat_path,
    prefetch,
    mkdir,
    mkdir_above,
    rename,
    remove
}

fn is_stopped(pid: Int) -> Bool {
  pid == 12 or Process.sent_signals.last_where(sent => sent.pid == pid)?.what == :stop
}

// Has the copies crowd their drive for a minute, and returns how long each pause of the first was.
fn copy_for_a_minute() -> List<Duration> {
  var counters = [0; 3], pauses = List<Duration>(), paused_for = 0s
  var elapsed = 0s
  start = Clock.monotonic()
  while Clock.monotonic() - start < 1m {
    moved = elapsed.ms() * if pids.count(pid => not is_stopped(pid)) > 1 { 2_000 } else { 20_000 }
    for at, pid in pids {
      if not is_stopped(pid) { counters[at] += moved }
      Fs.files["/proc/{pid}/io"] = "rchar: {counters[at]}\n".bytes
      set_status(Status {
        ..plain_status(pid, "cp"),
        is_stopped: is_stopped(pid),
        is_asleep: false,
      })
    }

    if is_stopped(10) {
      paused_for += elapsed
    } else if paused_for > 0s {
      pauses.push(replace(edit paused_for, 0s))
    }

    // A slow read of /proc holds up this task too.
    before = Clock.monotonic()
    _ = tasks.sleep(50ms)
    elapsed = Clock.monotonic() - before
  }

  pauses
}

test "turns go by the clock however slow the looks are, and quitting resumes what was paused" {
  sim.set_max_delay(0ms)  // Only the delays below take time.
  delay = each(0s, 100ms)
  for pid in pids { fake_proc.start(pid, "cp", "3</{pid}") }
  rules = Rules { turn: 9s, max_wait: 5 }
  (pauses, _) = tasks.race(copy_for_a_minute, () => {
    with Fs = SlowProc { delay } { conduct(Scope { programs: ["cp"] }, rules) }
  })

  // A look lists /proc and each copy's descriptors, and there are 30 waits to a turn.
  gap = delay * 4 + 300ms
  [in_trial, first, second] = pauses else panic("the pauses were {pauses}")
  expect (in_trial - 3s).abs() <= gap
  expect 9s <= first <= 9s + gap and 9s <= second <= 9s + gap
  expect not is_stopped(10) and not is_stopped(11)
  expect Process.sent_signals.all(sent => sent.pid != 12)
}
