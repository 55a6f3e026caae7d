// The loop that looks at the copies, asks the planner, and pauses and resumes them.
import tasks
import unix { ProcessControl }
import ./ids { ProcessId }
import ./pauser { Pauser }
import ./planner { Pauses, Planner, Rules }
import ./survey { Job, Scope }
import ./view { Line }

// The display is another task, which reads from here. So output that's stuck can't hold up a turn.
pub shared port Board = Latest { post, read }

pub type Latest { lines: List<Line> = [] }

pub fn Latest.new() -> Latest { Latest {} }

pub fn Latest.post(edit self, take lines: List<Line>) { @lines = lines }

pub fn Latest.read(self) -> List<Line> { @lines }

pub data LeftPaused { processes: List<ProcessId> }

pub LeftPaused is Shown {
  fn text(self) -> Text {
    "couldn't resume everything, so run kill -CONT {@processes.map(id => "{id.pid}").join(" ")}"
  }
}

// Each part of a trial needs several looks, however short the turns are.
pub fn time_between_looks(rules: Rules) -> Duration { min(rules.turn / 30, 500ms) }

// Runs until it's canceled or something fails, and then resumes everything that it paused.
pub fn conduct(scope: Scope, rules: Rules) {
  // Whether it returns or fails, each process that it stopped has since been sent SIGCONT.
  claim after ProcessControl.signal_exact(pid, start_time, what) returned :done {
    if what is :stop { ProcessControl.signal_exact(pid, start_time, :cont) called }
  }

  // SIGCONT only ever undoes a stop of its own, and no other signal is sent.
  claim before ProcessControl.signal_exact(pid, start_time, what) {
    what is :stop or (what is :cont and pauser.is_paused_by_us(pid, start_time))
  }

  var pauses = Pauser()
  take_turns(edit pauses, scope, rules) catch e {
    // A cancel makes whatever was under way fail, which is only the way out.
    if not tasks.is_canceled() {
      finish(edit pauses)
      fail e
    }
  }

  finish(edit pauses)
}

fn take_turns(edit pauses: Pauser, scope: Scope, rules: Rules) {
  proved require pauses.held.is_empty()
  claim pauses.accounts_for_every_stop()
  claim every id in pauses.held { pauser.is_paused_by_us(id.pid, id.start_time) }
  claim before ProcessControl.signal_exact(pid, start_time, what) {
    what is :stop or (what is :cont and pauser.is_paused_by_us(pid, start_time))
  }

  var plan = Planner(rules), last_look = Clock.monotonic()
  loop {
    invariant every id in pauses.held { pauser.is_paused_by_us(id.pid, id.start_time) }

    jobs = survey.jobs(scope)
    now = Clock.monotonic()
    act_on(jobs, now - last_look, edit plan, edit pauses)
    last_look = now
    Board.post(view.lines(plan))
    if tasks.sleep(time_between_looks(rules)) is not :woke { return }
  }
}

// Asks the planner about one look at the jobs, and pauses and resumes them as it says.
pub fn act_on(jobs: [Job], elapsed: Duration, edit plan: Planner, edit pauses: Pauser) {
  plan.step(jobs, elapsed, Pauses { held: copy pauses.held, refused: copy pauses.refused })
  pauses.hold(plan.to_pause())
}

fn finish(edit pauses: Pauser) {
  claim every id in (old pauses).held {
    ProcessControl.signal_exact(id.pid, id.start_time, :cont) called
  }

  claim ProcessControl.signal_exact(_, _, :stop) never called

  as_cleanup(() => pauses.resume_all())
  if not pauses.held.is_empty() { fail LeftPaused { processes: pauses.held.keys() } }
}
