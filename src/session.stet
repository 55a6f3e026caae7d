// The loop that looks at the copies, asks the planner, and pauses and resumes them.
import tasks
import unix { ProcessControl }
import ./ids { ProcessId }
import ./pauser {
  Pauser, Team, has_obeyed, has_received, is_paused_by_us, passes_on_ctrl_z, was_sent,
}
import ./planner { Planner }
import ./rules { Rules, may_be_paused }
import ./survey { Job, Scope }
import ./view { Line }

// The display is another task, which reads from here. So output that's stuck can't hold up a turn.
pub shared port Board = Latest { post, read }

pub type Latest { lines: List<Line> = [] }

pub fn Latest.new() -> Latest { Latest {} }

pub fn Latest.post(edit self, take lines: List<Line>) { @lines = lines }

pub fn Latest.read(self) -> List<Line> { @lines }

pub data LeftPaused { processes: List<ProcessId> }

pub LeftPaused is Shown {
  fn text(self) -> Text {
    "couldn't resume everything, so run kill -CONT {@processes.map(id => "{id.pid}").join(" ")}"
  }
}

// Each part of a trial needs several looks, however short the turns are.
pub fn time_between_looks(rules: Rules) -> Duration { min(rules.turn / 30, 500ms) }

// Runs until it's canceled or something fails, and then resumes everything that it paused.
pub fn conduct(scope: Scope, rules: Rules) {
  // Whether it returns or fails, each process that it stopped has since been sent SIGCONT.
  claim after ProcessControl.signal_exact(pid, start_time, what) returned :done {
    if what is :stop { ProcessControl.signal_exact(pid, start_time, :cont) called }
  }

  // SIGCONT only ever undoes a stop of its own, and the only other signal is a Ctrl-Z that's passed
  // on.
  claim before ProcessControl.signal_exact(pid, start_time, what) {
    what is :stop
      or (what is :cont and is_paused_by_us(pid, start_time))
      or passes_on_ctrl_z(pid, start_time, what)
  }

  var pauses = Pauser()
  take_turns(edit pauses, scope, rules) catch e {
    // A cancel makes whatever was under way fail, which is only the way out.
    if not tasks.is_canceled() {
      finish(edit pauses)
      fail e
    }
  }

  finish(edit pauses)
}

fn take_turns(edit pauses: Pauser, scope: Scope, rules: Rules) {
  proved require pauses.held.is_empty()
  claim pauses.accounts_for_every_stop()
  claim every id in pauses.held { is_paused_by_us(id.pid, id.start_time) }
  claim before ProcessControl.signal_exact(pid, start_time, what) {
    what is :stop
      or (what is :cont and is_paused_by_us(pid, start_time))
      or passes_on_ctrl_z(pid, start_time, what)
  }

  // Each look is acted on once, and nothing else here sends a signal.
  claim never uses ProcessControl except [act_on]
  claim before act_on(jobs, _, _, _) { last survey.jobs returned jobs_seen and jobs_seen == jobs }
  claim before survey.jobs(_, _) { act_on.calls.size == survey.jobs.calls.size }

  // The limit on waiting and the say over foreground copies are the ones that it was given.
  claim before act_on(_, _, planner, _) { planner.rules == rules }

  var plan = Planner(rules), last_look = Clock.monotonic()
  loop {
    invariant plan.is_sound() and plan.rules == rules
    invariant every id in pauses.held { is_paused_by_us(id.pid, id.start_time) }

    jobs = survey.jobs(scope, pauses.shells)
    now = Clock.monotonic()
    act_on(jobs, now - last_look, edit plan, edit pauses)
    last_look = now
    Board.post(view.lines(plan, pauses.shells.keys()))
    if tasks.sleep(time_between_looks(rules)) is not :woke { return }
  }
}

// Whether it's part of a job that has to wait or is one of its shells, and none of those is let
// off.
spec fn is_to_be_held(id: ProcessId, plan: Planner, pauses: Pauser) -> Bool {
  any job, followed in plan.trackers {
    plan.is_waiting(job) and plan.rules.pauses_with(followed.job, id) and every each: ProcessId {
      if plan.rules.pauses_with(followed.job, each) { not pauses.is_let_off(each) }
    }
  }
}

spec fn was_found_paused(id: ProcessId, jobs: [Job], pauses: Pauser) -> Bool {
  pauses.shells.has(id)
    or (pauses.held.has(id) and any job in jobs {
      any member in job.members { member.id == id and member.is_stopped }
    })
}

// Asks the planner about one look at the jobs, and pauses and resumes them as it says.
pub fn act_on(jobs: [Job], elapsed: Duration, edit plan: Planner, edit pauses: Pauser) {
  proved require plan.is_sound()
  claim plan.has_seen(jobs)
  claim plan.is_sound() and plan.follows(old plan, elapsed) and plan.rests_for_a_third()
  claim pauses.accounts_for_every_stop() and pauses.is_up_to_date(old pauses)

  // It only stops the processes of jobs that have to wait, and with the option, their shells.
  claim every id: ProcessId {
    if was_sent(id, :stop) {
      any job in jobs { plan.rules.pauses_with(job, id) and plan.is_waiting(job.id) }
    }
  }

  // It leaves alone all of a job that someone else has stopped or signaled, or that a pause could
  // harm, and never holds a shell that has been woken.
  claim before ProcessControl.signal_exact(pid, start_time, what) {
    if what is :stop {
      any job in jobs {
        (any id: ProcessId {
          id.pid == pid and id.start_time == start_time and (old plan).rules.pauses_with(job, id)
        }) and may_be_paused(job, (old pauses).so_far(), (old plan).rules)
      }
    }
  }

  claim before ProcessControl.signal_exact(pid, start_time, what) {
    match what {
      :stop => true
      :cont => not ProcessControl.signal_exact(pid, start_time, :cont) called
        and (ProcessControl.signal_exact(pid, start_time, :stop) returned :done
          or any id in (old pauses).held { id.pid == pid and id.start_time == start_time })
      else => passes_on_ctrl_z(pid, start_time, what)
    }
  }

  claim every id in (old pauses).woken { pauses.woken.has(id) }

  // It pauses the whole of each job that has to wait, and resumes every other process.
  claim if succeeds {
    every id: ProcessId {
      if is_to_be_held(id, plan, pauses) {
        (has_obeyed(id, :stop) or was_found_paused(id, jobs, old pauses))
          and not was_sent(id, :cont)
      } else if (old pauses).held.has(id) or has_received(id, :stop) {
        was_sent(id, :cont)
      }
    }
  }

  pauses.note_woken_shells()
  plan.step(jobs, elapsed, pauses.so_far())
  teams = plan.to_pause()
  prove every team in teams {
    any job in jobs {
      plan.rules.is_team_of(team, job)
        and plan.is_waiting(job.id)
        and may_be_paused(job, pauses.so_far(), plan.rules)
    }
  }

  pauses.hold(teams)
  proof holding_follows_the_plan(plan, teams, pauses)
}

proof fn holding_follows_the_plan(plan: Planner, teams: [Team], pauses: Pauser) {
  require plan.has_waiting_processes(teams)
  claim every id: ProcessId {
    is_to_be_held(id, plan, pauses) == pauses.can_hold(id, teams)
  }
}

fn finish(edit pauses: Pauser) {
  claim every id in (old pauses).held {
    ProcessControl.signal_exact(id.pid, id.start_time, :cont) called
  }

  claim ProcessControl.signal_exact(_, _, :stop) never called

  as_cleanup(() => pauses.resume_all())
  if not pauses.held.is_empty() { fail LeftPaused { processes: pauses.held.keys() } }
}
