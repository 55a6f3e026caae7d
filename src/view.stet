// Words the state of the turns as lines of text, for a screen or a log.
import printf
import unicode
import ./exemptions { Exemption }
import ./findings { Finding }
import ./hazards { Hazard, Obstacle }
import ./ids { JobId, ProcessId }
import ./planner { Planner }
import ./tracking { Tracker }

pub type Tone = title | plain | running | waiting | faint

pub data Line { text: Text, tone: Tone = :plain }

pub fn lines(plan: Planner, held_shells: [ProcessId]) -> List<Line> {
  shown = plan.trackers.values().filter(followed => followed.job.has_drives())
  if shown.is_empty() {
    return [Line { text: "No copies are running.", tone: :title }]
  }

  waiting = plan.waiting()
  var page: List<Line> = [Line { text: headline(plan, shown), tone: :title }]
  if plan.is_taking_turns() { page.push(Line { text: "Next: {names(plan.next_turn())}" }) }
  page.push(Line { text: "" })
  page.append(job_table(plan, shown, waiting))

  var notes = remarks(plan)
  if not held_shells.is_empty() { notes.insert(0, "Held shells: {names(held_shells)}") }
  if not plan.rules.marks.is_empty() { notes.insert(0, "First: {marked_names(plan, shown)}") }
  if not notes.is_empty() { page.push(Line { text: "" }) }
  page + notes.map(note => Line { text: printf.replace_control_chars(note) })
}

fn headline(plan: Planner, shown: [Tracker]) -> Text {
  var combined = 0.0
  for followed in shown { combined += followed.bytes_per_second() }

  seconds_left = (plan.rules.turn - plan.turn_age).round_up(1s).seconds()
  turn = if plan.is_taking_turns() {
    "Turn {plan.turn_number}, {seconds_left} s left"
  } else {
    "Nobody is waiting"
  }

  "{turn}. Combined speed: {speed_text(combined)}"
}

fn speed_text(bytes_per_second: F64) -> Text {
  "{printf.format_size(bytes_per_second.to_int_clamped(0, Int.max_value()), :decimal)}/s"
}

fn names(processes: [ProcessId]) -> Text {
  processes.sorted_by(id => id.pid).map(id => "{id.pid}").join(", ")
}

fn marked_names(plan: Planner, shown: [Tracker]) -> Text {
  marked = shown.map(followed => followed.job.id).filter(id => plan.marked.has(id))
  if marked.is_empty() { "none" } else { names(marked) }
}

table exempt_state(reason: Exemption) -> Str {
  :stopped_by_another                        => "stopped"
  :protected                                 => "protected"
  :idle                                      => "idle"
  :at_risk(:in_foreground | :cannot_hold(_)) => "foreground"
  :at_risk(:busy_shell | :hang_up | :live_source) => "unsafe"
  :signaled                                  => "running"
}

fn job_table(plan: Planner, shown: [Tracker], waiting: [JobId]) -> List<Line> {
  var rows: List<List<Text>> = [["PID", "STATE", "SPEED", "DRIVES", "TURNS", "PASSED", "COMMAND"]]
  var tones: List<Tone> = [:faint]
  for followed in shown {
    id = followed.job.id
    (state, tone) = if plan.exempt.get(id) is some(reason) {
      (exempt_state(reason), Tone.faint)
    } else if waiting.has(id) {
      ("waiting", Tone.waiting)
    } else {
      ("running", Tone.running)
    }

    tones.push(tone)
    rows.push([
      "{id.pid}",
      state,
      if tone is :waiting { "-" } else { speed_text(followed.bytes_per_second()).pad_start(10) },
      followed.job.route(),
      turn_symbols(plan, id),
      if plan.queue.find(id) is some(entry) {
        "{entry.passed_over} of {plan.queue.limit}"
      } else {
        ""
      },
      followed.job.command,
    ])
  }

  texts = unicode.format_table(rows, [:right, :left, :right]).lines()
  List.filled_by(tones.size, at => Line { text: texts[at], tone: tones[at] })
}

// A block for each turn that the job had, and a dot for each that it missed.
fn turn_symbols(plan: Planner, id: JobId) -> Text {
  var symbols = ""
  for turn in plan.history {
    entry = turn.first_where(each => each.job == id)
    symbols.add(
      if entry is some(seen) {
        if seen.passed_over == 0 { "■" } else { "·" }
      } else {
        " "
      }
    )
  }

  symbols
}

fn remarks(plan: Planner) -> List<Text> {
  var notes = plan.known.all.map(finding => "{finding.drives.join("+")}: {verdict(finding)}")
  if plan.on_trial is some(current) {
    part = match current.part() {
      :first_alone => "{current.first.pid} alone"
      :second_alone => "{current.second.pid} alone"
      :both => "{names([current.first, current.second])} together"
    }

    notes.push("{current.drives.join("+")}: measuring {part}")
  }

  risks =
    plan.exempt.filter_map((_, reason) => if reason is :at_risk(hazard) { hazard } else { none })
  for hazard in risks.sorted_by(
    each => (each is :live_source, each is :hang_up, each is :busy_shell)
  ) {
    notes.push_unique(explanation(hazard))
  }

  notes
}

fn explanation(hazard: Hazard) -> Text {
  match hazard {
    :in_foreground =>
      "A foreground copy isn't paused, as its shell would move on. See --hold-shells."
    :cannot_hold(obstacle) => "{trouble(obstacle)} Start the copy with `&`."
    :busy_shell =>
      "An unsafe copy's shell could move on. For turns, leave that shell at its prompt."
    :hang_up => "An unsafe copy could die with its script. For turns, `wait` for it or use nohup."
    :live_source =>
      "An unsafe copy reads a character device or a UDP socket, so a pause could lose data."
  }
}

fn trouble(obstacle: Obstacle) -> Text {
  match obstacle {
    :under(program) => "A foreground copy can't be paused under {program}."
    :hidden_parent => "A foreground copy is under a process that's hidden."
    :distracted_shell => "A foreground copy is under a shell that could move on."
    :stopped_shell => "A foreground copy's shell was stopped by someone else."
    :protected_shell => "A foreground copy's shell can't be paused."
    :woken_shell => "A foreground copy's shell was woken while it was held."
  }
}

fn verdict(finding: Finding) -> Text {
  percent = finding.together_percent else return "unclear, so shared until it's measured again"
  advice = if finding.is_crowded() { "better apart" } else { "fine together" }
  "{advice} (sharing gets {percent}% as much done as taking turns)"
}
