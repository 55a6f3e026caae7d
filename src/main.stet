// turns [--drive NAME=MOUNT]... [OPTIONS]
//
// Finds the copies that compete for the same drives, and has them take turns if that's faster.
import cli
import io
import settings
import sockets
import system
import tasks
import terminal
import unix { Terminal }
import ./display
import ./drives { DriveMap, Placement }
import ./guardian
import ./ids { Pid }
import ./listing
import ./marking { Mark }
import ./pauser { Guardian }
import ./procfs
import ./programs
import ./rota
import ./rules { Rules, TurnLength }
import ./session { Board }
import ./survey { Scope }

// Has copies that slow each other down take turns at their drives.
data Options {
  drive: List<Placement>,    // say that a file system is on the drive of this name
  turn: TurnLength = 30s,    // how long a turn lasts
  max_wait: rota.Limit = 5,  // how many turns in a row a copy may be passed over
  first: List<Mark>,         // give turns first to each copy whose command contains this
  program: List<Text>,       // watch this program, in place of cp, rsync and the like
  pid: List<Pid>,            // watch only the copy that this process is part of
  hold_shells: Bool,         // also pause copies that were typed plainly, along with their shells
  foreground: Bool,          // also pause foreground and unsafe copies, which may lose their files
  list: Bool,                // print the file systems and the copies, and pause nothing
} where not (hold_shells and foreground), "--hold-shells can't be used with --foreground"

Options is cli.Cli {
  drive as "--drive NAME=MOUNT"
  turn as "--turn DURATION"
  max_wait as "--max-wait TURNS"
  first as "--first TEXT"
  program as "--program NAME"
  pid as "--pid PID"
}

// How long there is to resume everything after a signal, before that's left to the guardian.
const grace = 10s

// A signal always names a process by its start time too, so it can't reach a stranger that has been
// given the same pid.
claim never uses ProcessControl except [ProcessControl.signal_exact]

// Besides the guardian, only the loop of turns sends any.
claim never uses ProcessControl except [session.conduct, guardian.serve]

fn Options.scope(self) -> Scope {
  watched = if @program.is_empty() { programs.usual_programs() } else { @program }
  chosen = if @pid.is_empty() { none } else { some(survey.processes_with(@pid)) }
  Scope { programs: watched, chosen, placements: @drive }
}

fn report_error(exit_code: u8, message: Str) -> u8 {
  io.report(exit_code, "turns: {system.unquoted_line(message)}")
}

fn run(options: Options) -> u8 {
  drive_map = DriveMap(procfs.own_mounts(), options.drive)
  if drive_map.first_unmounted() is some(wrong) {
    return report_error(2, "{wrong.place} isn't a mount point or a mounted device (see --list)")
  }

  if options.list {
    report = listing.report(drive_map, survey.jobs(options.scope()))
    io.write_stdout(report) catch io.Error { reason: :closed, .. } {}
    return 0
  }

  // Two runs would each take the other's pauses for the owner's.
  folder = settings.path("HOME/.cache/turns") else return report_error(1, "HOME isn't set")
  io.make_folders(folder)
  _lock = io.lock("{folder}/", 0s) catch io.Error { reason: :busy, .. } {
    return report_error(1, "another turns is already running")
  }

  rules = Rules {
    turn: options.turn,
    max_wait: options.max_wait,
    holds_shells: options.hold_shells,
    pauses_foreground: options.foreground,
    marks: options.first,
  }

  with Guardian = guardian.start(), Board = session.Latest() {
    // Ctrl-Z is dropped, since the paused copies would get no turns while this was suspended.
    received = sockets.receive_signals([:tstp], _ => {
      has_screen = Terminal.is_terminal(:input) and Terminal.is_terminal(:output)
      if has_screen {
        run_on_screen(options.scope(), rules)
      } else {
        run_plainly(options.scope(), rules)
      }
    })

    if received is some(signal) { Signals.exit_with_signal(signal) }
  }

  0
}

// These two return the signal that ended the run, if one did.
fn run_on_screen(scope: Scope, rules: Rules) -> unix.SignalKind? {
  (_, received) = terminal.full_screen(grace, screen => {
    conduct_and_show(scope, rules, () => display.run_screen(screen))
  })

  received
}

fn run_plainly(scope: Scope, rules: Rules) -> unix.SignalKind? {
  (_, received) = sockets.until_signal([:int, :term, :hup, :quit], grace, () => {
    conduct_and_show(scope, rules, () => display.print_reports(rules.turn / 3))
  })

  received
}

// Whichever of the two ends first ends the other.
fn conduct_and_show(scope: Scope, rules: Rules, show: concurrent fn() fails io.Error) {
  (turns_failure, display_failure) =
    tasks.race(() => failure_of(() => session.conduct(scope, rules)), () => failure_of(show))
  if (turns_failure else display_failure) is some(message) { fail Failure { message } }
}

fn failure_of<E: Shown>(work: fn() fails E) -> Text? {
  work() catch e { return "{e}" }
  none
}

data Failure { message: Text }

Failure is Shown {
  fn text(self) -> Text { @message }
}

fn main() -> u8 {
  if Env.args() is [only] and only == guardian.argument {
    guardian.serve()
    return 0
  }

  options = cli.read<Options>("turns") catch e { return cli.report(e) }
  run(options) catch e { report_error(1, "{e}") }
}
