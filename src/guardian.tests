import exec { FakeExec, FakeStreams, Script, Scripts }
import system { FakeStdin }
import unix { FakeProcess, Process, ProcessControl }
import ./household { Sights }
import ./onlooker { Glance, Onlooker }

with Onlooker = Sights {}

const conversation = "hold 10 7\nwatch 20 8\nforget 10 7\n"

test "the guardian is told of each change"
    with Exec, Scripts = FakeExec.new(), Net = FakeStreams.new() {
  Exec.register("/proc/self/exe", Script { steps: [:read_to_end] }, [argument])
  with Guardian = start() {
    expect Guardian.watch(ProcessId { pid: 10, start_time: 7 }, :shell) is :noted
    expect Guardian.watch(ProcessId { pid: 20, start_time: 8 }, :member) is :noted
    expect Guardian.forget(ProcessId { pid: 10, start_time: 7 }) is :noted
  }

  expect Exec.stdin_of(0) == conversation
}

test "when its input ends, the guardian resumes just what's still paused"
    with Stdin = FakeStdin.new(conversation),
      Process, ProcessControl = FakeProcess { live_pids: [10, 20] } {
  serve()
  expect Process.sent_signals.map(sent => (sent.pid, sent.what)) == [(20, :cont)]
}

test "the guardian passes on a Ctrl-Z that was typed during the pause"
    with Stdin = FakeStdin.new(conversation),
      Process, ProcessControl = FakeProcess { live_pids: [10, 20] } {
  Onlooker.by_pid[20] = Glance { has_ctrl_z: true }
  serve()
  expect Process.sent_signals.map(sent => (sent.pid, sent.what)) == [(20, :cont), (20, :tstp)]
}

test "the guardian resumes the copies before their shells, and those from the inside out"
    with Stdin =
        FakeStdin.new("hold 5 7\nwatch 6 7\nhold 10 7\nhold 11 7\nforget 5 7\nwatch 12 7\n"),
      Process, ProcessControl = FakeProcess { live_pids: [5, 6, 10, 11, 12] } {
  serve()
  expect Process.sent_signals.map(sent => sent.pid) == [6, 12, 11, 10]
}

type Suspect = Int where 10 <= it <= 12

test "the guardian resumes each process that it was last told to watch, and no stranger" (
  messages: List<(Bool, Suspect)>,
) {
  input = messages.map(((is_watch, pid)) => "{if is_watch { "watch" } else { "forget" }} {pid} 7\n")

  // Process 12 has ended, and its pid has been given to another.
  start_times = Map.of_pairs([(10, 7), (11, 7), (12, 8)])
  with Stdin = FakeStdin.new(input.join("")),
      Process, ProcessControl = FakeProcess { live_pids: [10, 11, 12], start_times } {
    serve()
    expect Process.sent_signals.all(sent => sent.what is :cont)
    expect Process.sent_signals.map(sent => sent.pid).sorted()
      == [10, 11].filter(pid => messages.last_where(message => message.1 == pid)?.0 else false)
  }
}
