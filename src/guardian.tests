import exec { FakeExec, FakeStreams, Script, Scripts }
import system { FakeStdin }
import unix { FakeProcess, Process }

const conversation = "watch 10 7\nwatch 20 8\nforget 10 7\n"

test "the guardian is told of each change"
    with Exec, Scripts = FakeExec.new(), Net = FakeStreams.new() {
  Exec.register("/proc/self/exe", Script { steps: [:read_to_end] }, [argument])
  with Guardian = start() {
    expect Guardian.watch(ProcessId { pid: 10, start_time: 7 }) is :noted
    expect Guardian.watch(ProcessId { pid: 20, start_time: 8 }) is :noted
    expect Guardian.forget(ProcessId { pid: 10, start_time: 7 }) is :noted
  }

  expect Exec.stdin_of(0) == conversation
}

test "when its input ends, the guardian resumes just what's still paused"
    with Stdin = FakeStdin.new(conversation),
      Process, ProcessControl = FakeProcess { live_pids: [10, 20] } {
  serve()
  expect Process.sent_signals.map(sent => (sent.pid, sent.what)) == [(20, :cont)]
}
