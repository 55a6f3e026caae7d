test "only a command that a shell is waiting for, or one under sudo, sets off its parent" {
  shell = Status {
    pid: 10,
    start_time: 0,
    name: "bash",
    is_stopped: false,
    is_asleep: true,
    is_fork: false,
    parent: 1,
    group: 10,
    session: 10,
    foreground_group: 20,
    blocked_signals: 0,
    ignored_signals: 0x384004,
  }

  command = Status { ..shell, name: "cp", parent: 10, group: 20, ignored_signals: 0 }
  script = Status { ..shell, group: 20, ignored_signals: 0 }
  expect is_in_foreground(command, shell, true, true)
  expect not is_in_foreground(command, script, true, true)
  expect is_in_foreground(command, Status { ..script, name: "sudo" }, false, true)

  at_prompt = Status { ..command, foreground_group: 10 }
  expect not is_in_foreground(at_prompt, shell, false, false)
  expect is_in_foreground(at_prompt, shell, true, false)
  expect not is_in_foreground(Status { ..command, foreground_group: 30 }, shell, true, false)
}
