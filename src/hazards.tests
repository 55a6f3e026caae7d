import ./fake_proc { ignored_by_interactive_bash, plain_status }

test "only a command that a shell is waiting for, or one under sudo, sets off its parent" {
  shell = Status {
    ..plain_status(10, "bash"),
    group: 10,
    session: 10,
    foreground_group: 20,
    ignored_signals: ignored_by_interactive_bash,
  }

  command = Status { ..shell, name: "cp", parent: 10, group: 20, ignored_signals: 0 }
  script = Status { ..shell, group: 20, ignored_signals: 0 }
  expect reacts_to_pause(shell, :for_child, [command])
  expect not reacts_to_pause(script, :for_child, [command])
  expect reacts_to_pause(Status { ..script, name: "sudo" }, none, [command])

  at_prompt = Status { ..command, foreground_group: 10 }
  expect not reacts_to_pause(shell, none, [at_prompt])
  expect reacts_to_pause(shell, :for_child, [at_prompt])
  expect not reacts_to_pause(shell, :for_child, [Status { ..command, foreground_group: 30 }])
}
