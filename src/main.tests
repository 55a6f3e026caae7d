// These tests run the real main on a simulated machine. The scripts in test/ use real processes.
import server/scenarios { CommandResult, run_command }
import ./fake_proc { files_of, plain_status }

const mount_table = """
  20 1 0:5 / /proc rw - proc proc rw
  30 1 8:1 / / rw - ext4 /dev/sda1 rw
  31 30 8:17 / /media/tapes rw - ext4 /dev/sdb1 rw
  32 30 8:18 / /media/discs rw - ext4 /dev/sdb2 rw
  """

fn with_one_copy(scene: fn()) {
  command = "cp 1998.dv \u{1b}[2J"
  var files = files_of(plain_status(70, "cp"), command, "3<b1 4>/2", mount_table)
  files.push(("/proc/self/mountinfo", mount_table.bytes))
  scenarios.run(main, autostart: false, files: files.map(file => (file.0[..], file.1[..])), scene)
}

test "the list has the file systems and the copies, and a file's name can't drive the terminal"
    with scenarios {
  with_one_copy(() => {
    expect run_command("--list --drive old=/media/tapes --drive old=/dev/sdb2") == CommandResult {
      stdout: """
        FILE SYSTEM   DEVICE     DRIVE
        /             /dev/sda1  /
        /media/tapes  /dev/sdb1  old
        /media/discs  /dev/sdb2  old

        PID  DRIVES   COMMAND
        70   old → /  cp 1998.dv \u{fffd}[2J

        """,
    }

    expect run_command("--list --pid 70").stdout.contains("\n70 ")
    expect run_command("--list --pid 71").stdout.ends_with("No copies are running.\n")
    expect run_command("--list --program rsync").stdout.ends_with("No copies are running.\n")
  })
}

test "marks don't change the list" with scenarios {
  with_one_copy(() => {
    expect run_command("--list --first {each("1998", "wedding")}") == run_command("--list")
  })
}

test "a mistake in the options is refused" with scenarios {
  with_one_copy(() => {
    expect run_command("--drive old=/media") == CommandResult {
      exit_code: 2,
      stderr: "turns: /media isn't a mount point or a mounted device (see --list)\n",
    }

    for mistake in [
      "--drive /media/tapes",
      "--pid 1",
      "--turn 0s",
      "--max-wait 0",
      "--first ''",
      "--first wedding --first=",
      "--hold-shells --foreground",
    ] {
      expect run_command(mistake).exit_code == 2
    }
  })
}
