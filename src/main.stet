// turns [--drive NAME=MOUNT]... [OPTIONS]
//
// Finds the copies that compete for the same drives, and has them take turns if that's faster.
import cli
import io
import system
import ./copying
import ./drives { DriveMap, Placement }
import ./ids { Pid }
import ./listing
import ./procfs
import ./survey { Scope }

// Has copies that slow each other down take turns at their drives.
data Options {
  drive: List<Placement>,  // say that a file system is on the drive of this name
  program: List<Text>,     // watch this program, in place of cp, rsync and the like
  pid: List<Pid>,          // watch only the copy that this process is part of
}

Options is cli.Cli {
  drive as "--drive NAME=MOUNT", program as "--program NAME", pid as "--pid PID"
}

fn Options.scope(self) -> Scope {
  programs = if @program.is_empty() { copying.usual_programs() } else { @program }
  Scope { programs, pids: @pid, placements: @drive }
}

fn report_error(exit_code: u8, message: Str) -> u8 {
  io.report(exit_code, "turns: {system.unquoted_line(message)}")
}

fn run(options: Options) -> u8 {
  drive_map = DriveMap(procfs.own_mounts(), options.drive)
  if drive_map.first_unmounted() is some(wrong) {
    return report_error(2, "{wrong.place} isn't a mount point or a mounted device (see --list)")
  }

  io.write_stdout(listing.report(drive_map, survey.jobs(options.scope())))
  0
}

fn main() -> u8 {
  options = cli.read<Options>("turns") catch e { return cli.report(e) }
  run(options) catch e { report_error(1, "{e}") }
}
