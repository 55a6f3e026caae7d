// What --list prints, so that the owner can check the drives before anything is paused.
import unicode
import ./drives { DriveMap }
import ./survey { Job }

pub fn report(drive_map: DriveMap, jobs: [Job]) -> Text {
  var mounts: List<List<Text>> = [["FILE SYSTEM", "DEVICE", "DRIVE"]]
  for mount in drive_map.mounts {
    names = drives.distinct(drive_map.drives_of(mount))
    if not names.is_empty() { mounts.push([mount.point, mount.source, names.join("+")]) }
  }

  var copies: List<List<Text>> = [["PID", "DRIVES", "COMMAND"]]
  for job in jobs {
    if job.has_drives() { copies.push(["{job.id.pid}", job.route(), job.command]) }
  }

  found = if copies.size == 1 {
    "No copies are running.\n"
  } else {
    unicode.format_table(copies, [])
  }

  "{unicode.format_table(mounts, [])}\n{found}"
}
