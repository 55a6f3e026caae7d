// Works out which drives a file system is on, from what the owner has said.
import ./ids { Drive }
import ./mounts { Mount }

// The owner's statement that a file system is on a drive, as in `attic=/media/tapes`. The place is
// a mount point or a device.
pub data Placement { drive: Drive, place: Text }

pub Placement is Shown {
  fn text(self) -> Text { "{@drive}={@place}" }
}

pub Placement is FromText {
  misfit = "must be NAME=MOUNT, with no slash or colon in the name"

  fn read(text: Str) -> Placement? {
    (drive, some(place)) = text.cut('=') else return none

    // A drive with no name goes by a mount point or a device number, and these mustn't collide.
    if drive.is_empty() or drive.has('/') or drive.has(':') or place.is_empty() { return none }
    Placement { drive, place: if place == "/" { place } else { place.trim_suffix("/") } }
  }
}

fn Placement.names(self, mount: Mount) -> Bool {
  mount.point == @place or (mount.is_on_a_disk() and mount.source == @place)
}

pub type DriveMap {
  pub readonly mounts: List<Mount>,  // as the owner sees them
  placements: List<Placement>,
}

pub fn DriveMap.new(table: [Mount], placements: [Placement]) -> DriveMap {
  DriveMap { mounts: mounts.visible(table), placements }
}

pub fn DriveMap.first_unmounted(self) -> Placement? {
  copy @placements.first_where(placement => not @mounts.any(mount => placement.names(mount)))
}

// The mount may be from another process's table. A file system that the owner didn't place is a
// drive of its own if it's on a disk, and is otherwise on none.
pub fn DriveMap.drives_of(self, mount: Mount) -> List<Drive> {
  same = @mounts.filter(each => each.device == mount.device)
  named = @placements.filter(placement => same.any(each => placement.names(each)))
  if not named.is_empty() { return named.map(placement => placement.drive) }
  if not mount.is_on_a_disk() { return [] }
  [same.first()?.point else mount.device]
}

// Sorted and without repeats, so that equal sets of drives are equal lists.
pub fn distinct(all: [Drive]) -> List<Drive> {
  claim every drive: Drive { result.has(drive) == all.has(drive) }

  Set.of(all).keys().sorted()
}
