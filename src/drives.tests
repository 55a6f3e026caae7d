const table = """
  20 1 0:5 / /dev rw - devtmpfs udev rw
  21 1 0:6 / /dev/shm rw - tmpfs /dev/shm rw
  30 1 8:1 / / rw - ext4 /dev/sda1 rw
  31 30 8:17 / /media/tapes rw - ext4 /dev/sdb1 rw
  32 30 8:18 / /media/discs rw - fuseblk /dev/sdb2 rw
  33 30 8:17 /1998 /home/ann/1998 rw - ext4 /dev/sdb1 rw
  34 30 0:50 / /net rw - nfs4 nas:/videos rw
  """

fn map_of(statements: Str) -> DriveMap {
  placements = statements.words().map(word => Placement.read(word) else panic("a bad placement"))
  DriveMap(mounts.parse(table), placements)
}

// The drives of each mount in the table.
fn drives(statements: Str) -> Text {
  map = map_of(statements)
  map.mounts.map(mount => map.drives_of(mount).join("+")).join(",")
}

test "each file system on a disk is a drive of its own, wherever it's mounted" {
  expect drives("") == ",,/,/media/tapes,/media/discs,/media/tapes,"
}

test "the owner joins file systems by mount point or by device" {
  expect drives("old=/home/ann/1998/ old=/dev/sdb2") == ",,/,old,old,old,"
}

test "the owner can place any file system, and on several drives" {
  expect drives("left=/ right=/ nas=/net")
    == ",,left+right,/media/tapes,/media/discs,/media/tapes,nas"
}

test "a mount that only a container sees is known by its device" {
  inside = mounts.parse(
    "90 1 8:18 / /in rw - fuseblk /dev/sdb2 rw\n91 1 8:33 / /out rw - ext4 /dev/sdc1 rw"
  )
  expect inside.map(mount => map_of("old=/media/discs").drives_of(mount)) == [["old"], ["8:33"]]
}

test "a place that isn't a mount is noticed" {
  expect map_of("old=/media/tapes").first_unmounted() is none
  expect map_of("old=/media/tapes old=/media/tapes/1998").first_unmounted()?.place
    == "/media/tapes/1998"
}

expect Placement.read(each("old", "=/a", "old=", "/a=/b", "8:1=/a")) is none
