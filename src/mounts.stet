// Reads the table in /proc/PID/mountinfo.
import system

pub data Mount {
  id: Int,
  device: Text,  // such as 8:17, and the same for every mount of one file system
  point: Text,
  kind: Text,
  source: Text,
}

pub fn parse(table: [u8]) -> List<Mount> { table.split('\n').filter_map(line => parse_line(line)) }

// A line looks like `32 2 8:17 / /media/old rw shared:1 - ext4 /dev/sdb1 rw`.
fn parse_line(line: [u8]) -> Mount? {
  (before, some(after)) = line.cut_bytes(" - ") else return none
  [id, _, device, _, point, ..] = before.split(' ').list() else return none
  [kind, source, ..] = after.split(' ').list() else return none
  Mount {
    id: try id.parse_digits(10),
    device: unescape(device),
    point: unescape(point),
    kind: unescape(kind),
    source: unescape(source),
  }
}

// The kernel writes a space as \040, and the same for a few other characters.
fn unescape(field: [u8]) -> Text {
  var bytes = List<u8>(), at = 0
  while at < field.size {
    if field[at] == '\\' and octal_byte(field, at + 1) is some(byte) {
      bytes.push(byte)
      at += 4
    } else {
      bytes.push(field[at])
      at += 1
    }
  }

  system.decode_file_name(bytes)
}

fn octal_byte(field: [u8], at: Int) -> u8? {
  digits = try field.slice(at, at + 3)
  u8.of(try digits.parse_digits(8))
}

pub fn Mount.is_on_a_disk(self) -> Bool {
  @source.starts_with("/dev/") and @source != "/dev/fuse" and @kind is not "tmpfs" | "devtmpfs"
}

pub fn Mount.holds_devices(self) -> Bool { @point == "/dev" or @kind is "devtmpfs" | "devpts" }

// Nothing that's open on the others says where a copy's files are.
pub fn Mount.holds_files(self) -> Bool { not @holds_devices() and @kind is not "proc" | "sysfs" }

// Leaves out each mount that a later one covers.
pub fn visible(table: [Mount]) -> List<Mount> {
  Map.of(table, mount => (mount.point, mount)).values()
}

expect parse("32 2 8:17 / /media/old rw shared:1 - ext4 /dev/sdb1 rw\n")
  == [Mount { id: 32, device: "8:17", point: "/media/old", kind: "ext4", source: "/dev/sdb1" }]

expect parse(`5 2 8:1 / /a\040-\040b\134 rw - vfat /dev/sda1 rw`)[0].point == `/a - b\`
expect parse("5 2 0:9 / /x rw - tmpfs  rw")[0].source == ""
expect visible(parse("5 2 8:1 / /x rw - a b rw\n6 5 8:2 / /x rw - a b rw")).map(m => m.id) == [6]
