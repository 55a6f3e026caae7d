// Tells whether a source is live, so that a pause could lose data. Nothing says if one can wait, so
// a UDP socket counts, and so does any character device but /dev/null.
import io
import ./mounts { Mount }
import ./procfs { Descriptor }

// A socket or a device that can't be identified is taken to be live.
pub fn is_live(pid: Int, source: Descriptor, table: [Mount]) -> Bool {
  if source.is_pipe(table) { return false }
  mount = source.mount_in(table)
    else return source.inode is not some(inode) or procfs.udp_sockets_of(pid).has(inode)

  mount.holds_devices() and not (is_harmless(source, mount) catch _ { false })
}

// The links in /proc/PID/fd can't be read, so this looks for the same file in /dev.
fn is_harmless(source: Descriptor, mount: Mount) -> Bool {
  if is_same(io.stat("/dev/null"), source, mount) { return true }
  if source.writes and is_same(io.stat("/dev/tty"), source, mount) { return true }
  io.list("/dev").any(entry => {
    entry.stat.kind is not :char_device and is_same(entry.stat, source, mount)
  })
}

fn is_same(known: io.Stat?, source: Descriptor, mount: Mount) -> Bool {
  known is some(file) and file.inode == source.inode and device_name(file.device) == mount.device
}

// As /proc/PID/mountinfo writes it.
fn device_name(number: Int) -> Text {
  "{(number >> 8) & 0xfff}:{(number & 0xff) | ((number >> 12) & 0xfff00)}"
}

expect device_name(6) == "0:6" and device_name(0x10_08_2c) == "8:300"
