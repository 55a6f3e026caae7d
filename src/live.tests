import unix { FakeProcess, Process }
import ./fake_proc { disk_with_mounts, inode_of, start }
import ./hazards { Hazard }
import ./programs
import ./survey { Scope, jobs }
import ./surveying { found, usages }

with Fs, Disk, FileInfo, FileControl = disk_with_mounts(), Process = FakeProcess.new()

// What a copy may read, as the mode and mount of its descriptor, and the name in /dev whose inode
// it has. The fake has no block device, so a pipe stands in for one.
table Source     | opening: Str | twin: Str | can_wait: Bool {
  video_file     | "<b"         | "video0"  | true
  pipe           | "<|"         | "video0"  | true
  null           | "<v"         | "null"    | true
  disc           | "<v"         | "sr0"     | true
  tcp            | "=s"         | "null"    | true
  udp            | "=s"         | "video0"  | false
  udp6           | "=s"         | "tty"     | false
  camera         | "<v"         | "video0"  | false
  keyboard       | "<v"         | "tty"     | false
  other_terminal | "<t"         | "null"    | false
}

fn Source.hazard(self) -> Hazard? {
  if @can_wait { none } else { :live_source }
}

// Starts it on the terminal of the shell 9, which is its input unless the source is.
fn start_reading(pid: Int, command: Str, source: Source, number: Str, files: Str) {
  start(9, "bash", "0=t99 1=t99 2=t99")
  input = "{number}{source.opening}{inode_of(source.twin)}"
  start(pid, command, "0=t99 1=t99 2=t99 {input} {files}", parent: 9)
  for (name, inode) in [("udp", inode_of("video0")), ("udp6", inode_of("tty"))] {
    row = "  70: 0100007F:0046 00000000:0000 07 0:0 00:0 0  70  0 {inode} 2 0 70"
    Fs.files["/proc/{pid}/net/{name}"] = "sl local_address\n{row}\n".bytes
  }
}

fn hazards_found() -> List<Hazard?> {
  jobs(Scope { programs: programs.usual_programs() + ["my-copier"] }).map(job => job.hazard)
}

test "a copy is at risk just when its source can't wait, however it reads that" {
  (command, data) = each(usages + [("my-copier", "0<b1 1>c1"), ("my-copier", "3<b1 4>c1")])
  (input, output) = (data[..1], data[5..])
  source = each(Source.all)

  // The usual programs can't open a socket, though they may be given one.
  if source.opening[0] == '=' and input != "0" and command != "my-copier" { return }
  start_reading(10, command, source, input, "{output} {each("", "2>d3", "6<d4 7>d5")}")
  expect hazards_found() == [source.hazard()]
}

test "so is a whole pipeline, whether a copy or a compressor reads the source" {
  source = each(Source.all)
  start_reading(10, each("cat", "gzip"), source, "0", "1>|81")
  start(11, "gpg", "0<|81 1>|82")
  start(12, "dd", "0<|82 1>c1")
  expect hazards_found() == [source.hazard()]
}

test "a program that the owner names may open a device both ways, and that may be its terminal" {
  (name, hazard) = each<(Text, Hazard?)>(("video0", :live_source), ("tty", none))
  start(10, "my-copier", "3=v{inode_of(name)} 4>c1")
  expect hazards_found() == [hazard]
}

test "the branches of a tee that reads a device are one job" {
  start_reading(10, "tee", :camera, "0", "1>|81 3>|82")
  start(11, "dd", "0<|81 1>b1")
  start(12, "dd", "0<|82 1>c1")
  expect found() == ["[11, 12] >/b+/c"]
}

test "merely having a terminal isn't a risk, even between two files" {
  (command, data) = each(usages + [("tar -rf x.tar a", "3<b1 9=c1"), ("my-copier", "3<b1 4>c1")])
  if not data.starts_with("3") { return }
  start_reading(10, command, :video_file, "3", "{data} {each("", "2>d3")}")
  _ = Fs.files.swap_remove("/proc/10/fdinfo/3")
  expect hazards_found() == [none]
}
