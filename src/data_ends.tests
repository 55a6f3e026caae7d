import unix { FakeProcess, Process }
import ./fake_proc { disk_with_mounts, start }
import ./mounts
import ./survey { Scope, jobs }
import ./surveying { found, usages }

with Fs, Disk, FileInfo, FileControl = disk_with_mounts(), Process = FakeProcess.new()

// Each word is a descriptor, from 0 up: r, w, a for append or d for a folder, and then its inode.
// The result has the numbers of the inputs and the outputs.
fn ends(command: Str, words: Str, inherited: [Int] = []) -> Text {
  var open = List<Descriptor>()
  for word in words.words() {
    open.push(Descriptor {
      number: open.size,
      mount_id: 1,
      inode: word[1..].to_int(),
      reads: word[0] is 'r' | 'd',
      writes: word[0] is 'w' | 'a',
      appends: word[0] == 'a',
      is_folder: word[0] == 'd',
    })
  }

  line = command.words().map(word => "{word}")
  table = mounts.parse("1 1 8:1 / / rw - ext4 /dev/sda1 rw")
  files = OpenFiles { descriptors: open, inherited, table }
  found = of_worker(line[0], line[1..], files, bytes_moved: 0)
  "{found.inputs.map(file => file.number)} {found.outputs.map(file => file.number)}"
}

test "a log isn't a destination" {
  expect ends("cp", "r1 w2 w3 r4 w5") == "[3] [4]"  // cp -v a b > log
  expect ends("cp", "r1 w2 w3") == "[] []"  // the same, between two files
  expect ends("rsync", "r1 w2 w2 a3 r4") == "[4] []"  // rsync --log-file
  expect ends("tar -cvf a.tar b", "r1 w2 w3 w4 d5 r6") == "[5] [3]"  // > log
  expect ends("tar -xf a.tar", "r1 a2 a2 r3") == "[3] []"  // under nohup, between two files
  expect ends("my-copier", "r1 a2 a2 r3") == "[3] []"
}

test "a filter copies through its standard streams" {
  expect ends("dd", "r1 w2 w3") == "[0] [1]"
  expect ends("cat a", "r1 a2 w3 r4") == "[3] [1]"         // >> b
  expect ends("tar -xC b", "r1 w2 w3 d4 w5") == "[0] [4]"  // < a.tar
  expect ends("my-copier", "r1 w2 w3") == "[0] [1]"
}

test "a file that the parent left open isn't a source" {
  expect ends("cp", "r1 w2 w2 r3 r4 w5", inherited: [3]) == "[4] [5]"
}

test "a dd that doesn't open its files as its standard streams isn't copying through those" {
  expect ends("dd if=a of=b", "r1 w2 w2 r3 w4", inherited: [0]) == "[3] [4]"
}

test "nohup, which sends errors to standard output, doesn't hide a destination" {
  start(10, "cat 1.dv 2.dv", "1>c1 2>c1 3<b1")
  start(11, "tar cf - .", "1>|1 2>|1 3<b2")
  start(12, "tar xf -", "0<|1 3>d1")
  expect found() == ["[10] /b>/c", "[11, 12] /b>/d"]
}

test "a tar that's between two files isn't copying to its log" {
  start(10, "tar -xvf tapes.tar", "1>/1 3<b1")
  expect found() == ["[10] /b>"]
}

test "a copy's drives are those of its data, wherever its other streams lead" {
  (command, data) = each(usages)
  closed = each("", "3", "4", "34")
  var open = data.words().filter(word => not closed.has(word[0])).map(word => "{word}")
  output = data.words().first_where(word => word[0] == '1') else "1>d2"
  if not data.contains("0<") { open.push("0<d1") }
  open.append([output, each("2>d3", "2{output[1..]}")])
  start(10, command, open.join(" "))

  source = if open.any(word => word.ends_with("b1")) { "/b" } else { "" }
  destination = if open.any(word => word.ends_with("c1")) { "/c" } else { "" }
  expect found() == ["[10] {source}>{destination}"]
}

// Something else that a process has open, such as a lock, a list or the pipe to its log.
data Extra { writes: Bool, is_pipe: Bool, is_high: Bool }

type Extras = List<Extra> where it.size <= 2

fn words_for(extras: Extras) -> Text {
  var words = ""
  for at, Extra { writes, is_pipe, is_high } in extras {
    words.add(" {if is_high { 63 - at } else { 6 + at }}{if writes { ">" } else { "<" }}")
    words.add("{if is_pipe { "|" } else { "d" }}{90 + at}")
  }

  words
}

fn is_one_job_across(scope: Scope = Scope { programs: programs.usual_programs() }) -> Bool {
  jobs(scope) is [job] and job.source.drives.has("/b") and job.destination.drives.has("/c")
}

test "the drives of a copy's data count, whatever else it has open" (extras: Extras) {
  (command, data) = each(usages + [("my-copier", "0<b1@900 1>c1@900"), ("my-copier", "3<b1 4>c1")])
  start(10, command, "0<d1 1>d2 2>d3 {data} {words_for(extras)}")
  expect is_one_job_across(Scope { programs: programs.usual_programs() + ["my-copier"] })
}

test "so do those at the ends of a pipeline, whatever else each part has open" (
  extras: [Extras; 3],
) {
  parts = each<[(Text, Text); 3]>(
    [("gzip -d", "0<b1 1>|1"), ("dd", "0<|1 1>|2"), ("xz", "0<|2 1>c1")],
    [("tar c .", "3<b1 1>|1"), ("pv", "0<|1 1>|2"), ("tar x", "0<|2 4>c1")],
    [("zcat a", "3<b1 1>|1"), ("my-copier", "0<|1 1>|2"), ("zstd -o b", "0<|2 4>c1")],
  )

  for at, (command, data) in parts { start(10 + at, command, "{data} {words_for(extras[at])}") }
  expect is_one_job_across(Scope { programs: programs.usual_programs() + ["my-copier"] })
}

test "a file that flock holds for a copy isn't one of its drives" {
  start(9, "flock", "3</7")
  start(10, "cp", "3</7 4<b1 5>c1", parent: 9)
  expect found() == ["[10] /b>/c"]
}

test "a source counts though the parent has opened it too, by the same number" {
  start(9, "python3", "3<b1")
  start(10, "cp", "3<b1@900 4>c1", parent: 9)
  expect found() == ["[10] /b>/c"]
}

test "the log of a program that the owner names doesn't count, as it's so much shorter" {
  start(10, "my-copier", "0<d1@20 1>d2@900 2>{each("d2", "v1")} 3<b1 4>c1")
  Fs.files["/proc/10/io"] = "rchar: 1000000".bytes
  expect found(Scope { programs: ["my-copier"] }) == ["[10] /b>/c"]
}
