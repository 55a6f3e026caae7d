import ./mounts

// Each word is a descriptor, from 0 up: r, w, a for append or d for a folder, and then its inode.
// The result has the numbers of the inputs and the outputs.
fn ends(command: Str, words: Str, inherited: [Int] = []) -> Text {
  var open = List<Descriptor>()
  for word in words.words() {
    open.push(Descriptor {
      number: open.size,
      mount_id: 1,
      inode: word[1..].to_int(),
      reads: word[0] is 'r' | 'd',
      writes: word[0] is 'w' | 'a',
      appends: word[0] == 'a',
      is_folder: word[0] == 'd',
    })
  }

  line = command.words().map(word => "{word}")
  table = mounts.parse("1 1 8:1 / / rw - ext4 /dev/sda1 rw")
  files = OpenFiles { descriptors: open, inherited, table }
  found = of_worker(line[0], line[1..], files, bytes_moved: 0)
  "{found.inputs.map(file => file.number)} {found.outputs.map(file => file.number)}"
}

test "a log isn't a destination" {
  expect ends("cp", "r1 w2 w3 r4 w5") == "[3] [4]"  // cp -v a b > log
  expect ends("cp", "r1 w2 w3") == "[] []"  // the same, between two files
  expect ends("rsync", "r1 w2 w2 a3 r4") == "[4] []"  // rsync --log-file
  expect ends("tar -cvf a.tar b", "r1 w2 w3 w4 d5 r6") == "[5] [3]"  // > log
  expect ends("tar -xf a.tar", "r1 a2 a2 r3") == "[3] []"  // under nohup, between two files
  expect ends("my-copier", "r1 a2 a2 r3") == "[3] []"
}

test "a filter copies through its standard streams" {
  expect ends("dd", "r1 w2 w3") == "[0] [1]"
  expect ends("cat a", "r1 a2 w3 r4") == "[3] [1]"         // >> b
  expect ends("tar -xC b", "r1 w2 w3 d4 w5") == "[0] [4]"  // < a.tar
  expect ends("my-copier", "r1 w2 w3") == "[0] [1]"
}

test "a file that the parent left open isn't a source" {
  expect ends("cp", "r1 w2 w2 r3 r4 w5", inherited: [3]) == "[4] [5]"
}

test "a dd that doesn't open its files as its standard streams isn't copying through those" {
  expect ends("dd if=a of=b", "r1 w2 w2 r3 w4", inherited: [0]) == "[3] [4]"
}
