// Tells which of a process's open files it's copying between, as opposed to its logs and the like.
import ./procfs { Descriptor, Status }

// The programs that count as copies, unless the owner names others.
type Program = cp | mv | rsync | ddrescue | dd | cat | pv | tar | cpio

pub fn usual_programs() -> List<Text> { Program.all.map(program => copy program.name) }

// These are never copies, but the file that one reads or writes for a copy is that copy's.
const compressors: List<Text> = [
  "gzip", "gunzip", "zcat", "uncompress",
  "bzip2", "bunzip2", "bzcat",
  "xz", "unxz", "xzcat", "lzma", "unlzma", "lzcat",
  "zstd", "unzstd", "zstdcat", "zstdmt",
]

pub fn is_compressor(program: Str) -> Bool { compressors.has(program) }

const standard_input = 0
const standard_output = 1
const standard_error = 2

pub data Ends { inputs: List<Descriptor>, outputs: List<Descriptor> }

// `is_inherited` says whether the parent has the same descriptor, as it does for flock's lock.
pub fn ends_of(
  program: Str,
  arguments: [Text],
  open: [Descriptor],
  is_inherited: fn(Descriptor) -> Bool,
) -> Ends {
  own = open.filter(file => {
    file.number > standard_error
      and not file.is_folder
      and not file.appends
      and not is_inherited(file)
      and not (is_compressor(program) and is_own_pipe(file, open))
  })

  streams = if Program.from_name(program) is some(known) {
    streams_of(known, arguments)
  } else if is_compressor(program) {
    Streams { input: true, output: true }
  } else {
    Streams { input: not is_log(open, standard_input), output: not is_log(open, standard_output) }
  }

  var inputs = own.filter(file => not file.writes), outputs = own.filter(file => file.writes)
  if inputs.is_empty() and streams.input {
    inputs = open.filter(file => file.number == standard_input)
  }

  if outputs.is_empty() and streams.output {
    outputs = open.filter(file => file.number == standard_output)
  }

  Ends { inputs, outputs }
}

// xz has both ends of a pipe, by which its signal handler wakes it.
fn is_own_pipe(file: Descriptor, open: [Descriptor]) -> Bool {
  open.any(other => other.is_same_file(file) and other.writes != file.writes)
}

// Which standard streams carry a program's data when it has no file of its own open at that end.
// The others may be anything, such as a list of names or a log.
data Streams { input: Bool, output: Bool }

fn streams_of(program: Program, arguments: [Text]) -> Streams {
  match program {
    :cp | :mv | :rsync | :ddrescue => Streams { input: false, output: false }
    :dd | :pv => Streams { input: true, output: true }
    :cat => Streams {
      input: arguments.has("-") or arguments.all(word => word.starts_with("-")),
      output: true,
    }
    :tar => {
      var options = options_in(arguments, with_value: "bCfFgHIKLNTVX")
      if arguments is [first, ..] and not first.starts_with("-") { options.letters.add(first) }
      packs = options.has('c', "--create")
      Streams { input: not packs, output: packs or options.has('O', "--to-stdout") }
    }
    :cpio => {
      options = options_in(arguments, with_value: "CDEFHIMOR")
      Streams {
        input: options.has('i', "--extract"),
        output: options.has('o', "--create") or options.has_long("--to-stdout"),
      }
    }
  }
}

data Options { letters: Text = "", names: List<Text> = [] }

// After a letter that takes a value, the rest of its word is that value.
fn options_in(arguments: [Text], with_value: Str) -> Options {
  var options = Options {}
  for word in arguments {
    if word == "--" { break }
    if word.starts_with("--") {
      options.names.push(word)
    } else if word.strip_prefix("-") is some(letters) {
      for letter in letters.chars {
        if with_value.chars.has(letter) { break }
        options.letters.push_char(letter)
      }
    }
  }

  options
}

fn Options.has(self, letter: u8, name: Str) -> Bool { @letters.has(letter) or @has_long(name) }

// A long option may be cut short.
fn Options.has_long(self, name: Str) -> Bool { @names.any(given => name.starts_with(given)) }

// All that can be said of an unknown program: a stream that goes where the errors go is a log or a
// terminal.
fn is_log(open: [Descriptor], number: Int) -> Bool {
  stream = open.first_where(file => file.number == number) else return false
  open.any(file => file.number == standard_error and file.is_same_file(stream))
}

// The usual programs only share their work with forks of themselves, or through pipes. Any other
// child was started by the shell that they replaced, as in `(cp a b & cp c d)`.
pub fn is_helper_of(process: Status, other: Status) -> Bool {
  process.parent == other.pid and (process.is_fork or Program.from_name(other.name) is none)
}
