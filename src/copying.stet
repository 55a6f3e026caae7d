// Tells which of a process's open files it's copying between, as opposed to its logs and the like.
import ./mounts { Mount }
import ./procfs { Descriptor, Status }

// The programs that count as copies, unless the owner names others.
type Program = cp | mv | rsync | ddrescue | dd | cat | pv | tar | cpio

pub fn usual_programs() -> List<Text> { Program.all.map(program => copy program.name) }

// These are never copies, but the file that one reads or writes for a copy is that copy's.
const compressors: List<Text> = [
  "gzip", "gunzip", "zcat", "uncompress",
  "bzip2", "bunzip2", "bzcat",
  "xz", "unxz", "xzcat", "lzma", "unlzma", "lzcat",
  "zstd", "unzstd", "zstdcat", "zstdmt",
]

pub fn is_compressor(program: Str) -> Bool { compressors.has(program) }

const standard_input = 0
const standard_output = 1
const standard_error = 2

// A shell keeps its own descriptors from this one up.
const first_spare_number = 10

// What one process has open. `inherited` has the descriptors that its parent has too, as it does
// for flock's lock.
pub data Holdings { open: List<Descriptor>, inherited: List<Int>, table: List<Mount> }

pub fn holdings_of(process: Status) -> Holdings? {
  open = try procfs.descriptors_of(process.pid)
  inherited = open.filter(file => procfs.descriptor_of(process.parent, file.number) == file)
  Holdings {
    open,
    inherited: inherited.map(file => file.number),
    table: try procfs.mounts_of(process.pid),
  }
}

fn Holdings.stream(self, number: Int) -> read Descriptor? {
  @open.first_where(file => file.number == number)
}

fn Holdings.is_same_as(self, file: Descriptor, number: Int) -> Bool {
  @stream(number) is some(stream) and stream.is_same_file(file)
}

// The files that it may have opened for itself. One that a script left open, and then ended, can't
// be told from those.
fn Holdings.own_files(self) -> List<Descriptor> {
  @open.filter(file => {
    file.number > standard_error
      and not file.is_folder
      and not @inherited.has(file.number)
      and not @is_spare(file)
  })
}

// After `2> >(tee log)`, a program has that pipe by the shell's number for it too.
fn Holdings.is_spare(self, file: Descriptor) -> Bool {
  file.number >= first_spare_number
    and (@is_same_as(file, standard_output) or @is_same_as(file, standard_error))
}

// xz has both ends of a pipe, by which its signal handler wakes it. So does make, to count its
// jobs.
fn Holdings.has_both_ends(self, file: Descriptor) -> Bool {
  @open.any(other => other.is_same_file(file) and other.writes != file.writes)
}

// A socket or a device that it can read, other than its terminal.
fn Holdings.is_two_way_source(self, file: Descriptor) -> Bool {
  file.reads
    and not file.is_file(@table)
    and not [standard_input, standard_output, standard_error].any(at => @is_same_as(file, at))
}

pub data Ends { inputs: List<Descriptor>, outputs: List<Descriptor> }

// For a process that isn't a copy, these are all that might have data.
pub fn Holdings.relay_ends(self) -> Ends {
  own = @own_files().filter(file => not @has_both_ends(file))
  Ends {
    inputs: own.filter(file => not file.writes)
      + @open.filter(file => file.number == standard_input),
    outputs: own.filter(file => file.writes) + @open.filter(file => file.number == standard_output),
  }
}

// These have the process's data, and whatever can't be told from that.
pub fn ends_of(program: Str, arguments: [Text], held: Holdings, bytes_moved: Int) -> Ends {
  own = held.own_files().filter(file => {
    not file.appends and not (is_compressor(program) and held.has_both_ends(file))
  })

  streams = if Program.from_name(program) is some(known) {
    streams_of(known, arguments)
  } else if is_compressor(program) {
    filter_streams(arguments)
  } else {
    Streams { input: :unknown, output: :unknown }
  }

  // The usual programs open a source just for reading, but a recorder may open one both ways.
  may_record = Program.from_name(program) is none and not is_compressor(program)
  inputs = own.filter(file => not file.writes or (may_record and held.is_two_way_source(file)))
  outputs = own.filter(file => file.writes)
  Ends {
    inputs: held.with_stream(inputs, standard_input, streams.input, bytes_moved),
    outputs: held.with_stream(outputs, standard_output, streams.output, bytes_moved),
  }
}

// Adds the standard stream to the process's own files at that end, if it may have data too.
fn Holdings.with_stream(
  self,
  own: [Descriptor],
  number: Int,
  role: Role,
  bytes_moved: Int,
) -> List<Descriptor> {
  stream = @stream(number) else return own
  is_only_file = own.is_empty()
  has_errors = @is_same_as(stream, standard_error)
  is_shared = has_errors or @inherited.has(number)
  has_data = match role {
    :carries_data => true
    :other => false
    :reopened => is_only_file or not is_shared

    // A stream that goes where the errors go is likely a log, and a log is far shorter than data.
    :unknown if stream.is_pipe(@table) => is_only_file or not has_errors
    :unknown if stream.is_file(@table) =>
      (is_only_file and not has_errors) or stream.position > bytes_moved / 100

    // A shell passes on its terminal open both ways, but opens `< DEVICE` just for reading.
    :unknown if stream.writes and stream.mount_in(@table) is not none =>
      is_only_file and not is_shared
    :unknown => not has_errors
  }

  if has_data { own + [stream] } else { own }
}

// What a program's command line says of one of its standard streams.
type Role =
  | carries_data
  | other     // It may be anything else, such as a list of names or a log.
  | reopened  // GNU's dd opens the file that it's given as this stream, but other dds don't.
  | unknown

data Streams { input: Role, output: Role }

fn data_if(condition: Bool) -> Role {
  if condition { :carries_data } else { :other }
}

fn streams_of(program: Program, arguments: [Text]) -> Streams {
  match program {
    :cp | :mv | :rsync | :ddrescue => Streams { input: :other, output: :other }
    :dd => Streams { input: dd_role("if=", arguments), output: dd_role("of=", arguments) }
    :pv => filter_streams(arguments)
    :cat => Streams { input: data_if(reads_standard_input(arguments)), output: :carries_data }
    :tar => {
      options = options_in(with_dashes(arguments), with_value: tar_letters_with_value)
      streams_archive = options.value_of(["-f", "--file"]) is none | some("-")
      packs = options.has('c', "--create")
      Streams {
        input: data_if(streams_archive and not packs),
        output: data_if((streams_archive and packs) or options.has('O', "--to-stdout")),
      }
    }
    :cpio => {
      options = options_in(arguments, with_value: "CDEFHIMOR")
      streams_archive = options.value_of(["-F", "-I", "-O", "--file"]) is none | some("-")
      Streams {
        input: data_if(streams_archive and options.has('i', "--extract")),
        output: data_if(
          (streams_archive and options.has('o', "--create")) or options.has_long("--to-stdout")
        ),
      }
    }
  }
}

fn dd_role(operand: Str, arguments: [Text]) -> Role {
  if arguments.any(word => word.starts_with(operand)) { :reopened } else { :carries_data }
}

fn reads_standard_input(arguments: [Text]) -> Bool {
  arguments.has("-") or arguments.all(word => word.starts_with("-"))
}

// For pv or a compressor. A word that isn't an option may be a file, or else an option's value.
fn filter_streams(arguments: [Text]) -> Streams {
  names_output = options_in(arguments, with_value: "o").value_of(["-o", "--output"]) is not none
  Streams {
    input: if reads_standard_input(arguments) { :carries_data } else { :unknown },
    output: if names_output { :unknown } else { :carries_data },
  }
}

const tar_letters_with_value = "bCfFgHIKLNTVX"

// Rewrites tar's old style, as in `cfg a.tar snap`, to `-c -f a.tar -g snap`.
fn with_dashes(arguments: [Text]) -> List<Text> {
  first = arguments.first() else return []
  if first.starts_with("-") { return arguments }
  var words = List<Text>(), next = 1
  for letter in first.chars {
    words.push("-{letter}")
    if tar_letters_with_value.chars.has(letter) and next < arguments.size {
      words.push(arguments[next])
      next += 1
    }
  }

  words + arguments[next..]
}

// `values` has each long option, and each letter that takes a value, with what would be its value.
data Options { letters: Text = "", values: Map<Text, Text> = Map() }

// After a letter that takes a value, the rest of its word is that value, or else the next word.
fn options_in(arguments: [Text], with_value: Str) -> Options {
  var options = Options {}
  for at, word in arguments {
    if word == "--" { break }
    next = arguments.get(at + 1) else ""
    if word.starts_with("--") {
      (name, value) = word.cut('=')
      options.values[name] = value else next
    } else if word.strip_prefix("-") is some(letters) {
      end = letters.bytes.find_where(letter => with_value.has(letter)) else letters.size
      options.letters.add(letters[..end])
      if end < letters.size {
        rest = letters[end + 1..]
        options.values["-{Char(letters[end])}"] = if rest.is_empty() { next } else { rest }
      }
    }
  }

  options
}

fn Options.has(self, letter: u8, name: Str) -> Bool { @letters.has(letter) or @has_long(name) }

// A long option may be cut short.
fn Options.has_long(self, name: Str) -> Bool { @values.any((given, _) => name.starts_with(given)) }

fn Options.value_of(self, names: [Text]) -> Text? {
  copy names.filter_map(name => copy @values.get(name)).first()
}

// The usual programs only share their work with forks of themselves, or through pipes. Any other
// child was started by the shell that they replaced, as in `(cp a b & cp c d)`.
pub fn is_helper_of(process: Status, other: Status) -> Bool {
  process.parent == other.pid and (process.is_fork or Program.from_name(other.name) is none)
}
