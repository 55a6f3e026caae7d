// Reads a program's command line, to tell which of its standard streams have its data.
import ./programs { Program }

// What a program's command line says of one of its standard streams.
pub type StreamUse =
  | carries_data
  | other     // It may be anything else, such as a list of names or a log.
  | reopened  // GNU's dd opens the file that it's given as this stream, but other dds don't.
  | unknown

pub data Streams { input: StreamUse, output: StreamUse }

fn data_if(condition: Bool) -> StreamUse {
  if condition { :carries_data } else { :other }
}

pub fn streams_of(name: Str, arguments: [Text]) -> Streams {
  if Program.from_name(name) is some(program) { return usual_streams(program, arguments) }
  if programs.is_compressor(name) { return filter_streams(arguments) }
  Streams { input: :unknown, output: :unknown }
}

fn usual_streams(program: Program, arguments: [Text]) -> Streams {
  match program {
    :cp | :mv | :rsync | :ddrescue => Streams { input: :other, output: :other }
    :dd => Streams { input: dd_use("if=", arguments), output: dd_use("of=", arguments) }
    :pv => filter_streams(arguments)
    :cat => Streams { input: data_if(reads_standard_input(arguments)), output: :carries_data }
    :tar => {
      options = options_in(with_dashes(arguments), with_value: tar_letters_with_value)
      streams_archive = options.value_of(["-f", "--file"]) is none | some("-")
      packs = options.has('c', "--create")
      Streams {
        input: data_if(streams_archive and not packs),
        output: data_if((streams_archive and packs) or options.has('O', "--to-stdout")),
      }
    }
    :cpio => {
      options = options_in(arguments, with_value: "CDEFHIMOR")
      streams_archive = options.value_of(["-F", "-I", "-O", "--file"]) is none | some("-")
      Streams {
        input: data_if(streams_archive and options.has('i', "--extract")),
        output: data_if(
          (streams_archive and options.has('o', "--create")) or options.has_long("--to-stdout")
        ),
      }
    }
  }
}

fn dd_use(operand: Str, arguments: [Text]) -> StreamUse {
  if arguments.any(word => word.starts_with(operand)) { :reopened } else { :carries_data }
}

fn reads_standard_input(arguments: [Text]) -> Bool {
  arguments.has("-") or arguments.all(word => word.starts_with("-"))
}

// For pv or a compressor. A word that isn't an option may be a file, or else an option's value.
fn filter_streams(arguments: [Text]) -> Streams {
  names_output = options_in(arguments, with_value: "o").value_of(["-o", "--output"]) is not none
  Streams {
    input: if reads_standard_input(arguments) { :carries_data } else { :unknown },
    output: if names_output { :unknown } else { :carries_data },
  }
}

const tar_letters_with_value = "bCfFgHIKLNTVX"

// Rewrites tar's old style, as in `cfg a.tar snap`, to `-c -f a.tar -g snap`.
fn with_dashes(arguments: [Text]) -> List<Text> {
  first = arguments.first() else return []
  if first.starts_with("-") { return arguments }
  var words = List<Text>(), next = 1
  for letter in first.chars {
    words.push("-{letter}")
    if tar_letters_with_value.chars.has(letter) and next < arguments.size {
      words.push(arguments[next])
      next += 1
    }
  }

  words + arguments[next..]
}

// `values` has each long option, and each letter that takes a value, with what would be its value.
data ParsedOptions { letters: Text = "", values: Map<Text, Text> = Map() }

// After a letter that takes a value, the rest of its word is that value, or else the next word.
fn options_in(arguments: [Text], with_value: Str) -> ParsedOptions {
  var options = ParsedOptions {}
  for at, word in arguments {
    if word == "--" { break }
    next = arguments.get(at + 1) else ""
    if word.starts_with("--") {
      (name, value) = word.cut('=')
      options.values[name] = value else next
    } else if word.strip_prefix("-") is some(letters) {
      end = letters.bytes.find_where(letter => with_value.has(letter)) else letters.size
      options.letters.add(letters[..end])
      if end < letters.size {
        rest = letters[end + 1..]
        options.values["-{Char(letters[end])}"] = if rest.is_empty() { next } else { rest }
      }
    }
  }

  options
}

fn ParsedOptions.has(self, letter: u8, name: Str) -> Bool {
  @letters.has(letter) or @has_long(name)
}

// A long option may be cut short.
fn ParsedOptions.has_long(self, name: Str) -> Bool {
  @values.any((given, _) => name.starts_with(given))
}

fn ParsedOptions.value_of(self, names: [Text]) -> Text? {
  copy names.filter_map(name => copy @values.get(name)).first()
}
