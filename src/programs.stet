// What's known of programs by their names.
import ./procfs { Status }

// The programs that count as copies, unless the owner names others.
pub type Program = cp | mv | rsync | ddrescue | dd | cat | pv | tar | cpio

pub fn usual_programs() -> List<Text> { Program.all.map(program => copy program.name) }

pub fn is_usual(program: Str) -> Bool { Program.from_name(program) is not none }

// These are never copies, but the file that one reads or writes for a copy is that copy's.
const compressors: List<Text> = [
  "gzip", "gunzip", "zcat", "uncompress",
  "bzip2", "bunzip2", "bzcat",
  "xz", "unxz", "xzcat", "lzma", "unlzma", "lzcat",
  "zstd", "unzstd", "zstdcat", "zstdmt",
]

pub fn is_compressor(program: Str) -> Bool { compressors.has(program) }

// The usual programs only share their work with forks of themselves, or through pipes. Any other
// child was started by the shell that they replaced, as in `(cp a b & cp c d)`.
pub fn is_helper_of(process: Status, other: Status) -> Bool {
  process.parent == other.pid and (process.is_fork or not is_usual(other.name))
}
