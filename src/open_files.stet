// What one process has open.
import ./ids { Pipe }
import ./mounts { Mount }
import ./procfs { Descriptor, standard_error, standard_input, standard_output }

pub data OpenFiles {
  descriptors: List<Descriptor>,
  inherited: List<Int>,  // the numbers of those that its parent has too, as for flock's lock
  table: List<Mount>,
}

// Finding what's inherited takes as long again, so that's left empty unless `parent` is given.
pub fn of(pid: Int, parent: Int? = none) -> OpenFiles? {
  descriptors = try procfs.descriptors_of(pid)
  inherited = descriptors.filter(file => {
    parent is some(other) and procfs.descriptor_of(other, file.number) == file
  })

  OpenFiles {
    descriptors,
    inherited: inherited.map(file => file.number),
    table: try procfs.mounts_of(pid),
  }
}

pub fn OpenFiles.stream(self, number: Int) -> read Descriptor? {
  @descriptors.first_where(file => file.number == number)
}

pub fn OpenFiles.is_same_as(self, file: Descriptor, number: Int) -> Bool {
  @stream(number) is some(stream) and stream.is_same_file(file)
}

pub fn OpenFiles.is_standard_stream(self, file: Descriptor) -> Bool {
  [standard_input, standard_output, standard_error].any(number => @is_same_as(file, number))
}

// The files that it may have opened for itself. One that a script left open, and then ended, can't
// be told from those.
pub fn OpenFiles.own_files(self) -> List<Descriptor> {
  @descriptors.filter(file => {
    file.number > standard_error
      and not file.is_folder
      and not @inherited.has(file.number)
      and not @is_spare(file)
  })
}

// A shell keeps its own descriptors from this one up.
const first_spare_number = 10

// After `2> >(tee log)`, a program has that pipe by the shell's number for it too.
fn OpenFiles.is_spare(self, file: Descriptor) -> Bool {
  file.number >= first_spare_number
    and (@is_same_as(file, standard_output) or @is_same_as(file, standard_error))
}

// xz has both ends of a pipe, by which its signal handler wakes it. So does make, to count its
// jobs.
pub fn OpenFiles.has_both_ends(self, file: Descriptor) -> Bool {
  @descriptors.any(other => other.is_same_file(file) and other.writes != file.writes)
}

pub fn OpenFiles.pipes_among(self, files: [Descriptor]) -> List<Pipe> {
  files.filter(file => file.is_pipe(@table) and file.inode is not none).map(file => file.id())
}

pub fn OpenFiles.pipes_at(self, number: Int) -> List<Pipe> {
  @pipes_among(@descriptors.filter(file => file.number == number))
}

pub fn OpenFiles.pipes_read(self) -> List<Pipe> {
  @pipes_among(@descriptors.filter(file => file.reads))
}

pub fn OpenFiles.pipes_written(self) -> List<Pipe> {
  @pipes_among(@descriptors.filter(file => file.writes))
}
