// The names by which processes, jobs, drives, files and pipes are known.

// Process 1 is init, which is never a copy and can't be paused.
pub type Pid = Int where it > 1

// A pid can be reused, but a pid and a start time together name just one process.
pub data ProcessId { pid: Pid, start_time: Int }

// A job goes by its oldest process.
pub type JobId = ProcessId

// The name that the owner gave a drive, or else the device of the one file system that it holds.
pub type Drive = Text

// Linux before 5.14 doesn't give the inode of an open file.
pub data FileId { mount_id: Int, inode: Int? }

pub type Pipe = FileId
