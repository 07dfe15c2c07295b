// Linux's statx, which statx.c calls. The standard library only gives the creation time of an open
// file, which leaves out links, pipes and whatever can't be read.

import glue
import system { FileTime }

pub data FileId { device: u64, inode: u64 }

pub port Statx {
  // Follows no link at the end of the path, which can have any length. Returns none if the file
  // system doesn't record when a file was created.
  created(path: [u8]) -> FileTime? fails glue.LibraryError

  // Follows links, and returns none if nothing is there. It doesn't ask a network or FUSE disk's
  // server, which may be waiting for the caller.
  identify(path: [u8]) -> FileId? fails glue.LibraryError

  // The clock that new files are stamped with. It ticks only every few milliseconds.
  file_clock() -> FileTime
}
