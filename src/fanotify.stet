// Linux's fanotify, which fanotify.c calls. Unlike inotify, it never merges the events of two
// processes. But it does merge one process's through one name, and some kernels and containers
// don't offer it.

import glue

pub foreign type OpenLog

pub port Fanotify {
  OpenLog.start(path: [u8]) -> OpenLog fails glue.LibraryError

  // Returns the ID of each process that has opened the file since the last call, without waiting.
  // Except for root, any other process's is given as 0.
  OpenLog.take_openers(self) -> List<Int> fails glue.LibraryError
}
