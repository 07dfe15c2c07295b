// Linux's ptrace and seccomp, which ptrace.c calls. The calls that trace have to come from one
// thread, so none has `within`, even if it waits.

import glue
import ./calls { Call }
import ./filter { Instruction }

// A thread that waits to be resumed, and the call that it's about to make. Each thread also stops
// as it ends, with the call that it was in, since being killed wipes out an earlier stop.
pub data Stop { thread: Int, call: Call }

pub port Ptrace {
  // Lets `ancestor` and its descendants trace this process, and puts `filter` on it for good. Until
  // it's traced, a call that the filter stops just fails.
  submit(ancestor: Int, filter: [Instruction]) fails glue.LibraryError

  // Traces `process` and all that it starts. If this process ends first, they're killed.
  attach(process: Int) fails glue.LibraryError

  // Waits for the next stop, and meanwhile passes on the traced threads' signals. Returns none once
  // they've all ended.
  next_stop() -> Stop? fails glue.LibraryError

  // Returns the 8 bytes at `address` in a stopped thread's memory, or none if they can't be read.
  peek(thread: Int, address: u64) -> u64?

  resume(thread: Int)
}
