// Tells whether a traced thread, which is stopped at a call, is trying to seek in the pipe.

import ./ptrace { Stop }
import ./statx { FileId, Statx }

pub type Finding = no_seek | in_pipe | unknown

pub fn examine(stop: Stop, pipe: FileId) -> Finding {
  match stop.call.aim() {
    :nothing => :no_seek
    :descriptor(number) => look_at(stop.thread, number, pipe)
    :unknown => :unknown
  }
}

// It goes by the thread and not its process, since a thread can have descriptors of its own.
fn look_at(thread: Int, descriptor: u32, pipe: FileId) -> Finding {
  file = Statx.identify("/proc/{thread}/fd/{descriptor}") catch _ { return :unknown }
  if file is some(found) {
    return if found == pipe { :in_pipe } else { :no_seek }
  }

  // The descriptor isn't open, unless the whole thread is hidden or has gone.
  program = Statx.identify("/proc/{thread}/exe") catch _ { return :unknown }
  if program is none { :unknown } else { :no_seek }
}
