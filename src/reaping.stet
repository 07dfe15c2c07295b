// Lets a parent hear that its child has ended, which it only does once the tracer has reaped that.
//
// If the parent has several threads, SIGCHLD can wake one of them from a write and then be taken by
// another, and the first would return without a stop. So each thread that may be writing is made to
// stop. That also holds those that are running, so that they can't take the signal meanwhile.

import unix { SignalKind }
import ./proc/processes { Thread }
import ./proc/status { Status }
import ./ptrace { Ptrace }
import ./signals
import ./writes

pub fn reap(thread: Int) {
  parent = parent_at_risk(thread) else return Ptrace.reap(thread)
  stop_writers(parent)
  Ptrace.reap(thread)
  stop_writers(parent)  // One that was asleep may have just woken.
}

fn parent_at_risk(thread: Int) -> Int? {
  ended = try Status.of(thread)
  if ended.process != thread { return none }
  parent = try Status.of(ended.parent)
  if parent.threads > 1 and signals.is_ignored(SignalKind.chld.number, parent) {
    ended.parent
  } else {
    none
  }
}

// The others are left alone, since a stop makes a few calls fail, such as epoll_wait.
fn stop_writers(process: Int) {
  for thread in processes.threads_of(process) {
    if may_be_writing(thread) { Ptrace.interrupt(thread.id) }
  }
}

fn may_be_writing(thread: Thread) -> Bool {
  number = thread.current_call() else return true
  writes.may_write(number)
}
