// Sees to it that being traced doesn't silently cost a thread a part of what it's writing. Whatever
// stops the thread for the tracer also makes a write that's under way return early.

import ./ptrace { Ptrace, Stop }
import ./signals { Status }
import ./writes

// Returns false if tracing may have left a write short.
pub fn look_at(stop: Stop) -> Bool {
  match stop.cause {
    :calling(_) => true
    :trapped => not may_be_short(stop.thread)
    :signaled(signal) => not may_be_short(stop.thread)
      or (Status.of(stop.thread) is some(status) and not status.is_disturbed_by(signal))
  }
}

fn may_be_short(thread: Int) -> Bool {
  Ptrace.registers(thread) is some(now) and writes.may_be_short(thread, now.call, now.returned)
}

pub fn resume(stop: Stop) {
  Ptrace.resume(stop.thread, if stop.cause is :signaled(signal) { signal.number } else { 0 })
}
