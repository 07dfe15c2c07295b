// Sees to it that being traced doesn't silently cost a thread a part of what it's writing. Whatever
// stops the thread for the tracer also makes a write that's under way return early. So the thread
// is sent back to write the rest, and then finds that its one call wrote it all.

import ./calls { Call }
import ./endings
import ./ptrace { Ptrace, Registers, Signal, Stop }
import ./signals { Status }
import ./writes

// The size of x86-64's `syscall` instruction.
const instruction_size = 2

// For each thread that has been sent back, the registers that it's to return with if it gets no
// further. They're put back before it runs any code of its own, such as a signal's handler.
pub type Mender { sent_back: Map<Int, Registers> }

pub fn Mender.new() -> Mender { Mender { sent_back: Map() } }

// Returns false if tracing may have left a write short for good. Call it once for each stop.
pub fn Mender.look_at(edit self, stop: Stop) -> Bool {
  claim if result { Mender.mend never returned false }

  thread = stop.thread
  match stop.cause {
    :calling(_) | :entering => true
    :returning => @count_part(thread)
    :trapped => {
      @put_back(thread)
      @mend(thread)
    }
    :signaled(signal) => {
      @put_back(thread)
      @look_at_signal(thread, signal)
    }
    :replaced | :ended => {
      _ = @sent_back.swap_remove(thread)
      true
    }
  }
}

fn Mender.look_at_signal(edit self, thread: Int, signal: Signal) -> Bool {
  now = Ptrace.registers(thread) else return true
  can_wake_another = signals.can_wake_another(signal)
  if not can_wake_another and writes.shortfall(thread, now.call, now.returned) is :nothing {
    return true
  }

  status = Status.of(thread) else return false
  if not status.is_disturbed_by(signal) { return true }
  if can_wake_another and status.threads > 1 { return false }
  @mend(thread)
}

fn Mender.mend(edit self, thread: Int) -> Bool {
  // A write that's short is either gone on with, or reported.
  claim every writes.shortfall returned left {
    result == (left is not :unknown) and if left is :rest(_) { @sent_back.has(thread) }
  }

  claim before Ptrace.set_registers(_, next) { last writes.shortfall returned :rest(next.call) }

  now = Ptrace.registers(thread) else return true
  match writes.shortfall(thread, now.call, now.returned) {
    :nothing => true
    :unknown => false
    :rest(call) => {
      @sent_back[thread] = now

      // The instruction takes the call's number from the register that gets its result.
      position = now.position -% instruction_size
      Ptrace.set_registers(thread, Registers { call, returned: Int(call.number), position })
      true
    }
  }
}

fn Mender.put_back(edit self, thread: Int) {
  if @sent_back.swap_remove(thread) is some(saved) { Ptrace.set_registers(thread, saved) }
}

// The thread has made the call that it was sent back for.
fn Mender.count_part(edit self, thread: Int) -> Bool {
  saved = @sent_back.swap_remove(thread) else return true
  part = Ptrace.registers(thread)?.returned else return true
  Ptrace.set_registers(thread, Registers { ..saved, returned: total(saved.returned, part) })

  // A write that has failed, as when its reader has gone, would have been short anyway.
  if part > 0 or is_interruption(part) { @mend(thread) } else { true }
}

// What one call would have returned, in place of two that returned these.
fn total(first: Int, second: Int) -> Int {
  if second > 0 { return max(first, 0) + second }
  if first > 0 or is_interruption(second) { first } else { second }
}

// The other codes are the kernel's own, for a call that it means to repeat.
fn is_interruption(returned: Int) -> Bool {
  returned == writes.interrupted or -516 <= returned <= -512
}

// A thread that has been sent back isn't given the signal that it ignores, in case another thread
// has just set a handler for it.
pub fn Mender.resume(self, stop: Stop) {
  if @sent_back.has(stop.thread) { return Ptrace.follow_call(stop.thread) }
  match stop.cause {
    :signaled(signal) => Ptrace.resume(stop.thread, signal.number)
    :ended => endings.reap(stop.thread)
    else => Ptrace.resume(stop.thread, 0)
  }
}
