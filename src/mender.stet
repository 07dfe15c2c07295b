// Sees to it that being traced doesn't silently cost a thread a part of what it's writing. Whatever
// stops the thread for the tracer also makes a write that's under way return early. So the thread
// is sent back to write the rest, and then finds that its one call wrote it all.

import ./calls { Call }
import ./proc/status { Status }
import ./ptrace { Ptrace, Registers, Signal, Stop }
import ./signals
import ./writes

// The size of x86-64's `syscall` instruction.
const instruction_size = 2

// For each thread that has been sent back, the registers that it's to return with if it gets no
// further. They're put back before it runs any code of its own, such as a signal's handler.
pub type Mender { sent_back: Map<Int, Registers> }

pub fn Mender.new() -> Mender { Mender { sent_back: Map() } }

// Whether tracing may have left a thread's write short for good. One that's being finished, or that
// would have been short anyway, is `:unharmed`.
pub type WriteState = unharmed | left_short

// Whether the thread is on its way to write the rest. Its call then has to be followed to its end.
pub fn Mender.has_sent_back(self, thread: Int) -> Bool { @sent_back.has(thread) }

// Rewrites the stopped thread's registers as its write needs. Call it once for each stop.
pub fn Mender.mend(edit self, stop: Stop) -> WriteState {
  claim if result is :unharmed { Mender.send_back_if_short never returned :left_short }

  thread = stop.thread
  match stop.cause {
    :calling(_) | :entering => :unharmed
    :returning => @count_part(thread)
    :trapped => {
      @put_back(thread)
      @send_back_if_short(thread)
    }
    :signaled(signal) => {
      @put_back(thread)
      @mend_after_signal(thread, signal)
    }
    :replaced | :ended => {
      _ = @sent_back.swap_remove(thread)
      :unharmed
    }
  }
}

fn Mender.mend_after_signal(edit self, thread: Int, signal: Signal) -> WriteState {
  now = Ptrace.registers(thread) else return :unharmed
  can_wake_another = signals.can_wake_another(signal)
  if not can_wake_another and writes.shortfall(thread, now.call, now.returned) is :nothing {
    return :unharmed
  }

  status = Status.of(thread) else return :left_short
  if not signals.disturbs(signal, status) { return :unharmed }
  if can_wake_another and status.threads > 1 { return :left_short }
  @send_back_if_short(thread)
}

fn Mender.send_back_if_short(edit self, thread: Int) -> WriteState {
  // A write that's short is either gone on with, or reported.
  claim every writes.shortfall returned left {
    (result is :left_short) == (left is :unknown) and if left is :rest(_) { @sent_back.has(thread) }
  }

  claim before Ptrace.set_registers(_, next) { last writes.shortfall returned :rest(next.call) }

  now = Ptrace.registers(thread) else return :unharmed
  match writes.shortfall(thread, now.call, now.returned) {
    :nothing => :unharmed
    :unknown => :left_short
    :rest(call) => {
      @sent_back[thread] = now

      // The instruction takes the call's number from the register that gets its result.
      position = now.position -% instruction_size
      Ptrace.set_registers(thread, Registers { call, returned: Int(call.number), position })
      :unharmed
    }
  }
}

fn Mender.put_back(edit self, thread: Int) {
  if @sent_back.swap_remove(thread) is some(saved) { Ptrace.set_registers(thread, saved) }
}

// The thread has made the call that it was sent back for.
fn Mender.count_part(edit self, thread: Int) -> WriteState {
  saved = @sent_back.swap_remove(thread) else return :unharmed
  part = Ptrace.registers(thread)?.returned else return :unharmed
  Ptrace.set_registers(thread, Registers { ..saved, returned: total(saved.returned, part) })

  // A write that has failed, as when its reader has gone, would have been short anyway.
  if part > 0 or is_interruption(part) { @send_back_if_short(thread) } else { :unharmed }
}

// What one call would have returned, in place of two that returned these.
fn total(first: Int, second: Int) -> Int {
  if second > 0 { return max(first, 0) + second }
  if first > 0 or is_interruption(second) { first } else { second }
}

// The other codes are the kernel's own, for a call that it means to repeat.
fn is_interruption(returned: Int) -> Bool {
  returned == writes.interrupted or -516 <= returned <= -512
}
