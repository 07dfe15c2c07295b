// Linux's ptrace and seccomp, which ptrace.c calls. The calls that trace have to come from one
// thread, so none has `within`, even if it waits.

import glue
import ./calls { Call }
import ./filter { Instruction }

// A thread that waits to be resumed, or has ended and waits to be reaped.
pub data Stop { thread: Int, cause: Cause }

// - `:calling`: it's about to make this call. Each thread also stops as it ends, with the call that
//   it was in, since being killed wipes out an earlier stop.
// - `:signaled`: it's about to take this signal.
// - `:trapped`: it's new or was interrupted, or its process has been sent SIGCONT.
// - `:entering`, `:returning`: it's at the start or the end of a call that's being followed.
// - `:replaced`: its process has started another program, so it may not be the thread that had this
//   number before.
pub type Cause =
  | calling(Call)
  | signaled(Signal)
  | trapped
  | entering
  | returning
  | replaced
  | ended

// `code` says how it was sent, as si_code does.
pub data Signal { number: Int, code: Int, sender: Int }

// The call that a thread is on its way back from, and the `position` of its next instruction. A
// failure is `returned` as a negative number. Only x86-64 is sure to have kept the arguments, and
// to give no call's number if it wasn't in one.
pub data Registers { call: Call, returned: Int, position: u64 }

pub port Ptrace {
  // Lets `ancestor` and its descendants trace this process, and puts `filter` on it for good. Until
  // it's traced, a call that the filter stops just fails.
  submit(ancestor: Int, filter: [Instruction]) fails glue.LibraryError

  // Traces `process` and all that it starts. If this process ends first, they're killed.
  attach(process: Int) fails glue.LibraryError

  // Waits for the next stop. Returns none once all of the traced threads have been reaped.
  next_stop() -> Stop? fails glue.LibraryError

  // Returns the 8 bytes at `address` in a stopped thread's memory, or none if they can't be read.
  peek(thread: Int, address: u64) -> u64?

  // Returns none if the stopped thread has since been killed.
  registers(thread: Int) -> Registers?

  // This is only for x86-64.
  set_registers(thread: Int, registers: Registers)

  // The thread takes `signal`, unless that's 0.
  resume(thread: Int, signal: Int)

  // Resumes it without a signal, and has it stop again at the next start or end of a call.
  follow_call(thread: Int)

  // Makes a traced thread stop before it runs any more of its program, without waiting for that.
  interrupt(thread: Int)

  reap(thread: Int)
}
