// Tells which signals reach a thread only because it's traced. The system drops a signal that a
// process ignores, but wakes a traced one for it, so that the tracer can see it.

import unix { SignalKind }
import ./proc/status { Status }
import ./ptrace { Signal }

const sent_to_thread = -6  // SI_TKILL

// Whether `signal` can wake another thread than the one that takes it, with no stop to show for it.
// SIGCONT stops every thread, and `reaping` sees to the SIGCHLD for a child that has ended.
pub fn can_wake_another(signal: Signal) -> Bool {
  kind = SignalKind.of_number(signal.number)
  is_ending = kind == :chld and 1 <= signal.code <= 3  // CLD_EXITED, CLD_KILLED or CLD_DUMPED
  signal.code != sent_to_thread and kind != :cont and not is_ending
}

// Whether `signal` can have interrupted a write that would otherwise have gone on.
pub fn disturbs(signal: Signal, status: Status) -> Bool {
  // The system sends these in the thread's own name, once a write has gone as far as it can.
  if SignalKind.of_number(signal.number) is some(:pipe | :xfsz) and signal.sender == status.own_id {
    return false
  }

  is_ignored(signal.number, status)
}

// Whether the process ignores this signal, by choice or by default.
pub fn is_ignored(number: Int, status: Status) -> Bool {
  is_harmless = SignalKind.of_number(number) is some(:chld | :cont | :urg | :winch)
  status.is_set_to_ignore(number) or (is_harmless and not status.has_handler(number))
}
