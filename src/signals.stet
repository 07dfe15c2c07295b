// Tells which signals reach a thread only because it's traced. The system drops a signal that a
// process ignores, but wakes a traced one for it, so that the tracer can see it.

import io
import unix { SignalKind }
import ./ptrace { Signal }

const sent_to_thread = -6  // SI_TKILL

// Whether `signal` can wake another thread than the one that takes it, with no stop to show for it.
// SIGCONT stops every thread, and `reaping` sees to the SIGCHLD for a child that has ended.
pub fn can_wake_another(signal: Signal) -> Bool {
  kind = SignalKind.of_number(signal.number)
  is_ending = kind == :chld and 1 <= signal.code <= 3  // CLD_EXITED, CLD_KILLED or CLD_DUMPED
  signal.code != sent_to_thread and kind != :cont and not is_ending
}

// What /proc says of a thread. `own_id` is its process's ID in the namespace that it runs in. Each
// set of signals is in hexadecimal, with a bit for each.
pub type Status {
  pub readonly process: Int,
  pub readonly parent: Int,
  pub readonly threads: Int,
  own_id: Int,
  ignored: Text,
  caught: Text,
}

// Returns none if the thread is hidden.
pub fn Status.of(thread: Int) -> Status? {
  contents = io.read("/proc/{thread}/status") catch _ { return none }
  Status.parse(contents.utf8_lossy())
}

fn Status.parse(text: Str) -> Status? {
  Status {
    process: try field(text, "Tgid")?.to_int(),
    parent: try field(text, "PPid")?.to_int(),
    threads: try field(text, "Threads")?.to_int(),
    own_id: try (try (field(text, "NStgid") else field(text, "Tgid"))).to_int(),
    ignored: try field(text, "SigIgn"),
    caught: try field(text, "SigCgt"),
  }
}

// Returns the last word of the line that has this name.
fn field(text: Str, name: Str) -> Str? {
  (_, rest) = text.cut_text("\n{name}:")
  (try rest).cut('\n').0.words().last()
}

// Whether `signal` can have interrupted a write that would otherwise have gone on.
pub fn Status.is_disturbed_by(self, signal: Signal) -> Bool {
  // The system sends these in the thread's own name, once a write has gone as far as it can.
  if SignalKind.of_number(signal.number) is some(:pipe | :xfsz) and signal.sender == @own_id {
    return false
  }

  @ignores(signal.number)
}

pub fn Status.ignores(self, number: Int) -> Bool {
  is_harmless = SignalKind.of_number(number) is some(:chld | :cont | :urg | :winch)
  has_signal(@ignored, number) or (is_harmless and not has_signal(@caught, number))
}

fn has_signal(set: Str, number: Int) -> Bool {
  bit = number - 1
  set.get(set.size - 1 - bit / 4)?.to_digit(16) is some(digit) and ((digit >> (bit % 4)) & 1) == 1
}
