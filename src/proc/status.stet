// What a thread's `status` file says of its process, and of how that handles signals.

import io

// `own_id` is the process's ID in the namespace that it runs in. Each set of signals is in
// hexadecimal, with a bit for each.
pub type Status {
  pub readonly process: Int,
  pub readonly parent: Int,
  pub readonly threads: Int,
  pub readonly own_id: Int,
  ignored: Text,
  caught: Text,
}

// Returns none if the thread is hidden.
pub fn Status.of(thread: Int) -> Status? { Status.read("/proc/{thread}/status") }

// This process's own. Returns none if there's no /proc.
pub fn Status.own() -> Status? { Status.read("/proc/self/status") }

fn Status.read(file: Path) -> Status? {
  contents = io.read(file) catch _ { return none }
  Status.parse(contents.utf8_lossy())
}

pub fn Status.parse(text: Str) -> Status? {
  Status {
    process: try field(text, "Tgid")?.to_int(),
    parent: try field(text, "PPid")?.to_int(),
    threads: try field(text, "Threads")?.to_int(),
    own_id: try (try (field(text, "NStgid") else field(text, "Tgid"))).to_int(),
    ignored: try field(text, "SigIgn"),
    caught: try field(text, "SigCgt"),
  }
}

// Returns the last word of the line that has this name.
fn field(text: Str, name: Str) -> Str? {
  (_, rest) = text.cut_text("\n{name}:")
  (try rest).cut('\n').0.words().last()
}

// Whether the signal with this number is set to SIG_IGN.
pub fn Status.is_set_to_ignore(self, number: Int) -> Bool { has_signal(@ignored, number) }

pub fn Status.has_handler(self, number: Int) -> Bool { has_signal(@caught, number) }

fn has_signal(set: Str, number: Int) -> Bool {
  bit = number - 1
  set.get(set.size - 1 - bit / 4)?.to_digit(16) is some(digit) and ((digit >> (bit % 4)) & 1) == 1
}
