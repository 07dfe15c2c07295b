// The helper that traces the first attempt. It's a process of its own, so that the command never
// waits for it while the adapter is busy with a slow disk, or is stopping the command.
//
// seccomp can ask a listener without ptrace, but any signal can interrupt that wait. A seek in the
// command's own file would then fail with EINTR, and one in the pipe would go unseen.

import io
import unix
import ./channel { Broken, Channel }
import ./ptrace { Ptrace }

pub const flag = "--pipe-it-anyway-tracer"

pub fn run(launcher: Int) {
  to_adapter = Channel.inherited()

  // In a /proc from another namespace, a thread's number would name the wrong one.
  if io.real_path("/proc/self") != "/proc/{Process.pid()}" { fail Broken {} }

  Ptrace.attach(launcher)
  to_adapter.send(:ready)
  while Ptrace.next_stop() is some(stop) { Ptrace.resume(stop.thread) }
}
