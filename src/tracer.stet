// The helper that traces the first attempt. It's a process of its own, so that the command never
// waits for it while the adapter is busy with a slow disk, or is stopping the command.
//
// seccomp can ask a listener without ptrace, but any signal can interrupt that wait. A seek in the
// command's own file would then fail with EINTR, and one in the pipe would go unseen.

import io
import system
import unix
import ./channel { Broken, Channel }
import ./mender { Mender }
import ./ptrace { Ptrace, Stop }
import ./seeks { Finding }
import ./statx { FileId, Statx }

pub const flag = "--pipe-it-anyway-tracer"

// Sends one finding: the first that counts against the attempt, or else :no_seek once it has ended.
pub fn run(launcher: Int, pipe_name: Str) {
  claim before Channel.send(_, message) {
    if message is :found(finding) {
      any first_suspect returned outcome {
        if outcome is some(suspect) {
          finding == suspect.1 and finding is not :no_seek
        } else {
          finding is :no_seek
        }
      }
    }
  }

  claim before Channel.send { Ptrace.attach returned _ }

  to_adapter = Channel.inherited()

  // In a /proc from another namespace, a thread's number would name the wrong one.
  if io.real_path("/proc/self") != "/proc/{Process.pid()}" { fail Broken {} }

  pipe = Statx.identify(system.raw_name_bytes(pipe_name)) else fail Broken {}
  Ptrace.attach(launcher)
  to_adapter.send(:ready)
  var mender = Mender.new()
  (suspect, finding) =
    first_suspect(pipe, edit mender) else return to_adapter.send(:found(:no_seek))
  to_adapter.send(:found(finding))

  // The thread is held until the adapter has signaled the command, and then closed the channel. So
  // it doesn't act on the failed seek, and can still clean up.
  _ = to_adapter.receive()
  mender.resume(suspect)
  while Ptrace.next_stop() is some(stop) {
    _ = mender.look_at(stop)
    mender.resume(stop)
  }
}

// Lets the command run until a thread may be seeking in the pipe, or may have had a write cut
// short, and leaves that one stopped.
fn first_suspect(pipe: FileId, edit mender: Mender) -> (Stop, Finding)? {
  // No thread goes on until its call has been examined, and found not to be a seek in the pipe.
  claim before Ptrace.resume(thread, _) { was_cleared(thread, pipe) }
  claim before Ptrace.follow_call(thread) { was_cleared(thread, pipe) }

  claim if succeeds and result is none {
    last Ptrace.next_stop returned none
      and after Ptrace.next_stop returned some(stop) {
        seeks.examine(stop, pipe) returned :no_seek and Mender.look_at(_, stop) returned true
      }
  }

  claim if succeeds and result is some((stop, finding)) {
    (finding is not :no_seek and seeks.examine(stop, pipe) returned finding)
      or (finding is :unknown and Mender.look_at(_, stop) returned false)
  }

  loop {
    stop = try Ptrace.next_stop()
    finding = seeks.examine(stop, pipe)
    if finding is not :no_seek { return (stop, finding) }
    if not mender.look_at(stop) { return (stop, :unknown) }
    mender.resume(stop)
  }
}

spec fn was_cleared(thread: Int, pipe: FileId) -> Bool {
  last seeks.examine(stop, file) returned :no_seek and stop.thread == thread and file == pipe
}
