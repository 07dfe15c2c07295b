// The helper that traces the first attempt. At each stop it has `seeks` look for a seek in the
// pipe, and `mender` finish any write that the stop has cut short.
//
// It's a process of its own, so that the command never waits for it while the adapter is busy with
// a slow disk, or is stopping the command.
//
// seccomp can ask a listener without ptrace, but any signal can interrupt that wait. A seek in the
// command's own file would then fail with EINTR, and one in the pipe would go unseen.

import system
import ./channel { Broken, Channel, Suspicion }
import ./mender { Mender }
import ./proc/processes
import ./ptrace { Ptrace, Stop }
import ./reaping
import ./seeks
import ./statx { FileId, Statx }

pub const flag = "--pipe-it-anyway-tracer"

// Reports once: its first suspicion, or else :all_clear once the command has ended.
pub fn run(launcher: Int, pipe_name: Str) {
  claim before Channel.send(_, message) {
    match message {
      :all_clear => first_suspect returned none
      :suspects(suspicion) => any first_suspect returned some(suspect) { suspect.1 == suspicion }
      else => true
    }
  }

  claim before Channel.send { Ptrace.attach returned _ }

  to_adapter = Channel.inherited()
  if not processes.are_numbered_as_here() { fail Broken {} }

  pipe = Statx.identify(system.raw_name_bytes(pipe_name)) else fail Broken {}
  Ptrace.attach(launcher)
  to_adapter.send(:ready)
  var mender = Mender.new()
  (suspect, suspicion) = first_suspect(pipe, edit mender) else return to_adapter.send(:all_clear)
  to_adapter.send(:suspects(suspicion))

  // The thread is held until the adapter has signaled the command, and then closed the channel. So
  // it doesn't act on the failed seek, and can still clean up.
  _ = to_adapter.receive()
  release(suspect, mender)
  while Ptrace.next_stop() is some(stop) {
    _ = mender.mend(stop)
    release(stop, mender)
  }
}

// Lets the command run until a thread may be seeking in the pipe, or may have had a write cut
// short, and leaves that one stopped.
fn first_suspect(pipe: FileId, edit mender: Mender) -> (Stop, Suspicion)? {
  // No thread goes on until its call has been examined, and found not to be a seek in the pipe.
  claim before Ptrace.resume(thread, _) { was_cleared(thread, pipe) }
  claim before Ptrace.follow_call(thread) { was_cleared(thread, pipe) }

  claim if succeeds and result is none {
    last Ptrace.next_stop returned none
      and after Ptrace.next_stop returned some(stop) {
        seeks.examine(stop, pipe) returned :no_seek and Mender.mend(_, stop) returned :unharmed
      }
  }

  claim if succeeds and result is some((stop, suspicion)) {
    match suspicion {
      :seek_in_pipe => seeks.examine(stop, pipe) returned :in_pipe
      :unknown_seek => seeks.examine(stop, pipe) returned :unknown
      :short_write => Mender.mend(_, stop) returned :left_short
    }
  }

  loop {
    stop = try Ptrace.next_stop()
    match seeks.examine(stop, pipe) {
      :in_pipe => return (stop, :seek_in_pipe)
      :unknown => return (stop, :unknown_seek)
      :no_seek => {}
    }

    if mender.mend(stop) is :left_short { return (stop, :short_write) }
    release(stop, mender)
  }
}

// Resumes the thread, or reaps it if it has ended. One that has been sent back to write isn't given
// the signal that it ignores, in case another thread has just set a handler for it.
fn release(stop: Stop, mender: Mender) {
  if mender.has_sent_back(stop.thread) { return Ptrace.follow_call(stop.thread) }
  match stop.cause {
    :signaled(signal) => Ptrace.resume(stop.thread, signal.number)
    :ended => reaping.reap(stop.thread)
    else => Ptrace.resume(stop.thread, 0)
  }
}

spec fn was_cleared(thread: Int, pipe: FileId) -> Bool {
  last seeks.examine(stop, file) returned :no_seek and stop.thread == thread and file == pipe
}
