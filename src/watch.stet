// Starts the first attempt so that its seeks are watched. The launcher is started as the job, and
// only turns into the command once the tracer has hold of it.

import exec
import io
import net
import unix
import ./channel { Broken, Channel, own_program }
import ./job { Job }
import ./launcher
import ./tracer

pub type Watch { program: Text, to_launcher: Channel, tracer: exec.Child, to_tracer: Channel }

// Like `Job.start` with `:pipe`. If it fails with Broken, the command hasn't run.
pub fn start(program: Str, arguments: [Text]) -> (Job, Watch) {
  (to_launcher, other_end) = Channel.open()
  words: List<Text> = [launcher.flag, "{Process.pid()}", program]
  launched = Job.start(own_program, words + arguments, :pipe, [other_end.into_id()]) catch e {
    if e is io.Error(cause) and cause.reason is :canceled { fail cause }
    fail Broken {}
  }

  watch = Watch.new(program, launched.pid(), to_launcher) catch e {
    launched.stop()
    fail e
  }

  watch.to_launcher.send(:go)
  (launched, watch)
}

fn Watch.new(program: Str, launcher_id: Int, take to_launcher: Channel) -> Watch {
  to_launcher.wait_for(:ready)
  (to_tracer, other_end) = Channel.open()
  child = start_tracer(launcher_id, other_end)
  to_tracer.wait_for(:ready) catch e {
    end_tracer(child)
    fail e
  }

  Watch { program, to_launcher, tracer: child, to_tracer }
}

// It has a group of its own, since it has to outlast a Ctrl-C.
pub fn start_tracer(launcher_id: Int, take channel_end: net.Conn) -> exec.Child {
  options = exec.Start { extra_fds: [channel_end.into_id()], group: :new_group }
  command = exec.any_program(own_program, [tracer.flag, "{launcher_id}"])
  match take exec.start(command, options) {
    :started(child) => child
    :failed(:canceled) => fail io.Error { path: own_program, reason: :canceled }
    :failed(_) | :not_runnable => fail Broken {}
  }
}

pub fn end_tracer(child: exec.Child) { _ = exec.stop(child, :kill, 0s) }

// Fails as `Job.start` would have, if the launcher couldn't turn into the command.
pub fn Watch.check_start(self) {
  // A command that starts closes the channel.
  if @to_launcher.receive() is some(:cannot_start(reason)) { job.fail_to_start(@program, reason) }
}

// Call this once the job has ended.
pub fn Watch.end(take self) { end_tracer(@tracer) }
