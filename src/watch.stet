// Starts the first attempt so that its seeks are watched. The launcher is started as the job, and
// only turns into the command once the tracer has hold of it.

import exec
import io
import net
import tasks
import unix
import ./channel { Broken, Channel, Message, own_program }
import ./evidence { Evidence }
import ./job { Job }
import ./launcher
import ./tracer

pub type Watch { program: Text, to_launcher: Channel, tracer: exec.Child, to_tracer: Channel }

// Like `Job.start` with `:pipe`. If it fails with Broken, the command hasn't run.
pub fn start(program: Str, arguments: [Text], pipe_name: Str) -> (Job, Watch) {
  claim before Channel.send { Watch.new returned _ }
  claim if fails { Channel.send never called }

  (to_launcher, other_end) = Channel.open()
  words: List<Text> = [launcher.flag, "{Process.pid()}", program]
  launched = Job.start(own_program, words + arguments, :pipe, [other_end.into_id()]) catch e {
    if e is io.Error(cause) and cause.reason is :canceled { fail cause }
    fail Broken {}
  }

  watch = Watch.new(program, launched.pid(), pipe_name, to_launcher) catch e {
    launched.stop()
    fail e
  }

  watch.to_launcher.send(:go)
  (launched, watch)
}

pub fn Watch.new(
  program: Str,
  launcher_id: Int,
  pipe_name: Str,
  take to_launcher: Channel,
) -> Watch {
  to_launcher.wait_for(:ready)
  (to_tracer, other_end) = Channel.open()
  child = start_tracer(launcher_id, pipe_name, other_end)
  to_tracer.wait_for(:ready) catch e {
    end_tracer(child)
    fail e
  }

  Watch { program, to_launcher, tracer: child, to_tracer }
}

// It has a group of its own, since it has to outlast a Ctrl-C.
pub fn start_tracer(launcher_id: Int, pipe_name: Str, take channel_end: net.Conn) -> exec.Child {
  options = exec.Start { extra_fds: [channel_end.into_id()], group: :new_group }
  command = exec.any_program(own_program, [tracer.flag, "{launcher_id}", pipe_name])
  match take exec.start(command, options) {
    :started(child) => child
    :failed(:canceled) => fail io.Error { path: own_program, reason: :canceled }
    :failed(_) | :not_runnable => fail Broken {}
  }
}

pub fn end_tracer(child: exec.Child) {
  if exec.stop(child, :kill, 0s) is :timed_out {
    _ = tasks.uncanceled(forever, () => exec.wait_for_end(child))
  }
}

// Waits until all of the command's threads have ended. Fails with Evidence as soon as one may be
// seeking in the pipe or be left with a short write, or as `Job.start` would have if the command
// couldn't be started.
pub fn Watch.follow(self) {
  claim if succeeds { @was_told(:all_clear) }
  claim if fails Evidence(found) {
    any Channel.receive(from) returned message {
      identical(from, @to_tracer)
        and message != some(:all_clear)
        and found == if message == some(:suspects(:seek_in_pipe)) { :seeked } else { :lost_track }
    }
  }

  // A command that starts closes the launcher's channel.
  if @to_launcher.receive() is some(:cannot_start(reason)) { job.fail_to_start(@program, reason) }

  match @to_tracer.receive() {
    some(:all_clear) => {}
    some(:suspects(:seek_in_pipe)) => fail Evidence.seeked
    else => fail Evidence.lost_track  // It has another suspicion, or has died.
  }
}

spec fn Watch.was_told(self, message: Message) -> Bool {
  any Channel.receive(from) returned heard {
    identical(from, @to_tracer) and heard == some(message)
  }
}

// Like `Job.stop`. The closures start from last to first, so the job is signaled before the tracer
// lets go of a thread that it's holding.
pub fn Watch.stop(take self, watched: Job) {
  _ = tasks.uncanceled(forever, () => tasks.all(() => @to_tracer.close(), () => watched.stop()))
  end_tracer(@tracer)
}

// Call this once the job has ended.
pub fn Watch.end(take self) { end_tracer(@tracer) }
