// One run of the user's command, with every process that it starts.

import exec
import io
import net
import tasks
import unix

// How long the processes that a command leaves behind get to finish, before they're killed.
const leftover_grace = 1s

// How long a command gets between SIGTERM and SIGKILL.
const stop_grace = 1s

pub type Job { child: exec.Child }

// `code` is what a shell would report, so it's 128 plus the number of a fatal signal.
pub data Ending { code: u8, killed_leftovers: Bool }

pub table Failure | exit_code: u8 | message: LogLine {
  not_found       | 127           | "command not found"
  not_runnable    | 126           | "the command can't be run"
  needs_terminal  | 125           | "the command tried to use the terminal, which it can't have"
  lost            | 125           | "the command wasn't seen to end"
}

// The command's standard input is /dev/null. `output` is for both of its other streams.
pub fn Job.start(program: Str, arguments: [Text], output: exec.Stdio) -> Job {
  // Waiting for the job, or stopping it, then covers every process that the command starts.
  claim before exec.start(_, options) { options.group is :tree(_) }
  claim exec.start.calls.size <= 1

  options = exec.Start { output, error: output, group: :tree(leftover_grace) }
  if tasks.is_canceled() { fail io.Error { path: program, reason: :canceled } }

  // The command may already be running when a start is canceled, and would get no time to clean up.
  match tasks.uncanceled(forever, () => exec.start(exec.any_program(program, arguments), options)) {
    :started(child) => Job { child }
    :failed(:missing) => fail Failure.not_found
    :failed(:denied) | :not_runnable => fail Failure.not_runnable
    :failed(reason) => fail io.Error { path: program, reason }
  }
}

// For a job that was started with `:pipe`.
pub fn Job.stream(self, which: exec.Stream) -> net.ConnId {
  claim Exec.stream(_, which) returned some(result)

  Exec.stream(@child, which) else panic("the job's output goes to pipes")
}

// Waits until the command and all that it started have ended.
pub fn Job.wait(self) -> Ending {
  claim if succeeds {
    last Exec.wait returned status and match status {
      :exited(code) => result.code == code
      :killed(signal) => result.code == 128 + signal
      else => false
    }
  }

  Exec.defer_reaping(@child, true)
  loop {
    code = match Exec.wait(@child) {
      :exited(status) => status
      :killed(signal) => 128 + signal
      // Its group is in the background, so nothing would ever continue it.
      :stopped(signal) if unix.SignalKind.of_number(signal) is some(:ttin | :ttou) =>
        fail Failure.needs_terminal
      :stopped(_) => continue
      :closed | :timed_out | :canceled | :malformed => fail Failure.lost
    }

    return Ending { code: u8(code), killed_leftovers: Exec.killed_leftovers(@child) }
  }
}

// Ends the command and all that it started, even in a canceled task.
pub fn Job.stop(take self) {
  claim exec.stop called
  claim if succeeds { exec.stop never returned :timed_out }

  if exec.stop(@child, :term, stop_grace) is :timed_out { fail Failure.lost }
}
