// One run of the user's command, with every process that it starts.

import exec
import io
import net
import system
import tasks
import unix
import ./proc/descriptors
import ./proc/processes

// How often a job's processes are looked at.
const tick = 20ms

// Once its work is over, what a command has left running gets a second to finish. One look can miss
// a process that's forking or moving its descriptors, so it takes this many in a row.
const ticks_of_grace = 50

// How long a command gets between SIGTERM and SIGKILL.
const stop_grace = 1s

pub type Job { child: exec.Child }

// `code` is what a shell would report, so it's 128 plus the number of a fatal signal.
pub data Ending { code: u8, killed_leftovers: Bool }

pub table Failure | exit_code: u8 | message: LogLine {
  not_found       | 127           | "command not found"
  not_runnable    | 126           | "the command can't be run"
  needs_terminal  | 125           | "the command tried to use the terminal, which it can't have"
  lost            | 125           | "the command wasn't seen to end"
}

// The command's standard input is /dev/null. `output` is for both of its other streams. The caller
// has to read those that are pipes to their ends, and then call `dismiss_leftovers`.
pub fn Job.start(
  program: Str,
  arguments: [Text],
  output: exec.Stdio,
  extra_fds: [net.ConnId] = [],
) -> Job {
  // Waiting for the job, or stopping it, then covers every process that the command starts, and
  // none is killed after a set time.
  claim before exec.start(_, options) { options.group == :tree(forever) }
  claim exec.start.calls.size <= 1

  options = exec.Start {
    output: traceable(output, 1),
    error: traceable(output, 2),
    extra_fds,
    group: :tree(forever),
  }

  if tasks.is_canceled() { fail io.Error { path: program, reason: :canceled } }

  // The command may already be running when a start is canceled, and would get no time to clean up.
  match tasks.uncanceled(forever, () => exec.start(exec.any_program(program, arguments), options)) {
    :started(child) => Job { child }
    :not_runnable => fail Failure.not_runnable
    :failed(reason) => fail_to_start(program, reason)
  }
}

pub fn fail_to_start(program: Str, reason: system.FsError) -> never {
  match reason {
    :missing => fail Failure.not_found
    :denied => fail Failure.not_runnable
    else => fail io.Error { path: program, reason }
  }
}

pub fn Job.pid(self) -> Int { Exec.pid(@child) }

// A process that kept an inherited /dev/null would look like a daemon that opened its own. So a
// pipe stands in for it, which `Job.discard` empties.
fn traceable(wanted: exec.Stdio, number: Int) -> exec.Stdio {
  if wanted is :inherit and descriptors.is_null(number) { :pipe } else { wanted }
}

// For a job that was started with `:pipe`.
pub fn Job.stream(self, which: exec.Stream) -> net.ConnId {
  claim Exec.stream(_, which) returned some(result)

  Exec.stream(@child, which) else panic("the job's output goes to pipes")
}

// For a job that was started with `:inherit`. If the stream is a pipe, reads it to its end.
pub fn Job.discard(self, which: exec.Stream) {
  claim if succeeds {
    Exec.stream(_, which) returned none
      or any Net.read(stream, _, _) returned :closed { Exec.stream(_, which) returned some(stream) }
  }

  stream = Exec.stream(@child, which) else return
  var chunk = List<u8>()
  loop {
    chunk.clear()
    match Net.read(stream, edit chunk, 1 << 16) {
      :ok(_) => {}
      :closed => return
      :timed_out | :canceled | :malformed => fail Failure.lost
    }
  }
}

// Waits until the command has ended and no process has a stream that it inherited, and kills what's
// left a second later, and waits for that to die. It returns sooner if the job ends, or this task
// is canceled.
pub fn Job.dismiss_leftovers(self) {
  claim before Exec.signal {
    last Job.is_at_work returned false and Job.is_at_work.calls.size > ticks_of_grace
  }

  var idle_ticks = 0
  while idle_ticks <= ticks_of_grace {
    invariant Job.is_at_work.calls.size >= idle_ticks

    outcome = tasks.limit_waits(tick, () => Exec.wait_without_reaping(@child))
    if outcome is :exited | :closed or tasks.is_canceled() { return }
    idle_ticks = if @is_at_work() { 0 } else { idle_ticks + 1 }
  }

  @kill()
}

fn Job.is_at_work(self) -> Bool {
  claim if not result {
    processes.may_be_running returned false and was_let_go(:output, 1) and was_let_go(:error, 2)
  }

  command = Exec.pid(@child)
  processes.may_be_running(command)
    or (Exec.stream(@child, :output) is none and descriptors.may_share(command, 1))
    or (Exec.stream(@child, :error) is none and descriptors.may_share(command, 2))
}

// Whether the stream is a pipe, whose end the caller has seen, or no process was found to have it.
spec fn was_let_go(which: exec.Stream, number: Int) -> Bool {
  Exec.stream(_, which) returned some(_) or descriptors.may_share(_, number) returned false
}

// Waits until the command and all that it started have ended.
pub fn Job.wait(self) -> Ending {
  claim if succeeds {
    last Exec.wait returned status and match status {
      :exited(code) => result.code == code
      :killed(signal) => result.code == 128 + signal
      else => false
    }
  }

  Exec.defer_reaping(@child, true)
  loop {
    code = match Exec.wait(@child) {
      :exited(status) => status
      :killed(signal) => 128 + signal
      // Its group is in the background, so nothing would ever continue it.
      :stopped(signal) if unix.SignalKind.of_number(signal) is some(:ttin | :ttou) =>
        fail Failure.needs_terminal
      :stopped(_) => continue
      :closed | :timed_out | :canceled | :malformed => fail Failure.lost
    }

    return Ending { code: u8(code), killed_leftovers: Exec.killed_leftovers(@child) }
  }
}

// Ends the command and all that it started, even in a canceled task, and however long they take to
// die. Fails if there's one that the adapter isn't allowed to kill.
pub fn Job.stop(self) {
  claim Job.kill returned _

  // Time never makes it fail.
  claim if fails { Exec.signal_adopted returned :failed(:denied) }

  tasks.uncanceled(forever, () => {
    _ = Exec.signal(@child, :term, true)
    _ = Exec.signal(@child, :cont, true)  // A paused command can clean up too.
    _ = tasks.limit_waits(stop_grace, () => Exec.wait_without_reaping(@child))
    @kill()

    // SIGURG does nothing. An orphan that's alive may be from another child, as after `< <(make)`.
    if Exec.adopted() is :ok(orphans) {
      for orphan in orphans {
        if Exec.signal_adopted(orphan, :urg) is :failed(:denied) { fail Failure.lost }
      }
    }
  })
}

// The process that tracks a job gives up on those that are slow to die, as when they're freeing a
// huge file. So the adapter adopts them, and waits for them itself.
fn Job.kill(self) {
  claim Exec.signal(kind: :kill, group: true) called
  claim after Exec.signal returned _ { Exec.wait_without_reaping called }
  claim last has_dying_orphan returned false

  tasks.uncanceled(forever, () => {
    _ = Exec.adopt_orphans()
    _ = Exec.signal(@child, :kill, true)  // If this fails, the wait goes on until they end.
    _ = Exec.wait_without_reaping(@child)

    // One that has just ended may have left orphans that weren't listed.
    while has_dying_orphan() or reap_orphans() { _ = tasks.sleep(tick) }
  })
}

fn has_dying_orphan() -> Bool {
  Exec.adopted() is :ok(orphans) and orphans.any(orphan => processes.is_dying(orphan))
}

// Returns whether any had ended.
fn reap_orphans() -> Bool {
  :ok(ended) = Exec.unreaped() else return false
  for orphan in ended {
    if take Exec.take_adopted(orphan) is :ok(child) { _ = exec.wait_for_end(child) }
  }

  not ended.is_empty()
}
