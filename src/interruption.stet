// Lets the work clean up after a signal, however many more arrive meanwhile. The standard library's
// `until_signal` won't do, since it ends the program at a second Ctrl-C or after a set time.

import sockets { Signals }
import tasks
import unix { SignalKind }
import ./proc/status { Status }
import ./raise { Raise }

const stop_signals: List<SignalKind> = [:int, :term, :hup, :quit, :xcpu]

// These end a program too, but `Signals.catch` doesn't take them, so they're only queued.
const user_signals: List<SignalKind> = [:usr1, :usr2]

pub type Interrupted {}

// `queue` is the level of `Signals` that they arrive at, and `first` is the first one taken from
// it.
type Arrivals { queue: Int? = none, first: SignalKind? = none }

fn Arrivals.set_queue(edit self, queue: Int?) { @queue = queue }

fn Arrivals.queue_level(self) -> Int? { @queue }

fn Arrivals.note(edit self, signal: SignalKind) { @first = @first else signal }

fn Arrivals.first_signal(self) -> SignalKind? { @first }

shared port Caught = Arrivals { set_queue, queue_level, note, first_signal }

default Caught = Arrivals {}

// Runs `work`, and cancels it at the first signal. Once it has ended, that signal ends the program.
// Where it can't, this fails with Interrupted, and main exits with the signal's code.
pub fn run<R: Owned, E>(work: fn() -> R fails E) -> R {
  // This is only for `heeded`, which leaves out the signals that the adapter was started to ignore,
  // as under nohup or after a script's `&`. It mustn't mute, or one that came now would be lost.
  :held(level, heeded) = Signals.catch(stop_signals, false, 5s.ms()) else return work()
  if Signals.release(level, false) is some(signal) { Caught.note(signal) }

  // Until the queue is open, a signal has its usual effect, and there's nothing to clean up.
  queued = heeded + not_ignored(user_signals)
  queue = Signals.open_queue(queued) else panic("main's task can queue signals")
  Caught.set_queue(queue)
  outcome = {
    check()
    tasks.cancel_when(work, () => take_signal(queue, forever))
  } catch e {
    release(queue)
    fail e
  }

  release(queue)
  outcome
}

fn not_ignored(signals: [SignalKind]) -> List<SignalKind> {
  // Without /proc there's no telling, and they keep their usual effect.
  status = Status.own() else return []
  signals.filter(signal => not status.is_set_to_ignore(signal.number))
}

// Fails if a signal has been sent by now, even if it hasn't yet canceled the work.
pub fn check() {
  claim if succeeds { last Caught.first_signal returned none }

  if Caught.queue_level() is some(queue) { tasks.uncanceled(forever, () => take_signal(queue, 0s)) }
  if Caught.first_signal() is not none { fail Interrupted {} }
}

fn take_signal(queue: Int, wait: Duration) {
  if Signals.received(queue, wait.ms()) is :ok(signal) { Caught.note(signal) }
}

// Stops catching signals, and ends by one if there was one. Some may have come after the work's
// last wait.
fn release(queue: Int) {
  take_signal(queue, 0s)

  // This comes while signals are still caught, or a further one would race it to end the program.
  if Caught.first_signal() is some(first) { Raise.end_by(first.number) }

  Caught.set_queue(none)
  _ = Signals.release(queue, false)
  if Caught.first_signal() is some(signal) {
    Signals.exit_with_signal(signal)
    fail Interrupted {}
  }
}
