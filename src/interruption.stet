// Lets the work clean up after a signal, however many more arrive meanwhile. The standard library's
// `until_signal` won't do, since it ends the program at a second Ctrl-C or after a set time.

import sockets { Signals }
import tasks
import unix { SignalKind }

const stop_signals: List<SignalKind> = [:int, :term, :hup, :quit]

pub type Interrupted {}

// Runs `work`, and cancels it at the first signal. Once it has ended, this fails with Interrupted,
// and that signal ends the program when main returns.
pub fn run<R: Owned, E>(work: fn() -> R fails E) -> R {
  // This drops the signals that come after the first. `caught` leaves out those that the adapter
  // was started to ignore, as under nohup or after a script's `&`.
  :held(level, caught) = Signals.catch(stop_signals, true, 0) else return work()
  var first: SignalKind? = none
  outcome = sockets.receive_signals(caught, signals => {
    tasks.cancel_when_with(edit first, work, (edit received) => { received = signals.next() })
  }) catch e {
    release(level, first)
    fail e
  }

  release(level, first)
  outcome
}

// Stops catching signals, and fails if there was one. `first` misses any that came after the work's
// last wait.
fn release(level: Int, first: SignalKind?) {
  dropped = Signals.release(level, false)
  if (first else dropped) is some(signal) {
    Signals.exit_with_signal(signal)
    fail Interrupted {}
  }
}
