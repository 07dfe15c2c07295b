// This one ignores SIGPIPE, SIGXFSZ and signal 64, and catches SIGINT and SIGWINCH.
const sample = "Name:\tSigIgn: 0\nTgid:\t700\nPid:\t701\nPPid:\t699\nNStgid:\t700\t5\nThreads:\t2\n"
  + "SigIgn:\t8000000001001000\nSigCgt:\t0000000008000002\n"

fn disturbing_signals(sender: Int) -> List<Int> {
  status = Status.parse(sample) else panic("the sample has every field")
  var found = List<Int>()
  for number in 1..=64 {
    if disturbs(Signal { number, code: 0, sender }, status) { found.push(number) }
  }

  found
}

expect disturbing_signals(sender: 6) == [13, 17, 18, 23, 25, 64]
expect disturbing_signals(sender: 5) == [17, 18, 23, 64]

// A child that has been paused or continued sends its SIGCHLD by itself.
expect can_wake_another(Signal { number: 17, code: each(0, 5, 6), sender: 6 })
expect not can_wake_another(Signal { number: 17, code: each(1, 2, 3), sender: 6 })
