// C's raise, which raise.c calls. `Signals.exit_with_signal` sends its signal to the whole process,
// so the runtime's own signal thread may take it first, and the program then exits with a code.

pub port Raise {
  // Ends the program now by this signal, with no core dump. It returns only in a container's first
  // process, which Linux doesn't let end that way.
  end_by(signal: Int)
}
