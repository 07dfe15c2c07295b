// The helper that puts the filter on itself, and then turns into the user's command. So the command
// is filtered from its first instruction, and the adapter and the rerun never are.

import exec
import ./channel { Channel }
import ./filter
import ./ptrace { Ptrace }

pub const flag = "--pipe-it-anyway-launcher"

// Returns only if the command can't be started.
pub fn run(adapter: Int, program: Setting, arguments: [Text]) {
  claim before exec.replace {
    Ptrace.submit returned _ and Channel.receive returned some(:go)
  }

  to_adapter = Channel.inherited()
  Ptrace.submit(adapter, filter.program)
  to_adapter.send(:ready)
  to_adapter.wait_for(:go)
  reason = exec.replace(exec.any_program(program, arguments))

  // `replace` says :invalid for a bad path, and also where `exec.start` says :not_runnable.
  is_no_program = reason is :invalid and (program.is_empty() or exec.which(program) is not none)
  to_adapter.send(:cannot_start(if is_no_program { :denied } else { reason }))
}
