// Runs the user's command on the piped data: first with a named pipe, and then if need be with a
// regular file.

part first_attempt

import exec
import glue
import io
import system
import tasks
import unix
import ./ages
import ./cap { Cap }
import ./channel { Broken }
import ./command { Template }
import ./complaints
import ./evidence { Evidence, Facts }
import ./held { Held, HeldOutput }
import ./input { Input, OverCap }
import ./interruption
import ./job { Ending, Job }
import ./opens { OpenCounter }
import ./outputs { NewOutput, Output }
import ./pipe { Pipe, was_misused }
import ./temp_folder { Suffix, TempFolder }
import ./trees
import ./watch { Watch }

// How the command is first given the input.
pub type Approach = watched_pipe | pipe | file

pub data Request {
  command: Template,
  approach: Approach,
  suffix: Suffix,
  outputs: List<Output>,
  cap: Cap?,
  is_quiet: Bool,
}

// The accepted attempt. The rerun holds no output, since it's accepted however it ends.
pub data Accepted { ending: Ending, held: HeldOutput? }

spec fn pipe_was_given_up() -> Bool { try_pipe returned :rejected(_) | :prevented(_) }

// `scratch` is an empty private folder, which the caller removes.
pub fn run(request: Request, scratch: Path) -> Accepted {
  claim Job.start.calls.size <= 2
  claim before run_with_file {
    (request.approach is :file or pipe_was_given_up()) and Input.close returned _
  }

  // With `--file` the command runs once, with no notice, and no output is touched.
  claim if request.approach is :file {
    try_pipe never called
      and Job.start.calls.size <= 1
      and Log.line never called
      and NewOutput.clear never called
  }

  // A time limit needs `tasks`. So there's none on the rerun, or on the rest of the input.
  claim never uses tasks except [
    tasks.all,
    supervise,
    Job.start,
    Job.dismiss_leftovers,
    Job.stop,
    Watch.stop,
    watch.start_tracer,
    watch.end_tracer,
    trees.remove,
    trees.unlock_folders,
    interruption.check,
    ages.dividing_time,
    trees.search,
    trees.set_aside,
  ]

  // The rerun is given the copy.
  claim before run_with_file(_, file) { Input.new(file, _) returned _ }

  // There's one copy, with the user's cap. Only the command's held output is written besides.
  claim Input.new.calls.size <= 1
  claim every Input.new returned made { made.cap == request.cap }
  claim never uses io.File.resize except [Input.next]
  claim never uses io.File.write_at except [Input.next, Held.collect]
  claim never uses io.File.add except [Held.collect]

  // The command is never given a file that the cap has cut short.
  claim before run_with_file {
    any Input.close(closed) returned _ {
      closed.is_complete and if closed.cap is some(cap) { closed.size <= cap.bytes }
    }
  }

  // The cap only ends a run that needed a file, and so never one that streamed.
  claim if fails OverCap(_) {
    Input.save_rest failed OverCap(_)
      and (request.approach is :file or pipe_was_given_up())
      and run_with_file never called
  }

  // An output is removed or set aside only between the attempts, if the user named it and nothing
  // had its name before the command first started.
  claim before outputs.find_new { Job.start never called }
  claim before NewOutput.clear(removed) {
    pipe_was_given_up()
      and run_with_file never called
      and outputs.is_among(removed, request.outputs)
      and any outputs.find_new returned found { found.any(new => identical(new, removed)) }
  }

  claim never uses trees.remove except [NewOutput.clear]
  claim never uses trees.set_aside except [NewOutput.clear]

  // Anything else that's removed is in the temporary folder. An attempt's work there is only taken
  // out between a rejection and the rerun.
  claim before trees.remove_each(swept, _) { identical(swept, scratch) }
  claim before TempFolder.drop_attempt { pipe_was_given_up() and run_with_file never called }

  // An accepted attempt's output and exit code are returned as they are.
  claim try_pipe.calls.size <= 1
  claim every try_pipe returned attempt {
    if attempt is :accepted(accepted) { succeeds and identical(result, accepted) }
  }

  // A rejected attempt's output and exit code go no further.
  claim if succeeds {
    after try_pipe returned :rejected(_) | :prevented(_) {
      result.held is none and any run_with_file returned ending { ending == result.ending }
    }
  }

  var (folder, input) = TempFolder.set_up(scratch, request.suffix, request.cap)
  accepted = stream_if_possible(request, edit input, folder) else {
    input.save_rest()
    input.close()
    Accepted { ending: run_with_file(request.command, folder.copy_name), held: none }
  }

  folder.drop_input()
  accepted
}

// Returns none if the command needs a file, once what it did with the pipe has been cleared away.
fn stream_if_possible(request: Request, edit input: Input, folder: TempFolder) -> Accepted? {
  proved require input.size == 0

  if request.approach is :file { return none }

  // This comes before the pipe is made, so that a pipe that's moved to an output counts as new.
  new_outputs = outputs.find_new(request.outputs)
  match try_pipe(request, edit input, folder) {
    :accepted(accepted) => return accepted
    :rejected(found) => explain(request, input, found.message(), "rerunning")
    :prevented(obstacle) => explain(request, input, obstacle.message, "running")
  }

  for output in new_outputs { output.clear() }
  folder.drop_attempt()
  none
}

// Says why the command needs a file, and what comes next unless the cap has already ruled that out.
fn explain(request: Request, input: Input, reason: LogLine, verb: LogLine) {
  if request.is_quiet { return }

  next_step: LogLine = if input.fits() { "; {verb} with a file" } else { "" }
  Log.line("pipe-it-anyway: {reason}{next_step}")
}

fn run_with_file(command: Template, file: Path) -> Ending {
  claim Job.start.calls.size <= 1
  claim never uses watch.start
  claim if succeeds { Job.wait returned result }
  claim after Job.start returned _ { Job.wait returned _ or Job.stop called }
  claim before Job.stop { Job.wait failed _ or Job.discard failed _ }
  claim before Job.dismiss_leftovers {
    Job.discard(_, :output) returned _ and Job.discard(_, :error) returned _
  }

  job = Job.start(command.program, command.arguments_for(io.real_path(file)), :inherit)
  (ending, _) = tasks.all(
    () => job.wait(),
    () => {
      _ = tasks.all(() => job.discard(:output), () => job.discard(:error))
      job.dismiss_leftovers()
    },
  ) catch e {
    job.stop()
    fail e
  }

  ending
}
