// The first attempt, in which the command is offered the input through the named pipe.

part of adapter

// What came of offering the pipe. If it was `:prevented`, the command didn't run.
type Outcome = accepted(Accepted) | rejected(Evidence) | prevented(Obstacle)

// Why there can be no first attempt.
table Obstacle       | message: LogLine {
  no_pipe            | "a named pipe can't be made in the temporary folder"
  cannot_count_opens | "the system can't watch the pipe"
  cannot_watch_seeks | "the system can't watch for seeks"
}

fn try_pipe(request: Request, edit input: Input, folder: TempFolder) -> Outcome {
  proved require input.size == 0
  claim Job.start.calls.size <= 1
  claim never uses Stdout
  claim never uses Stderr
  claim never uses Console

  // However this ends, a command that was started has ended or been told to stop.
  claim after Job.start returned _ { Job.wait returned _ or Job.stop called }

  // It's stopped only if launching or serving it failed, and so never just for taking its time.
  claim before Job.stop { supervise failed _ or Watch.new failed _ }

  // The command is believed only if the pipe reported one open and no move, and as many bytes
  // as the whole input.
  claim if succeeds and result is :accepted(_) {
    input.is_complete
      and evidence.judge returned :accept
      and any Pipe.finish returned report {
        report.0.opens == 1 and not report.0.was_moved_meanwhile and report.1 == input.size
      }
  }

  // Unless seeks are ignored, it's believed only if it was watched to its end, and made none.
  claim if succeeds and result is :accepted(_) and request.approach is not :pipe {
    watch.start returned _ and Watch.follow returned _
  }

  claim if request.approach is :pipe { watch.start never called }

  // It's never believed if it left the pipe moved or linked, which is asked once it has ended.
  claim if succeeds and result is :accepted(_) { last Pipe.is_left_moved returned false }
  claim before Pipe.is_left_moved { Job.wait returned _ }
  claim before evidence.judge(facts) { last Pipe.is_left_moved returned facts.is_left_moved }

  // What's accepted is how the command ended, and all that it wrote to each stream.
  claim if succeeds and result is :accepted(accepted) {
    Job.wait returned accepted.ending and accepted.held is some(held) and was_collected(held)
  }

  // What's judged is what the pipe reported once the command had ended, whatever the verdict.
  claim before Pipe.finish { Job.wait returned _ }
  claim before evidence.judge(facts) {
    last Pipe.finish returned report and report == (facts.usage, facts.bytes_read)
  }

  claim every evidence.judge(facts) returned _ {
    facts.input_size == input.size and (input.is_complete or input.size > facts.bytes_read)
  }

  // A pipe that can't be made only ends the run if that was canceled.
  claim after Pipe.create failed io.Error(cause) { succeeds or cause.reason is :canceled }

  // It's rejected only on evidence, and has ended or been stopped by then.
  claim if succeeds and result is :rejected(found) {
    (was_judged(found) and Job.wait returned _) or (was_seen(found) and Job.stop returned _)
  }

  // It's left out only if the system refused what it needs.
  claim if succeeds and result is :prevented(obstacle) {
    match obstacle {
      :no_pipe => Pipe.create failed io.Error(_) and Job.start never called
      :cannot_count_opens =>
        OpenCounter.start failed glue.LibraryError(_) and Job.start never called
      :cannot_watch_seeks => watch.start failed Broken(_) and supervise never called
    }
  }

  names = folder.make_room_for_pipe()
  var pipe = Pipe.create(names) catch e {
    // A user's inotify instances can run out, and some disks have no pipes. Failing here would lose
    // a stream that a file can save.
    match e {
      glue.LibraryError(_) => return :prevented(:cannot_count_opens)
      io.Error(cause) if cause.reason is :canceled => fail cause
      io.Error(_) => return :prevented(:no_pipe)
    }
  }

  held = HeldOutput.new(folder.path)
  ending = run_with_pipe(request, edit pipe, edit input, held) catch e {
    match e {
      Broken(_) => return :prevented(:cannot_watch_seeks)
      Evidence(found) => return :rejected(found)
      else => fail e
    }
  }

  match evidence.judge(gather_facts(pipe, edit input, folder)) {
    :accept => :accepted(Accepted { ending, held })
    :quit_early => :rejected(:quit_early)
    :misused(misuse) => :rejected(:misused(misuse))
  }
}

// Runs the command to its end, or else stops it and fails. The pipe is still open then, so the
// command can't take the data so far for the whole.
fn run_with_pipe(request: Request, edit pipe: Pipe, edit input: Input, held: HeldOutput) -> Ending {
  proved require pipe.is_in_step_with(input)
  claim Job.start.calls.size <= 1
  claim after Job.start returned _ { Job.wait returned _ or Job.stop called }
  claim if fails Evidence(found) { was_seen(found) and Job.stop returned _ }
  claim if fails Broken(_) { watch.start failed Broken(_) and supervise never called }
  claim if succeeds { Job.wait returned result and was_collected(held) }
  claim if succeeds and request.approach is not :pipe {
    watch.start returned _ and Watch.follow returned _
  }

  // Nothing is killed for being left over while any process can still write to either stream.
  claim before Job.dismiss_leftovers { was_collected(held) }

  program = request.command.program
  arguments = request.command.arguments_for(pipe.real_name)
  if request.approach is :pipe {
    job = Job.start(program, arguments, :pipe)
    return supervise(job, edit pipe, edit input, held, () => {}) catch e {
      job.stop()
      fail e
    }
  }

  (job, watcher) = watch.start(program, arguments, pipe.real_name)
  ending = supervise(job, edit pipe, edit input, held, () => watcher.follow()) catch e {
    watcher.stop(job)
    fail e
  }

  watcher.end()
  ending
}

// Call this once the command has ended.
fn gather_facts(take pipe: Pipe, edit input: Input, folder: TempFolder) -> Facts {
  // The command may have locked a folder that the pipe is in. That isn't evidence, and it mustn't
  // hide a move.
  is_left_moved = pipe.is_left_moved() catch io.Error { reason: :denied, .. } {
    trees.unlock_folders(folder.path)
    pipe.is_left_moved()
  }

  // The command may have read all that had arrived, so only the rest can show that it was all.
  (usage, bytes_read) = pipe.finish()
  input.read_beyond(bytes_read)
  Facts { usage, bytes_read, input_size: input.size, is_left_moved }
}

// Whether this was the verdict once the command had ended.
spec fn was_judged(found: Evidence) -> Bool {
  (found is :quit_early and evidence.judge returned :quit_early)
    or (found is :misused(misuse) and evidence.judge returned :misused(misuse))
}

// Whether this was seen while the command ran. Time passing is no part of it.
spec fn was_seen(found: Evidence) -> Bool {
  (found is :misused(misuse) and was_misused(misuse))
    or Watch.follow failed Evidence(found)
    or (found is :complained and complaints.Listener.hears_complaint returned true)
}

// Whether each of the command's streams was saved to its end, in the right part of `held`.
spec fn was_collected(held: HeldOutput) -> Bool {
  was_collected_in(held.output, :output) and was_collected_in(held.errors, :error)
}

spec fn was_collected_in(held: Held, which: exec.Stream) -> Bool {
  any Held.collect(into, stream, _) returned _ {
    identical(into, held) and Job.stream(_, which) returned stream
  }
}

// Serves the pipe, collects the output and calls `follow`, all at once, until the job ends. Fails
// with Evidence if there's any before then. It's inline so that its caller's claims can cover
// `follow`.
inline fn supervise(
  job: Job,
  edit pipe: Pipe,
  edit input: Input,
  held: HeldOutput,
  follow: fn() fails Evidence | job.Failure | io.Error,
) -> Ending {
  proved require pipe.is_in_step_with(input)

  (_, ending) = tasks.all(
    () => pipe.serve(edit input),
    () => {
      (ended, _, _) = tasks.all(() => job.wait(), () => follow(), () => collect_output(job, held))
      tasks.cancel_siblings()
      ended
    },
  )

  ending
}

// Saves both streams to their ends, and then kills what the command has left running.
fn collect_output(job: Job, held: HeldOutput) {
  claim if succeeds { was_collected(held) }
  claim if fails Evidence(found) {
    found is :complained and complaints.Listener.hears_complaint returned true
  }

  _ = tasks.all(
    () => held.output.collect(job.stream(:output), _ => {}),
    () => collect_errors(job, held.errors),
  )

  job.dismiss_leftovers()
}

// Only standard error is searched for complaints, since the output may quote the user's data.
fn collect_errors(job: Job, errors: Held) {
  claim if fails Evidence(found) {
    found is :complained and complaints.Listener.hears_complaint returned true
  }

  var listener = complaints.Listener.new()
  errors.collect(job.stream(:error), chunk => {
    if listener.hears_complaint(chunk) { fail Evidence.complained }
  })
}
