import cli
import exec
import file_changes
import file_details
import glue
import io
import system
import unix
import ./adapter
import ./ages { UnknownAge }
import ./cap { Cap }
import ./command { Marker, Template }
import ./fanotify { Fanotify }
import ./held { HeldOutput }
import ./inotify { Inotify }
import ./input { OverCap }
import ./interruption { Interrupted }
import ./job { Job }
import ./launcher
import ./outputs { MissingFolder, Output }
import ./pipe
import ./ptrace { Ptrace }
import ./raise { Raise }
import ./statx { Statx }
import ./temp_folder { Suffix }
import ./tracer
import ./trees
import ./watch

// Only the accepted attempt's output is passed on. The rerun writes its own.
claim before deliver(accepted) {
  any adapter.run returned kept { identical(accepted, kept) }
}

claim never uses HeldOutput.release except [deliver]
claim never uses Stdout except [HeldOutput.release, cli.read, cli.report]

// Apart from the temporary folder, `trees` has the only ways to remove, rename or replace anything.
// The other calls here read, watch, unlock folders, start the command, end the adapter, or are
// about files that the adapter has just made.
claim never uses files except [
  files.read,
  trees.remove,
  trees.remove_each,
  trees.set_aside,
  trees.unlock_folders,
  trees.search,
  io.with_temp_folder,
  io.make_folders,
  io.create_new,
  io.File.write_at,
  io.File.add,
  io.File.resize,
  io.File.close,
  file_changes.create_unnamed,
  file_details.make_pipe,
  file_details.make_hard_link,
  pipe.try_to_open,
  exec.start,
  exec.replace,
  Inotify,
  Fanotify,
  Statx,
  Raise,
  Ptrace,
]

claim never uses trees.remove except [adapter.run, temp_folder.clear]
claim never uses trees.remove_each except [adapter.run, temp_folder.clear]
claim never uses trees.set_aside except [adapter.run, temp_folder.clear]
claim before temp_folder.clear(folder, _) { adapter.run(_, folder) called }

// Every process but the tracer is started and stopped as a Job.
claim never uses exec.start except [Job.start, watch.start_tracer]
claim never uses exec.stop except [watch.end_tracer]
claim never uses Exec.signal except [Job.stop, Job.dismiss_leftovers, watch.end_tracer]
claim never uses Job.start except [adapter.run]

// Being slow is never held against a command, so the time is only needed to tell the age of files.
claim never uses Clock except [exec.start, exec.stop, ages.dividing_time]

// As with env and timeout, this code means that the adapter failed, and not the command.
const own_failure: u8 = 125

// Runs COMMAND on standard input, with a file name in place of the marker. It tries a named pipe
// first, and reruns the command with a temporary file if that fails.
data Options {
  marker: Marker = "\{}",   // the text that stands for the file name
  suffix: Suffix = "",      // how the file name ends, such as .tif
  creates: List<cli.File>,  // an output to remove before a rerun, if the first attempt made it
  max_copy: Cap?,           // the most input to keep for a rerun, in bytes or K, M, G or T
  ignore_seeks: Bool,       // don't watch for seeks in the pipe
  file: Bool,               // skip the pipe, and run the command once with a file
  quiet: Bool,              // don't say why the command is rerun
  program: Text,
  arguments: cli.Rest,
}

Options is cli.Cli {
  marker as "-m --marker TEXT",
  suffix as "-s --suffix TEXT",
  creates as "-c --creates PATH",
  max_copy as "--max-copy SIZE",
  ignore_seeks as "--ignore-seeks",
  file as "-f --file",
  quiet as "-q --quiet",
  program as "COMMAND",
  arguments as "ARGUMENT"
}

fn read_request() -> adapter.Request {
  options = cli.read<Options>("pipe-it-anyway")
  command = Template {
    program: options.program,
    arguments: options.arguments.texts(),
    marker: options.marker,
  }

  if not command.has_marker() {
    marker = system.unquoted_line(command.marker)
    fail cli.invalid("pipe-it-anyway", "write {marker} where the command takes its file name")
  }

  adapter.Request {
    command,
    approach: if options.file {
      :file
    } else if options.ignore_seeks {
      :pipe
    } else {
      :watched_pipe
    },
    suffix: options.suffix,
    outputs: options.creates.map(file => Output.named(file.setting())),
    cap: options.max_copy,
    is_quiet: options.quiet,
  }
}

// An interruption cancels the work, which then stops the command, removes its files and fails.
fn run_until_signal(request: adapter.Request) -> adapter.Accepted {
  interruption.run(() => io.with_temp_folder(scratch => run_and_clean_up(request, scratch)))
}

fn run_and_clean_up(request: adapter.Request, scratch: Path) -> adapter.Accepted {
  claim after adapter.run returned _ { was_cleared(scratch) }
  claim after adapter.run failed _ { was_cleared(scratch) }

  // The folder is searched for results just if an attempt was accepted.
  claim before temp_folder.clear(_, was_accepted) { was_accepted == (adapter.run returned _) }

  accepted = adapter.run(request, scratch) catch e {
    temp_folder.clear(scratch, was_accepted: false)
    fail e
  }

  temp_folder.clear(scratch, was_accepted: true)
  accepted
}

spec fn was_cleared(scratch: Path) -> Bool {
  trees.remove(scratch) called or trees.set_aside(scratch, _) called
}

// Held output is released after the cleanup, so a slow or closed reader can't leave files behind.
fn deliver(accepted: adapter.Accepted) -> u8 {
  claim before HeldOutput.release(held) { identical(some(held), accepted.held) }
  claim HeldOutput.release.calls.size <= 1
  claim if succeeds and HeldOutput.release never failed {
    result == accepted.ending.code and (accepted.held is none or HeldOutput.release returned _)
  }

  // If the output couldn't be passed on, the exit code doesn't say that all went well.
  claim if succeeds and HeldOutput.release failed _ { result != 0 }

  if accepted.held is some(held) {
    held.release() catch io.Error { reason: :closed, .. } {
      return unix.SignalKind.pipe.exit_code()
    }
  }

  if accepted.ending.killed_leftovers {
    Log.line("pipe-it-anyway: killed processes that the command left running")
  }

  accepted.ending.code
}

// Returns false unless the adapter started this process. Nothing reads a helper's exit code, since
// its failure shows on its channel.
fn run_as_helper() -> Bool {
  words = Env.args()
  [flag, number, name, ..] = words else return false
  pid = number.to_int() else return false
  if flag == launcher.flag {
    launcher.run(pid, name, words[3..].map(word => "{word}")) catch _ {}
  } else if flag == tracer.flag {
    tracer.run(pid, name) catch _ {}
  } else {
    return false
  }

  true
}

fn main() -> u8 {
  claim after run_until_signal returned _ { deliver called }
  claim every deliver returned code { result == code }
  claim if result == 0 { deliver returned 0 or read_request failed _ }

  if run_as_helper() { return own_failure }

  request = read_request() catch e { return cli.report(e) }
  deliver(run_until_signal(request)) catch e {
    match e {
      Interrupted(_) => own_failure  // The signal ends the program in place of this code.
      job.Failure(failure) =>
        io.report(failure.exit_code, "pipe-it-anyway: {request.command.program}: {failure.message}")
      MissingFolder(missing) => io.report(
        2,
        "pipe-it-anyway: --creates: there's no folder {missing.folder}. If the command makes it, name that folder.",
      )
      OverCap(_) => io.report(
        own_failure,
        "pipe-it-anyway: can't run the command with a file, since the input is larger than --max-copy",
      )
      UnknownAge(file) =>
        io.report(own_failure, "pipe-it-anyway: {file.path}: can't tell its age: {file.cause}")
      io.Error(cause) => io.report(own_failure, "pipe-it-anyway: {cause}")
      glue.LibraryError(cause) =>
        io.report(own_failure, "pipe-it-anyway: can't watch the pipe: {cause}")
    }
  }
}
