import cli
import io
import sockets
import system
import tasks
import ./adapter
import ./command { Marker, Template }
import ./job

// As with env and timeout, this code means that the adapter failed, and not the command.
const own_failure: u8 = 125

// How long the adapter may take to clean up after a signal. Removing a huge copy can be slow.
const cleanup_time = 60s

// Runs COMMAND on standard input, with a file name in place of the marker.
data Options {
  marker: Marker = "\{}",       // the text that stands for the file name
  suffix: adapter.Suffix = "",  // how the file name ends, such as .tif
  program: Text,
  arguments: cli.Rest,
}

Options is cli.Cli {
  marker as "-m --marker TEXT",
  suffix as "-s --suffix TEXT",
  program as "COMMAND",
  arguments as "ARGUMENT"
}

fn read_request() -> adapter.Request {
  options = cli.read<Options>("pipe-it-anyway")
  command = Template {
    program: options.program,
    arguments: options.arguments.texts(),
    marker: options.marker,
  }

  if not command.has_marker() {
    marker = system.unquoted_line(command.marker)
    fail cli.invalid("pipe-it-anyway", "write {marker} where the command takes its file name")
  }

  adapter.Request { command, suffix: options.suffix }
}

// Returns the exit code. An interruption cancels the work, which then fails and cleans up.
fn adapt(request: adapter.Request) -> u8 {
  ending = io.with_temp_folder(scratch => adapter.run(request, scratch)) catch e {
    if tasks.is_canceled() { return own_failure }
    return match e {
      job.Failure(failure) =>
        io.report(failure.exit_code, "pipe-it-anyway: {request.command.program}: {failure.message}")
      io.Error(cause) => io.report(own_failure, "pipe-it-anyway: {cause}")
    }
  }

  if ending.killed_leftovers {
    Log.line("pipe-it-anyway: killed processes that the command left running")
  }

  ending.code
}

fn main() -> u8 {
  request = read_request() catch e { return cli.report(e) }
  (code, received) =
    sockets.until_signal([:int, :term, :hup, :quit], cleanup_time, () => adapt(request))
  if received is some(signal) { Signals.exit_with_signal(signal) }
  code
}
