// Runs the user's command on the piped data.

import io
import system
import ./command { Template }
import ./input { Input }
import ./job { Ending, Job }

pub type Suffix = Text where not it.contains("/"), "can't have a slash"

pub data Request { command: Template, suffix: Suffix }

// `scratch` is an empty private folder, which the caller removes.
pub fn run(request: Request, scratch: Path) -> Ending {
  name = "input{request.suffix}"
  io.make_folders("{scratch}/file", durable: false)
  input = Input.new("{scratch}/file/{name}")
  _ = input.finish()
  run_with_file(request.command, "{scratch}/file/{name}")
}

fn run_with_file(command: Template, file: Path) -> Ending {
  job = Job.start(command.program, command.arguments_for(io.real_path(file)), :inherit)
  job.wait() catch e {
    job.stop()
    fail e
  }
}
