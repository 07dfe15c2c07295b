// What the real system can't be made to do on demand. The scripts in test/ have the other cases.
import exec { Script }
import glue
import system { FsError }
import unix { FileControl }
import server/scenarios { CommandResult, run_command }
import ./inotify { Inotify }

test "a file is used if the pipe can't be watched" with scenarios {
  scenarios.run(main, autostart: false, () => {
    Inotify.open.answer_next(glue.LibraryError { message: "too many open files" })
    Exec.register("tool", Script { code: 3 })
    expect run_command("--marker @ tool @", input: "data") == CommandResult {
      exit_code: 3,
      stderr: "pipe-it-anyway: the system can't watch the pipe; running with a file\n",
    }

    expect Exec.calls.size == 1 and Exec.calls[0][1].ends_with("/file/input")
  })
}

const no_pipe_notice =
  "pipe-it-anyway: a named pipe can't be made in the temporary folder; running with a file\n"

test "a file is used if the temporary folder refuses pipes, as exFAT does" with scenarios {
  scenarios.run(main, autostart: false, () => {
    FileControl.make_pipe_in.answer_next(:failed(:denied))
    Exec.register("tool", Script { code: 3 })
    expect run_command("--marker @ tool @", input: "data")
      == CommandResult { exit_code: 3, stderr: no_pipe_notice }
    expect Exec.calls.size == 1 and Exec.calls[0][1].ends_with("/file/input")
  })
}

type PipeStep = making | linking

test "however the pipe is refused, the command runs once, with all of the input" with scenarios {
  scenarios.run(main, autostart: false, () => {
    reason: FsError = each(:denied, :unsupported, :invalid, :full, :other)
    match each(PipeStep.all) {
      :making => FileControl.make_pipe_in.answer_next(:failed(reason))
      :linking => FileControl.link_in.answer_next(:failed(reason))
    }

    (flag, stderr) = each(("", no_pipe_notice), ("--quiet ", ""))
    Exec.register("tool", Script { code: 3 })
    expect run_command("{flag}--marker @ tool @", input: "data")
      == CommandResult { exit_code: 3, stderr }
    expect Exec.calls.size == 1 and Exec.calls[0][1].ends_with("/file/input")
    expect Disk.write_at.calls.flat_map(call => call.args.data) == "data".bytes
  })
}

test "a folder that can't hold the copy either is still a failure" with scenarios {
  scenarios.run(main, autostart: false, () => {
    FileControl.make_pipe_in.answer_next(:failed(:denied))
    Disk.write_at.answer_next(:failed(:full))
    Exec.register("tool", Script {})
    expect run_command("--marker @ tool @", input: "data").exit_code == 125
    expect Exec.calls.is_empty()
  })
}

test "with no pipe, an input that's over the cap isn't given to the command" with scenarios {
  scenarios.run(main, autostart: false, () => {
    FileControl.make_pipe_in.answer_next(:failed(:denied))
    Exec.register("tool", Script {})
    expect run_command("--quiet --max-copy 3 --marker @ tool @", input: "data") == CommandResult {
      exit_code: 125,
      stderr: "pipe-it-anyway: can't run the command with a file, since the input is larger than --max-copy\n",
    }

    expect Exec.calls.is_empty()
    expect Disk.write_at.calls.sum(call => call.args.data.size) <= 3
  })
}

test "a copy that can't be emptied isn't an error of its own" with scenarios {
  scenarios.run(main, autostart: false, () => {
    Disk.resize.answer_next(:failed(:unsupported))
    Exec.register("tool", Script {})
    result = run_command("--file --max-copy 3 --marker @ tool @", input: "data")
    expect result.exit_code == 125 and result.stderr.contains("larger than --max-copy")
    expect Disk.resize.calls.size == 1 and Exec.calls.is_empty()
  })
}
