// What the real system can't be made to do on demand. The scripts in test/ have the other cases.
import exec { Script }
import glue
import unix { FileControl }
import server/scenarios { CommandResult, run_command }
import ./inotify { Inotify }

test "a file is used if the pipe can't be watched" with scenarios {
  scenarios.run(main, autostart: false, () => {
    Inotify.open.answer_next(glue.LibraryError { message: "too many open files" })
    Exec.register("tool", Script { code: 3 })
    expect run_command("--marker @ tool @", input: "data") == CommandResult {
      exit_code: 3,
      stderr: "pipe-it-anyway: the system can't watch the pipe; rerunning with a file\n",
    }

    expect Exec.calls.size == 1 and Exec.calls[0][1].ends_with("/file/input")
  })
}

const no_pipe_notice =
  "pipe-it-anyway: a named pipe can't be made in the temporary folder; rerunning with a file\n"

test "a file is used if the temporary folder refuses pipes, as exFAT does" with scenarios {
  scenarios.run(main, autostart: false, () => {
    FileControl.make_pipe_in.answer_next(:failed(:denied))
    Exec.register("tool", Script { code: 3 })
    expect run_command("--marker @ tool @", input: "data")
      == CommandResult { exit_code: 3, stderr: no_pipe_notice }
    expect Exec.calls.size == 1 and Exec.calls[0][1].ends_with("/file/input")
  })
}
