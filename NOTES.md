# Notes

## Open questions about the spec
- **Should a command that reads everything and then fails be rerun?** Today it isn't, unless it
  complained about seeking or misused the pipe. Its failure is passed on, since nothing blames the
  pipe. So a tool that words a failed seek as "corrupt file", after reading a small input whole,
  isn't retried.
- **Is the rerun always the accepted attempt?** Today it is, even if it fails or reads only a part,
  because there's nothing better left to try. So its output isn't held back.
- **Should the adapter wait for what a command leaves running?** Today that's killed after a second,
  so `tee >(slow)` loses output, with a warning and the command's exit code. Waiting would hang on a
  command that starts a daemon.
- **Should a `$TMPDIR` that can't hold a named pipe, as on exFAT, mean going straight to a file?**
  Today the adapter exits with 125, before it reads any input.
- **Is it enough that rules 1, 3 and 6 have the exceptions under "What it can't see" in README.md?**
  Surviving SIGKILL would take a second process that holds the pipe and removes the folder. Telling
  apart two threads' simultaneous opens would take privileges, or tracing the command.

## Rules that must always hold
1. The rerun gets every byte that I piped in, and my command never sees a part of my data end as if
   it were the whole.
2. Only the accepted attempt's output and exit code reach me.
3. A command that read only part of my data through the pipe isn't believed, whatever it reports.
4. My command is rerun only on evidence, and at most once. Being slow isn't evidence.
5. The first attempt is over, with every process that it started, before the rerun begins.
6. When the adapter ends or is interrupted, no pipe, copy or child is left.
7. The adapter removes only what I said the command creates, and only if that name was free before.
8. A first attempt that leaves its input moved or linked is never accepted.
9. The adapter never deletes what the file system shows to be older than my command, and setting it
   aside overwrites nothing.

## Other rules that a user would notice
- The command's standard input is /dev/null, and it gets no descriptors above 2. So a `<(…)` among
  its arguments fails, where otherwise the rerun would silently find it used up.
- The command can't read the terminal, nor write to it after `stty tostop`. If it tries, it's
  stopped and the adapter exits with 125. If it has made a process group of its own, as `timeout`
  may, it just stays paused.
- Stopping a command means SIGTERM to its group, and SIGKILL to all that it started a second later.
- Processes that a command leaves behind get a second to finish, and are then killed. If that was in
  the accepted attempt, the adapter says so, and the exit code is still the command's.
- SIGINT, SIGTERM, SIGHUP, SIGQUIT, SIGXCPU, SIGUSR1 and SIGUSR2 end the adapter by that signal,
  after it has cleaned up. More of them don't cut that short, and nor does a time limit. Paths named
  by `--creates` are left as they are. A signal that was ignored when the adapter started, as under
  nohup, stays ignored.
- Held errors are released before held output, so the two aren't interleaved.
- The adapter always reads its input to the end, even if the command needs only the start.
- A command that never opens the pipe is rerun, even if the input is empty.
- If the system can't watch the pipe, as when the user's inotify instances have run out, the command
  is run only with a file. If it drops events, the command is rerun.
- The folder that a `--creates` path is in has to exist already. Whatever the first attempt puts at
  that path counts as its output, even a link or a file where the path ends in a slash. The pipe
  counts as new, and a hard link to an old file counts as old.
- A folder that the command made read-only is still removed, if it's beside the input or inside a
  `--creates` path. In an output that's set aside, a new folder that couldn't be looked in may have
  been given mode 700. If an output can't be looked in or removed, the adapter exits with 125 and
  doesn't rerun.
