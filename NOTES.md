# Notes

## Rules that must always hold
1. The rerun gets every byte that I piped in, and my command never sees a part of my data end as if
   it were the whole.
2. Only the accepted attempt's output and exit code reach me.
3. A command that read only part of my data through the pipe isn't believed, whatever it reports.
4. My command is rerun only on evidence, and at most once. Being slow isn't evidence.
5. The first attempt is over, with every process that it started, before the rerun begins.
6. When the adapter ends or is interrupted, no pipe, copy or child is left.
7. The adapter removes only what I said the command creates, and only if that name was free before.
8. A first attempt is never accepted if it leaves its input moved or linked, or if it opened the pipe
   again under any name.
9. The adapter never deletes what the file system shows to be older than my command, and setting it
   aside overwrites nothing.
10. A process that can still write to my command's output is never killed just for being slow.
11. Unless I give `--ignore-seeks`, a first attempt that tried to seek in the pipe is never accepted,
    however quickly it ended.
12. Asking for the position, or seeking in something that's seen not to be the pipe, never causes a
    rerun.
13. With `--max-copy`, the copy of my input never grows beyond the size that I gave.
14. A command that streams gives me the same result whatever the cap.
15. If my command needs a file and the input is larger than `--max-copy`, I get the reason, no output
    and exit code 125. That also goes for `--file`, and where the pipe can't be made or watched.
16. A result that the accepted attempt wrote beside its input is never deleted without a word.
17. The time that a first attempt takes to die never costs me the rerun.
18. A first attempt is never accepted if watching left one of its writes short. A child's ending isn't
    evidence by itself.

The limits under "What it can't see" in README.md are exceptions to these.

## Other rules that a user would notice
- Failing after reading everything isn't evidence, since `grep` and `diff` answer that way.
- If there are several reasons for a rerun, the notice names one, and which can vary between runs.
- A hard link is only held against the command once it has ended. Moving the whole temporary folder
  and moving it back counts only if the adapter happens to look in between.
- A seek counts even if it's invalid, or its thread is killed in the middle of it. One through a
  descriptor that isn't open is aimed at nothing, so it doesn't.
- Mapping the pipe into memory isn't a seek.
- The system has lost track if a read at an offset goes through io_uring and names a registered file
  or is a splice, if a ring is polled by the kernel or /proc doesn't list its requests, if a process
  asks not to be traced, as LeakSanitizer's does, or if it calls the system as x32 or 32-bit Arm, or
  uses 32-bit AIO. So it has after a hidden process's seek in any file, and an inner adapter is
  hidden from all but root.
- It has also lost track if a signal that the process ignores finds a write unfinished, and the
  adapter can't finish it: one of 2 GiB or more, or any but x86-64's `write`, `writev` and plain
  `send`. In a parent with several threads, a child's ending counts for a write in any of them. It
  doesn't matter whether the write would have been short anyway, and on Arm, in a 32-bit program or
  for `sendmmsg` and AIO, even a whole one counts.
- It has lost track too if a process with several threads ignores a signal that's sent to all of it,
  since that may have cut short any thread's write, or if `hidepid` hides a process that gets such a
  signal. SIGCONT and the SIGCHLD for a child's ending don't count.
- When there was no first attempt, the notice ends "running with a file", and not "rerunning".
- With `--file`, a `--creates` path isn't looked at, so its folder needn't exist.
- The rerun is always the accepted attempt, even if it fails or reads only a part. So its output
  isn't held back.
- The command's standard input is /dev/null, and it gets no descriptors above 2. So a `<(…)` among
  its arguments fails, where otherwise the rerun would silently find it used up.
- The command can't read the terminal, nor write to it after `stty tostop`. If it tries, it's
  stopped and the adapter exits with 125. If it has made a process group of its own, as `timeout`
  may, it just stays paused. So does a process that tries after the command has ended, and it's
  waited for if it has either output stream.
- Stopping a command means SIGTERM to its group, and SIGKILL to all that it started a second later.
  They're then waited for with no time limit, also after an interruption, and so is a leftover that
  was killed. If the adapter isn't allowed to kill one that it's stopping, there's no rerun, and the
  exit code is 125.
- A leftover's one more second starts when the command has ended and the last process has let go of
  its streams. The warning that it was killed is only given for the accepted attempt.
- The rerun writes straight to the adapter's own streams, but gets a pipe in place of /dev/null. A
  process of its own that opens the same file or terminal to write counts as having the stream. So
  does one that /proc hides, so the rerun waits for such a daemon until it's interrupted.
- SIGINT, SIGTERM, SIGHUP, SIGQUIT, SIGXCPU, SIGUSR1 and SIGUSR2 end the adapter by that signal,
  after it has cleaned up. More of them don't cut that short, and nor does a time limit. Paths named
  by `--creates` are left as they are. A signal that was ignored when the adapter started, as under
  nohup, stays ignored.
- Held errors are released before held output, so the two aren't interleaved.
- The adapter reads its input to the end, even if the command needs only the start. But once a file
  is needed and the input has passed `--max-copy`, it fails without reading the rest.
- The copy is emptied as soon as the input passes `--max-copy`, since no rerun could use it.
- A rejected attempt's `--creates` paths are removed or set aside even if `--max-copy` then rules out
  the rerun. The notice doesn't wait for the rest of the input, so it still says "rerunning" if the
  input passes the cap only later. The error that follows is given even with `--quiet`.
- A command that never opens the pipe is rerun, even if the input is empty.
- If the system can't watch the pipe, as when the user's inotify instances have run out, the command
  is run only with a file. If it drops events, the command is rerun.
- The folder that a `--creates` path is in has to exist already. Whatever the first attempt puts at
  that path counts as its output, even a link or a file where the path ends in a slash. The pipe
  counts as new, and a hard link to an old file counts as old.
- A result counts wherever it is in the temporary folder, and so does a folder there that can't be
  looked in. The rest of the accepted attempt's work, such as empty files and links, is set aside
  with it. A hard link to an older file isn't a result. An older folder is kept with all that's in it.
- If the command deletes the copy, its room on the disk is only freed once the command has ended.
- A folder that the command made read-only is still removed, if it's beside the input or inside a
  `--creates` path. In what's set aside, a new folder that was locked may have been
  given mode 700. If an output can't be looked in or removed, the adapter exits with 125 and
  doesn't rerun.
