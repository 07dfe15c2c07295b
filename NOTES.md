# Notes

## Rules that must always hold
1. The rerun gets every byte that I piped in, and my command never sees a part of my data end as if
   it were the whole.
2. Only the accepted attempt's output and exit code reach me.
3. Whatever it reports, and however quickly it ends, a first attempt is never accepted if it read only
   part of my data, opened the pipe again under any name, left its input moved or linked, or had a
   write left short by watching. Nor is one that tried to seek in the pipe, unless I give
   `--ignore-seeks`.
4. My command is rerun only on evidence, and at most once. Being slow isn't evidence. Nor is asking for
   the position, seeking in something that's seen not to be the pipe, or a child's ending by itself.
5. The first attempt is over, with every process that it started, before the rerun begins. The time
   that it takes to die never costs me the rerun.
6. When the adapter ends or is interrupted, no pipe, copy or child is left.
7. The adapter removes only what I said the command creates, and only if that name was free before. It
   never deletes what the file system shows to be older than my command, and setting that aside
   overwrites nothing.
8. A result that the accepted attempt wrote beside its input is never deleted without a word.
9. A process that can still write to my command's output is never killed just for being slow.
10. The copy of my input never grows beyond `--max-copy`, and a command that streams gives me the same
    result whatever that cap. If the input is larger and my command needs a file for any reason, even
    `--file`, I get the reason, no output and exit code 125.

README.md gives the exceptions to these, under "Ways to lose data" and "Rare gaps and races".

## Other rules that a user would notice
### Evidence
- Failing after reading everything isn't evidence, since `grep` and `diff` answer that way. Nor is
  mapping the pipe into memory, a symbolic link to it, or changing its mode or times.
- A command that never opens the pipe is rerun, even if the input is empty.
- If there are several reasons for a rerun, the notice names one, and which can vary between runs.
- The command is stopped as soon as its input is gone from its name, but a hard link only counts once
  it has ended. Moving the input's folder counts as moving the input. Moving the whole temporary
  folder and moving it back counts only if the adapter happens to look in between.
- A seek by any of the command's processes or threads stops it right there. It counts even if it's
  invalid, or its thread is killed in the middle of it, but not if its descriptor isn't open.
- The system has lost track if it drops reports of the pipe's use, or if a seek's target can't be
  told. That's so for a hidden process's seek in any file, and an inner adapter is hidden from all but
  root. It's so if a read at an offset goes through io_uring and names a registered file or is a
  splice, if a ring is polled by the kernel or /proc doesn't list its requests, if a process asks not
  to be traced, as LeakSanitizer's does, or if it calls the system as x32 or 32-bit Arm, or uses
  32-bit AIO.
- It has also lost track if a signal that the process ignores finds a write unfinished, and the
  adapter can't finish it: one of 2 GiB or more, or any but x86-64's `write`, `writev` and plain
  `send`. In a parent with several threads, a child's ending counts for a write in any of them. It
  doesn't matter whether the write would have been short anyway, and on Arm, in a 32-bit program or
  for `sendmmsg` and AIO, even a whole one counts.
- It has lost track too if a process with several threads ignores a signal that's sent to all of it,
  or if `hidepid` hides a process that gets such a signal. SIGCONT and the SIGCHLD for a child's
  ending don't count.

### The command
- The rerun is never watched, and is always accepted, even if it fails or reads only a part. So it
  writes straight to the adapter's streams, though it gets a pipe in place of /dev/null.
- Held errors are released before held output, so the two aren't interleaved.
- The command's standard input is /dev/null, and it gets no descriptors above 2. So a `<(…)` among
  its arguments fails, where otherwise the rerun would silently find it used up.
- The command can't read the terminal, nor write to it after `stty tostop`. If it tries, it's
  stopped and the adapter exits with 125. If it has made a process group of its own, as `timeout`
  may, it just stays paused. So does a process that tries after the command has ended.
- Stopping a command means SIGTERM to its group, and SIGKILL to all that it started a second later.
  Whatever is killed is waited for with no time limit, also after an interruption. If the adapter
  isn't allowed to kill one that it's stopping, there's no rerun, and the exit code is 125.
- Evidence or an interruption also stops the background work that's being waited for. In the rerun, a
  process that opens the same file or terminal to write counts as having the stream. The warning
  about killed leftovers is only given for the accepted attempt, and background work never changes
  the exit code.
- SIGINT, SIGTERM, SIGHUP, SIGQUIT, SIGXCPU, SIGUSR1 and SIGUSR2 end the adapter by that signal,
  after it has cleaned up. More of them don't cut that short, and nor does a time limit. The adapter
  goes on ignoring any that was ignored when it started.

### The input and the cap
- The adapter reads its input to the end, even if the command needs only the start. But once a file
  is needed and the input has passed `--max-copy`, it fails without reading the rest.
- SIZE may be 0, and has to be below 2^63 bytes. Its letter is a power of 1024, in either case.
  Anything else, such as `1.5G` or `2GB`, is a wrong command line.
- A rejected attempt's `--creates` paths are cleared even if the cap then rules out the rerun. The
  notice still says "rerunning" if the input passes the cap only later.
- If the command deletes the copy, its room on the disk is only freed once the command has ended.

### What's removed and what's kept
- The folder that a `--creates` path is in has to exist already. Whatever the first attempt puts at
  that path counts as its output, even a link or a file where the path ends in a slash. The pipe
  counts as new, and a hard link to an old file counts as old. A path that has come to lead into
  another folder isn't cleared.
- If `PATH.kept` is taken, the first free one of `PATH.kept.2`, `PATH.kept.3` and so on is used. If an
  output can't be looked in, removed or renamed, the adapter exits with 125 and doesn't rerun.
- A result is a nonempty ordinary file anywhere in the temporary folder, or a folder there that can't
  be looked in. The rest of the accepted attempt's work is set aside with it, and the exit code is
  still the command's. The pipe, the copy under any name, a new file under the input's name, and what
  a rejected or interrupted attempt made are removed.
- An older file in the temporary folder is kept unless it has a second hard link, and is never a
  result. An older folder is kept with all that's in it.
- A folder that the command made read-only is still removed, if it's beside the input or inside a
  `--creates` path. In what's set aside, a new folder that was locked may have been given mode 700.
- `--quiet` doesn't hide an error, or the notice that something was set aside.
