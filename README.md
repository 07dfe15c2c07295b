# Pipe It Anyway

Some commands insist on a file name. Pipe It Anyway is an adapter for Linux that lets them read your
piped data. Build it with `stet release -o out/pipe-it-anyway`, and then write `{}` where the file
name goes:

    $ seq 3 | out/pipe-it-anyway sort -r {}
    3
    2
    1
    $ seq 3 | out/pipe-it-anyway paste -d , {} {}
    pipe-it-anyway: the command opened the pipe again; rerunning with a file
    1,1
    2,2
    3,3

The *first attempt* gives the command a named pipe, while the adapter keeps a copy of the data and
holds back the output. That was enough for `sort`. But `paste` opened its input twice, so the adapter
stopped it and *reran* it with the copy, an ordinary file. You only see the output of the attempt
that's accepted.

Building needs a C compiler. Keep the folder `out/pipe-it-anyway.foreign` beside the program.
`$TMPDIR` needs room for the copy and the held output.

## Options
Options go before the command.

| Option | What it does |
|-|-|
| `-s`, `--suffix TEXT` | Ends the file name with this, for tools that go by an extension such as `.tif`. |
| `-m`, `--marker TEXT` | Uses this in place of `{}`. A marker can be part of a word, as in `NETCDF:{}:z`. |
| `-c`, `--creates PATH` | Names a file or folder that the command makes, to be removed before a rerun. You can repeat it. |
| `-f`, `--file` | Skips the pipe, and runs the command once with a file. `--creates` is then ignored. |
| `--max-copy SIZE` | Caps the copy. SIZE is a whole number of bytes, which may end in `K`, `M`, `G` or `T`. |
| `--ignore-seeks` | Doesn't watch for seeks. The other reasons for a rerun still count. |
| `-q`, `--quiet` | Doesn't say why the command is given a file. |

The exit code is the accepted attempt's, or 128 plus the signal that killed it. The adapter's own
codes are 2 for a wrong command line, 126 or 127 if the command can't be started, and 125 for any
other failure.

## Ways to lose data
- **The command may run twice.** Anything else that it does, such as an upload, may happen twice,
  and the first time with the wrong data. Name its outputs with `--creates`, or the rerun finds what
  the first attempt left. An output that existed before is never removed, so it keeps both attempts'
  additions.
- **`--creates` removes all that's new at its path.** That includes another run's output in a shared
  folder, and a file of yours that was moved there and then rewritten, as by `sed -i`. If the path
  holds anything older than the command, it's renamed to `PATH.kept` instead, and the adapter says so.
  A file that was moved there counts as new if it came from another file system, or if the disk
  records no creation times.
- **An edit in place is lost** without a notice, as with `sed -i s/a/b/ {}`. A result that the accepted
  attempt writes *beside* its input is kept, as with `gzip {}`: the temporary folder is renamed to
  `FOLDER.kept`, and the adapter says where. The same happens if the command moves a file of yours
  into that folder.
- **Some tools silently answer differently for a pipe,** and they're believed. They may only ask for
  its size, ignore a failed `mmap`, or pad short reads as `dd conv=sync` does. Use `--file` for them.
- **The first attempt's output is a pipe,** even after `> file`. A tool that seeks in its output needs
  `--file`.
- **A copy of the pipe holds no data.** A command that copies its input with `cp -r` or `cp -a` keeps
  an empty named pipe, or hangs on it. Use `--file`.
- **Your input can't be read again.** Damage to the copy isn't survived, as when a script empties
  `$TMPDIR`. An input that's over `--max-copy` is lost if the command needs a file. And if the program
  that feeds the adapter dies by itself, what it sent looks like the whole.

## When it reruns
There's no timeout, so a slow command is left alone. The command is rerun, once, if it:
- ends without having read every byte, whatever its exit code,
- tries to seek in the pipe or read it at an offset, even if it would have coped,
- complains in English about seeking on standard error, as in "Illegal seek",
- opens the pipe a second time under any name, or opens it for writing, or
- moves, deletes, replaces or hard-links its input, even if it undoes that.

It's also rerun if the system loses track of what it did. If the pipe can't be made, as on exFAT, or
can't be watched, as under `strace -f` or inside another adapter's first attempt, the command is run
just once. The notice then ends "running with a file".

Seeks are watched with ptrace and seccomp, which takes Linux 5.3. So **the first attempt can't gain
privileges, as with `sudo`, and can't be debugged.** Reading and writing are about as fast as ever,
but each process that the command starts takes about 0.4 ms more, and each seek in its own files
about 23 microseconds. `--ignore-seeks` avoids all of that.

## Inputs that are too large to copy
    $ seq 1000000 | out/pipe-it-anyway --max-copy 1M grep -c 999 {}
    3700

Once the input passes the cap, the copy is emptied. A command that streams still gets all of the
data. If the command needs a file, you get the reason, no output and exit code 125. **Its own error
isn't shown,** so a mistyped option looks like a problem with the cap. The held output doesn't count
toward the cap.

A tool that can stream may still be rejected, and so fail over the cap. `bzip2` opens its file twice.
`tar` fails at random, since it may leave its padding unread, but `tar -B` worked in 30 of 30 runs.
If your tool only tries a seek and copes without it, use `--ignore-seeks`.

## Other limits
- A command that waits for its input to have a size hangs, since a pipe has none.
- As in a shell pipeline, a daemon that keeps the command's output or error stream is waited for.
  One that has let go of both gets a second, and is then killed with a warning.
- Ctrl-C stops the command and removes the temporary folder, but leaves its `--creates` paths.
- Under nohup, only the adapter ignores SIGHUP, and not the command.
- A script with no `#!` line gets exit code 126, though a shell would run it.

## What's proved, and what's only tested
The numbers are those of the rules in NOTES.md. The proofs are about what the adapter decides from
what the system reports, and they assume that the five small C files behave. It's only tested that the
reports match what the command did, that your options reach the proved code, and that a run ends
without a hang, an error or a panic.

1. **Every byte.** It's proved that the pipe gets the input in order, and that the adapter marks its
   end only after all of it. Within the cap, all that's read is added to the copy unless a read or a
   write fails, and the rerun waits for the end. An end that comes with a signal doesn't count. It's
   only tested that a failed write ends the run, that the command is then stopped before the pipe
   closes, and that it's given the right file name.
2. **Only the accepted attempt.** It's proved that an accepted first attempt's whole output and exit
   code are passed on, unless a signal or an error comes first, and that a rejected one's never are.
   It's only tested that each stream goes to the right place.
3. **What isn't believed.** It's proved that a first attempt is accepted only if one open and every
   byte were counted, no move was reported, and the pipe is found in place with no new link. Without
   `--ignore-seeks`, it must also have been watched to its end, with no seek seen in the pipe and no
   write found to be left short. Which `lseek`, `pread` and `preadv` calls are seeks, and where a
   short `write` goes on, are proved for x86-64. The other ways to seek and write are only tested, as
   is the tracer's report reaching the adapter. So is noticing every open, move and short write.
4. **A rerun takes evidence.** It's proved that the command starts at most twice, and is rejected
   only for a reason under "When it reruns". Time passing is never one, nor is a seek that's found to
   be in another file, nor asking for the position on x86-64. It's only tested that evidence stops a
   command promptly, that the notice has the right words, that a slow command isn't given up with an
   error, and that watching doesn't change the results of the command's own seeks and writes.
5. **One attempt at a time.** It's proved that the first attempt has ended or been stopped before a
   rerun, and that stopping it fails only if the system refuses a signal. It's only tested that all of
   its processes have died by then.
6. **Nothing is left.** It's proved that on success or failure the command has ended or been told to
   stop, and the adapter tries to remove the temporary folder or set it aside. It's only tested that
   the cleanup works, and that it happens after a signal.
7. **Only new outputs are removed.** It's proved that an output is removed only between giving up the
   pipe and any rerun, only if `--creates` named it and its name was free, and only if a search of it
   found nothing older. Setting one aside overwrites nothing. It's only tested that the search reaches
   every file, follows no link and tells old from new, and that new outputs do get removed.
8. **A result isn't deleted without a word.** It's proved that after an accepted attempt the temporary
   folder is removed only if a search found no result, and that otherwise you get a notice. It's only
   tested that the search finds every result, and that only the input is taken out before it.
9. **Slow work isn't killed.** It's proved that a leftover is killed only once the command is seen to
   have ended, and no process is seen to have its streams. It's only tested that a daemon does get
   killed, after its one more second.
10. **The cap.** It's proved that SIZE is read correctly, that the copy never grows beyond it, and
    that no command is given a file that the cap has cut short. You get the cap's error only if the
    input is larger and a file is needed. It's only tested that the copy is emptied, that the rest
    isn't kept in memory, and that real commands stream as before. So are the message and exit code.

`stet prove` checks the proofs, and `stet test --scripts` runs the tests. The scripts in test/ need
Python 3, Perl and a C compiler that can link statically, and one skips most of its tests without
strace. Nothing has been run on Arm.

## Rare gaps and races
These are exceptions to the rules in NOTES.md.
- **Signals.** SIGKILL leaves the temporary folder, and so does a fatal signal that NOTES.md doesn't
  list. The children still die, but may first see their data end early. A signal in the few
  microseconds after the cleanup is missed, and you get the whole result as usual.
- **Hidden processes.** If /proc hides a process, as under sudo, it hangs when it has the pipe open to
  read and write, and writes while that's full. In the rerun it's waited for even if it's a daemon, or
  killed as a leftover if `hidepid` hides all of it.
- **Ages.** A file of yours counts as new if it was moved across an overlay's layers, or is recent and
  on a network disk whose clock is ahead. In the temporary folder it's lost wherever it counts as new,
  or if it was made in the same few milliseconds as that folder, or the folder can't be searched or
  renamed. If it can't be renamed, a result is lost too, and the adapter says so.
- **Second opens.** Two in the same microsecond may be counted as one, if they're by one process or
  there's no fanotify, as in a default Docker container. Without fanotify or before Linux 5.9, one is
  also missed through the adapter's own name for the pipe, or through a brief hard link just after a
  change of mode or times. Such a link may be missed anywhere if nothing opens it.
- **Seeks.** One is missed if it's made by a process that the command didn't start, or that escaped
  through `clone3`. So it is if, in that instant, another thread changes its descriptor or ring, or a
  hidden process that makes it is killed.
- **Interrupted calls.** As under a debugger, a signal that the command ignores can interrupt
  `epoll_wait`, `sigtimedwait`, a socket's timed wait, or a long read of `/dev/urandom` or with
  `MSG_WAITALL`. An interrupted write is finished or causes a rerun. But one is missed if another thread
  sends their own process an ignored SIGPIPE or SIGXFSZ, or if, just as a child ends, one thread wakes
  to write and another changes which signals it blocks.
