# Pipe It Anyway

Lets a command that insists on a filename read piped data, on Linux. It offers the data through a
named pipe, keeps a copy on disk and holds back the command's output. If streaming fails, it stops
the command and reruns it with an ordinary temporary file.

## Running it
Building needs a C compiler. Keep the folder `out/pipe-it-anyway.foreign` beside the program.

    stet release -o out/pipe-it-anyway

Write `{}` where the file name goes. The first of these streams, and the others are rerun.

    seq 3 | out/pipe-it-anyway sort -r {}
    seq 3 | out/pipe-it-anyway paste {} {}
    seq 3 | out/pipe-it-anyway --suffix .xyz stat -c '%s bytes' {}

| Option, before the command | What it does |
|-|-|
| `-s`, `--suffix TEXT` | Ends the file name with this, for tools that go by an extension such as `.tif` |
| `-m`, `--marker TEXT` | Uses this in place of `{}`. A marker can be part of a word, as in `NETCDF:{}:z` |
| `-c`, `--creates PATH` | Names a file or folder that the command makes. It's removed before a rerun, unless it existed before the first attempt or has to be set aside (below). Repeat it for several. Other files are left as they are |
| `--max-copy SIZE` | Caps the copy on disk, as described below. Without it there's no cap |
| `-f`, `--file` | Skips the pipe. The whole input is collected, and the command is run once, with a file. There's no notice, and `--creates` removes nothing |
| `--ignore-seeks` | Doesn't watch for seeks, which saves all of the costs below. The other evidence still counts. `--file` wins over it |
| `-q`, `--quiet` | Doesn't say why the command is rerun, or is run only with a file |

The exit code is the accepted attempt's, or 128 plus the signal that killed it. The adapter's own
are 2 for a wrong command line, 126 or 127 if the command can't be started, and 125 for any other
failure. `$TMPDIR` needs room for the input, or as much as `--max-copy` allows, and for the held
output. If it can't hold a named pipe, as on exFAT, the command is run once, with a file. The notice
then ends "running with a file".

## When it reruns
There's no timeout. The command is rerun, once, if it:
- ends without having read every byte, whatever its exit code,
- tries to seek in the pipe, even if it keeps quiet about it,
- complains about seeking on standard error, as in "Illegal seek",
- opens the pipe a second time, where it would stall or get the middle of the data,
- opens the pipe for writing, or
- ends with its input moved, deleted, replaced or given another name by a hard link, since what it
  kept would be an empty pipe.

The command may run twice, so anything else that it does, such as an upload, may happen twice, and
the first time with the wrong data. Name its outputs with `--creates`, or the rerun finds what the
first attempt left. Without that, `ln {} out` fails in the rerun because `out` exists, and
`cp -a {} out` makes `out` a named pipe, which the rerun hangs on.

If a `--creates` path is or holds anything that was created before the first attempt, such as a file
of yours that the command moved there, it isn't removed. The whole of it is renamed to `PATH.kept`,
or to the first free one of `PATH.kept.2`, `PATH.kept.3` and so on. The adapter says so even with
`--quiet`. If it can't be renamed, it's left where it is, and the exit code is 125.

The temporary folder is set aside in the same way, less the pipe and the copy, if the command moved
a file of yours into it. A file that has a second hard link doesn't count there.

## Capping the copy
    seq 1000000 | out/pipe-it-anyway --max-copy 1M grep -c 999 {}

SIZE is a whole number of bytes, and may be 0. It may end in `K`, `M`, `G` or `T`, in either case,
which are powers of 1024. Anything else, such as `1.5G`, `2GB` or a size of 2^63 bytes or more, is a
wrong command line. The held output doesn't count toward SIZE, so choose less than the disk has free.

An input of SIZE bytes or fewer is handled as usual. For a larger one the copy is emptied, and
nothing more is kept anywhere. A command that streams still gets all of it, with no notice. On the
machine below, 40 GB went through `wc -c` in 31 s with a cap of 2G.

**A larger input can't be given to the command as a file, and can't be read again.** So if the
command would be rerun, or run only with a file, as with `--file`, the adapter says that the input is
larger than `--max-copy` and exits with 125. The first attempt's output is dropped, its `--creates`
paths are cleared as for a rerun, and the rest of the input isn't read. If your tool only tries a
seek and copes without it, `--ignore-seeks` lets it stream.

## Watching for seeks
A seek is any request to set the position in the pipe, or to read it at an offset, by any process or
thread that the command started. The command is stopped right there, even if it would have coped, as
`tac` would. Asking for the position isn't a seek, and seeks in other files don't count. If the
adapter can't tell what a seek was aimed at, as in a process that /proc hides, it reruns the command
and says that the system lost track.

The first attempt is watched with ptrace and seccomp, which takes Linux 5.3. If the system refuses,
as it does inside another adapter's first attempt or under `strace -f`, the command is run once,
with a file. The rerun is never watched. Watching has these costs:
- **The first attempt can't gain privileges, as with `sudo`, and can't be debugged.**
- A signal that the command ignores, such as SIGCHLD, can cut short a long write or an `epoll_wait`,
  as it does under a debugger. That only matters to a tool that doesn't check for it.
- Each seek in the command's own files takes about 23 microseconds more, and each process that it
  starts about 0.4 ms. Reading, writing and asking for the position are about as fast as ever.

| Measured on a virtual machine with 4 cores | `--ignore-seeks` | Watched |
|-|-:|-:|
| `cat` of three lines | 0.056 s | 0.060 s |
| `wc -l` of 2 GB | 2.5 s | 2.6 s |
| `sort` of 3 million lines | 1.7 s | 1.7 s |
| A shell loop that runs 2,000 programs | 2.3 s | 3.0 s |
| 100,000 seeks in the command's own file, each with a small read | 0.11 s | 2.5 s |

## Background work
As in a shell pipeline, each attempt lasts while any process that the command started still has its
standard output or standard error open. There's no time limit, so **a daemon that keeps either stream
is waited for.** Evidence or an interruption still stops them all at once. What has let go of both
streams then gets one more second, and is killed with a warning. The exit code is the command's own.

## What's proved, and what's only tested
These follow the rules in NOTES.md. Each says what's proved, and then where the proof stops. The
proofs allow a run to hang or end in an error, so that it gets to a result at all is only tested.

1. **Every byte.** Each chunk that's read from standard input is written to the end of the copy,
   unless the read fails or the input has passed the cap. The end of the input counts only if a check
   for signals then passes. The rerun starts only after that end, if the input is within the cap, and
   once the copy is closed. The pipe is sent the input in order, and the adapter signals its end only
   when all of it has been sent. Only tested: that the check finds a signal, putting the file's name
   in the command, and stopping the command before the pipe is dropped after a failure.
2. **Only the accepted attempt.** The adapter writes no output during the first attempt. If that's
   accepted, both of its streams have been saved to their ends, and they and its exit status are
   what's kept. If it's rejected, they're dropped, and the rerun's status is kept. Once the cleanup
   has passed without a signal or an error, what was kept is passed on, and its status is the exit
   code unless the output can't be written. Only tested: connecting the command's streams, and
   copying the held files to the right streams.
3. **A part isn't believed.** The first attempt is accepted only if the pipe reported one open, and
   as many bytes read as the whole input has. Those are the bytes that the pipe took, less those
   still in it after the command ended, and the opens are counted from the system's events. Only
   tested: that the right files are watched, and that the events match what the command did.
4. **A rerun takes evidence.** The command is started at most twice. The first attempt is rejected
   only for the reason that's given: the counts above don't fit, a listed complaint was heard, the
   system reported a second open, a writer or lost events, a probe of the pipe or of /proc found a
   writer, a look at the pipe's names found a change, the tracer reported a seek or lost track, or
   the pipe couldn't be made or watched. So no timeout causes a rerun. Only tested: that the probes
   and that look mean what they're taken to, that a complaint or a stall is noticed while the command
   runs, and that a slow command isn't given up with an error. That test pauses for 22 s in each
   stage, or for `$PAUSE` seconds.
5. **One attempt at a time.** Before a rerun, or the removal of an output, the first attempt has been
   rejected, and has ended or been stopped. Only tested: that this ends all of its processes. With
   `--file` there's no first attempt, and no output is removed.
6. **Nothing is left.** Whether the work succeeds or fails, a command that was started has ended or
   been told to stop, and the adapter tries to remove the temporary folder or set it aside. Only
   tested: that these work, that a folder that's set aside has no pipe or copy, and all that's about
   signals. The tests repeat each signal that NOTES.md lists in each stage, and leave read-only
   folders without root's right to ignore them. A panic isn't ruled out, and would leave the folder.
7. **Only new outputs are removed.** Apart from its temporary folder, the adapter removes or sets
   aside a path only between the attempts, if `--creates` named it, nothing had that name before the
   command started, and the folder that it's in is still the same one. Only tested: reading the paths
   from the command line, that new outputs do get removed, and that no link is followed.
8. **A moved input isn't believed.** The first attempt is accepted only if, after it ended, the
   system showed the pipe itself at both of the names that the adapter gave it, with no third. Only
   tested: that the command is given one of those names, and that moving its folder is noticed even
   if a symbolic link takes the folder's place.
9. **Nothing older is deleted.** An output is removed only after a search of it in which no creation
   time was before the start, and is set aside only if one was. Setting aside uses only the kind of
   rename that refuses a name that's taken. Only tested: that the search reaches every file, that the
   start falls between your files and the command's, the new name and its notice, and that the
   temporary folder gets the same care.
10. **Slow work isn't killed.** A command is started with no time limit on what it leaves running.
    That's killed as a leftover only after each stream that the adapter reads has reached its end,
    and a look at /proc found the command ended and no process with a stream that it inherited. Only
    tested: that such a look is right, the second of grace, and that a daemon does get killed.
11. **A seek isn't believed.** Without `--ignore-seeks`, the first attempt is accepted only if its
    tracer reported no seek. The tracer reports that only once the system has no more threads for it,
    and every call that it was shown has been cleared. A seek through a descriptor is cleared only if
    a look at that worked and didn't find the pipe. On x86-64, such seeks include every `pread` and
    `preadv`, and every `lseek` but the one that asks for the position. Only tested: the other calls,
    AIO and io_uring, that the tracer is shown every seek, that the right descriptor is looked at,
    reading the option, and that the report arrives as it was sent. Nothing has been run on Arm.
12. **Nothing else is taken for a seek.** The tracer takes a call for a seek in the pipe only if a
    look found the pipe. It clears a seek through a descriptor that was found to be another file, and
    on x86-64 an `lseek` that asks for the position. Only tested: the same as for 11, and that a
    watched command gets the same results from its other seeks.
13. **The copy stays within the cap.** There's one copy, and its cap never changes. No write to it
    ends beyond the cap, and it's only resized to empty it, once the input has passed the cap. SIZE is
    accepted if and only if it has the form above and is below 2^63, and then means that many bytes.
    Only tested: that the option's value becomes the cap, that the copy does get emptied, and that
    the rest isn't kept in memory or among the held output.
14. **The cap doesn't affect streaming.** What 1 says of the pipe, and all of 2 to 4, hold whatever
    the cap. The cap ends a run only if the input is larger, and the first attempt was rejected or
    `--file` was given. Only tested: that real commands give the same result under each cap.

The scripts in test/ run real commands for what's only tested. They need Python 3, Perl and a C
compiler that can link statically, and most of endings.py is skipped without strace. The proofs
assume that the five C files, which call inotify, fanotify, statx, raise and ptrace, behave.

## What it can't see
- A command that reads everything once, but silently answers differently for a pipe, is believed.
  That includes one that only asks for the pipe's size, kind or position, ignores a failed `mmap`,
  or pads short reads as `dd conv=sync` does. **Use `--file` for such a tool.**
- A seek is missed if it's made by a process that the command didn't start, such as a server that
  it passed the pipe to, or by one that escaped the tracer through `clone3`. So is one whose
  descriptor or ring another thread changes in that instant, or one by a process that /proc hides
  and that's killed in that instant.
- A copy of the pipe itself, as by `cp -a`, isn't seen. A command that reads its input and then
  keeps it that way has an empty named pipe.
- A file of yours that's moved to a `--creates` path is removed if the file system records no
  creation times, or if the move crossed file systems or an overlay's layers, which makes a new file.
  A network disk whose clock is ahead makes recent files look new too.
- The same goes for a file that's moved into the temporary folder. That's also removed if it was made
  in the same few milliseconds as the folder, or if the folder can't be searched or renamed.
- If the program that feeds the adapter dies by itself, what it sent looks like the whole input.
- Complaints are only recognized in English.
- Two opens in the same microsecond, whose closes coincide too, can be counted as one. That takes
  two threads of one process, or else a system without fanotify, such as a default Docker container.
- A command that opens the pipe to both read and write, and writes while it's full, is found through
  /proc. If it's hidden there, as under sudo, it hangs until you interrupt it.
- In the rerun, who has the output is found through /proc too. A leftover whose descriptors are
  hidden there is waited for, even if it's a daemon. If `hidepid` hides the whole process, it's killed.
- A signal is missed if it comes in the few microseconds after the cleanup when the adapter stops
  catching signals. The adapter then passes on the command's whole result as usual.
- After SIGKILL, or a fatal signal that NOTES.md doesn't list, such as SIGALRM, the temporary folder
  stays. The children still die, but a command that's streaming may first see its data end early.
