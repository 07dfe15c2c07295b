# Pipe It Anyway

Lets a command that insists on a filename read piped data, on Linux. It offers the data through a
named pipe, keeps a copy on disk and holds back the command's output. If streaming fails, it stops
the command and reruns it with an ordinary temporary file.

## Running it
Building needs a C compiler. Keep the folder `out/pipe-it-anyway.foreign` beside the program.

    stet release -o out/pipe-it-anyway

Write `{}` where the file name goes. The first of these streams, and the others are rerun.

    seq 3 | out/pipe-it-anyway sort -r {}
    seq 3 | out/pipe-it-anyway paste {} {}
    seq 3 | out/pipe-it-anyway --suffix .xyz stat -c '%s bytes' {}

| Option, before the command | What it does |
|-|-|
| `-s`, `--suffix TEXT` | Ends the file name with this, for tools that go by an extension such as `.tif` |
| `-m`, `--marker TEXT` | Uses this in place of `{}`. A marker can be part of a word, as in `NETCDF:{}:z` |
| `-c`, `--creates PATH` | Names a file or folder that the command makes. It's removed before a rerun, unless it existed before the first attempt or has to be set aside (below). Repeat it for several. Other files are left as they are |
| `--max-copy SIZE` | Caps the copy on disk, as described below. Without it there's no cap |
| `-f`, `--file` | Skips the pipe. The whole input is collected, and the command is run once, with a file. There's no notice, and `--creates` removes nothing |
| `--ignore-seeks` | Doesn't watch for seeks, which saves all of the costs below. The other evidence still counts. `--file` wins over it |
| `-q`, `--quiet` | Doesn't say why the command is rerun, or is run only with a file |

The exit code is the accepted attempt's, or 128 plus the signal that killed it. The adapter's own
are 2 for a wrong command line, 126 or 127 if the command can't be started, and 125 for any other
failure. `$TMPDIR` needs room for the input, or as much as `--max-copy` allows, and for the held
output. If it can't hold a named pipe, as on exFAT, the command is run once, with a file. The notice
then ends "running with a file".

## When it reruns
There's no timeout. The command is rerun, once, if it:
- ends without having read every byte, whatever its exit code,
- tries to seek in the pipe, even if it keeps quiet about it,
- complains about seeking on standard error, as in "Illegal seek",
- opens the pipe a second time under any name, where it would stall or get the middle of the data,
- opens the pipe for writing, or
- moves, deletes or replaces its input, or makes a hard link to it, since what it kept would be an
  empty pipe.

Every move of the input or of its folder counts, and so does every hard link, even one that's undone,
since a second open through it can't be counted. A symbolic link doesn't, and nor does changing the
input's mode or times. Once the input is gone from its name, the command is stopped without waiting
for it to end.

The command may run twice, so anything else that it does, such as an upload, may happen twice, and
the first time with the wrong data. Name its outputs with `--creates`, or the rerun finds what the
first attempt left. Without that, `ln {} out` fails in the rerun because `out` exists, and
`cp -a {} out` makes `out` a named pipe, which the rerun hangs on.

If a `--creates` path is or holds anything that was created before the first attempt, such as a file
of yours that the command moved there, it isn't removed. The whole of it is renamed to `PATH.kept`,
or to the first free one of `PATH.kept.2`, `PATH.kept.3` and so on. The adapter says so even with
`--quiet`. If it can't be renamed, it's left where it is, and the exit code is 125.

## Results beside the input
    seq 3 | out/pipe-it-anyway gzip {}

If the accepted attempt leaves a nonempty ordinary file beside its input, or in a folder there, the
temporary folder is set aside as `FOLDER.kept`. The adapter says where, even with `--quiet`, and the
exit code is still the command's. It's also set aside if either attempt moved a file of yours into
it, unless that file has a second hard link.

The pipe, the copy under any name there, a new file under the input's own name, and what a rejected
or interrupted attempt made there don't count, and are removed. So **an edit in place is lost,** as
with `sed -i s/a/b/ {}`, and there's no notice. Have the command print the edited file, or copy it
somewhere else.

## Capping the copy
    seq 1000000 | out/pipe-it-anyway --max-copy 1M grep -c 999 {}

SIZE is a whole number of bytes, and may be 0. It may end in `K`, `M`, `G` or `T`, in either case,
which are powers of 1024. Anything else, such as `1.5G`, `2GB` or a size of 2^63 bytes or more, is a
wrong command line. The held output doesn't count toward SIZE, so choose less than the disk has free.

An input of SIZE bytes or fewer is handled as usual. For a larger one the copy is emptied, and
nothing more is kept anywhere. A command that streams still gets all of it, with no notice. On the
machine below, 40 GB went through `wc -c` in 31 s with a cap of 2G.

**A larger input can't be given to the command as a file, and can't be read again.** So if the
command would be rerun, or run only with a file, as with `--file`, the adapter says that the input is
larger than `--max-copy` and exits with 125. The first attempt's output is dropped, its `--creates`
paths are cleared as for a rerun, and the rest of the input isn't read. If your tool only tries a
seek and copes without it, `--ignore-seeks` lets it stream.

## Watching for seeks
A seek is any request to set the position in the pipe, or to read it at an offset, by any process or
thread that the command started. The command is stopped right there, even if it would have coped, as
`tac` would. Asking for the position isn't a seek, and seeks in other files don't count. If the
adapter can't tell what a seek was aimed at, as in a process that /proc hides, it reruns the command
and says that the system lost track.

The first attempt is watched with ptrace and seccomp, which takes Linux 5.3. If the system refuses,
as it does inside another adapter's first attempt or under `strace -f`, the command is run once,
with a file. The rerun is never watched. Watching has these costs:
- **The first attempt can't gain privileges, as with `sudo`, and can't be debugged.**
- A signal that the command ignores, such as SIGCHLD, can interrupt an `epoll_wait`, as it does
  under a debugger. The same goes for `sigtimedwait`, a wait on a socket that has a time limit, and a
  long read of `/dev/urandom` or with `MSG_WAITALL`. That only matters to a tool that doesn't check.
- If such a signal interrupts a `write`, `writev` or plain `send` on x86-64, the adapter makes it
  whole. For any other write, such as `sendfile`, it reruns the command and says that the system lost
  track. A child's ending isn't evidence by itself.
- Each seek in the command's own files takes about 23 microseconds more, and each process that it
  starts about 0.4 ms, with 20 microseconds more for each thread of a parent that has several.
  Reading, writing and asking for the position are about as fast as ever.

| Measured on a virtual machine with 4 cores | `--ignore-seeks` | Watched |
|-|-:|-:|
| `cat` of three lines | 0.056 s | 0.060 s |
| `wc -l` of 2 GB | 2.5 s | 2.6 s |
| `sort` of 3 million lines | 1.7 s | 1.7 s |
| A shell loop that runs 2,000 programs | 2.3 s | 3.0 s |
| 100,000 seeks in the command's own file, each with a small read | 0.11 s | 2.5 s |

## Background work
As in a shell pipeline, each attempt lasts while any process that the command started still has its
standard output or standard error open. There's no time limit, so **a daemon that keeps either stream
is waited for.** Evidence or an interruption still stops them all at once. What has let go of both
streams then gets one more second, and is killed with a warning. The exit code is the command's own.

## What's proved, and what's only tested
The numbers are those of the rules in NOTES.md. Each item says what's proved, and then what's only
tested. Three gaps apply to them all:
- The proofs are about what the adapter decides from what the system reports. That it watches the
  right things, and that the reports match what the command did, is only tested. See "What it can't
  see" below.
- That a run gets to a result is only tested. The proofs allow a hang, an error or a panic.
- That the options reach the proved code as you typed them is only tested.

1. **Every byte.** While the input is within the cap, all that's read is added to the copy, unless a
   read or a write fails. The rerun starts only once the input has ended and the copy is closed. The
   pipe gets the input in order, and the adapter marks its end only when all of it has been sent. The
   input's end counts only if no signal is found then, since Ctrl-C ends the feeder too. Only tested:
   that a failed write ends the run, that the command is given the file's name, and that after a
   failure it's stopped before the pipe closes.
2. **Only the accepted attempt.** No output is passed on during the first attempt. If it's accepted,
   the whole of its output and errors and its exit code are kept. If it's rejected, they're dropped,
   and the rerun's exit code is kept. You get what was kept, unless a signal or an error comes first
   or the output can't be written. Only tested: that each stream goes to the right place.
3. **A part isn't believed.** The first attempt is accepted only if the adapter counted one open of
   the pipe, and as many bytes taken from it as the whole input has. Only tested: that the count of
   opens is right unless 8 applies.
4. **A rerun takes evidence.** The command is started at most twice. The first attempt is rejected
   only if the adapter found one of the things under "When it reruns", lost track, or couldn't make
   or watch the pipe, and that's the reason it gives. So no timeout causes a rerun. Only tested: that
   a complaint or a stall is noticed while the command runs, and that a slow command isn't given up
   with an error. That test pauses for 22 s in each stage, or for `$PAUSE` seconds.
5. **One attempt at a time.** Before a rerun, or the removal of an output, the first attempt has been
   rejected, and has ended or been stopped. With `--file` there's no first attempt, and no output is
   removed. Only tested: that stopping a command ends all of its processes.
6. **Nothing is left.** Whether the run succeeds or fails, the command has ended or been told to
   stop, and the adapter tries to remove the temporary folder or set it aside. A panic would leave
   the folder. Only tested: that the cleanup works, even on read-only folders, that a folder that's
   set aside has no pipe or copy, and the cleanup after a signal.
7. **Only new outputs are removed.** Apart from its temporary folder, the adapter removes or sets
   aside a path only after rejecting the first attempt, and before any rerun. `--creates` must have
   named it, the name must have been free before the command started, and its folder must still be
   the same one. Only tested: that new outputs do get removed, and that no link is followed.
8. **A moved input isn't believed.** The first attempt is accepted only if, once it has ended, the
   pipe is found where the adapter put it, with no new hard link. Nor is it accepted if the system
   reported a move, or more uses of the pipe than of its own names. Only tested: that a link or a move
   that was undone shows in that way, that moving the pipe's folder is noticed even if a symbolic link
   takes its place, and that a running command is stopped once its input is gone.
9. **Nothing older is deleted.** An output is removed only if a search of it found nothing that was
   created before the command started, and is set aside only if it found something. Setting aside
   overwrites nothing. Only tested: that the search reaches every file, that the starting time falls
   between your files and the command's, the new name and its notice, and that the temporary folder
   gets the same care.
10. **Slow work isn't killed.** There's no time limit on what a command leaves running. It's killed
    as a leftover only once the command is seen to have ended, and no process is seen to have its
    output or error stream. Only tested: the one more second, and that a daemon does get killed.
11. **A seek isn't believed.** Without `--ignore-seeks`, the first attempt is accepted only if it was
    watched until its last thread ended, and each seek that was seen was found not to be in the pipe.
    On x86-64, every `pread` and `preadv` counts as a seek, and so does every `lseek` but the one
    that asks for the position. Only tested: the other ways to seek, including AIO and io_uring, and
    that the process that does the watching gets its finding to the adapter unchanged. Nothing has
    been run on Arm.
12. **Nothing else is taken for a seek.** A call is taken for a seek in the pipe only if it was found
    to be aimed at the pipe. A seek that's found to be in another file is let through, and on x86-64
    so is an `lseek` that asks for the position. Only tested: the same as for 11, and that watching
    doesn't change the results of the command's other seeks.
13. **The copy stays within the cap.** There's one copy, and it never grows beyond the cap. It's
    emptied only once the input has passed the cap. SIZE is accepted if and only if it has the form
    above and is below 2^63, and then means that many bytes. Only tested: that the copy does get
    emptied, and that the rest isn't kept in memory or among the held output.
14. **The cap doesn't affect an accepted first attempt.** What 1 says of the pipe, and all of 2 to 4,
    hold whatever the cap. You get the cap's error only if the input is larger and a file is needed:
    the first attempt was rejected, the pipe couldn't be made or watched, or you gave `--file`. **A
    tool that can stream may still be rejected,** and so fail over the cap, as `bzip2` does and `tar`
    does on some runs. Only tested: that real commands give the same result under each cap.
15. **A file over the cap is refused.** The command is never given a file that the cap has cut short,
    and by 2 the rejected attempt's output is dropped. Only tested: the message and the exit code.
16. **A result isn't deleted without a word.** After an accepted attempt, the adapter removes the
    temporary folder only if its search found no result. Otherwise it tries to set it aside, and
    prints a notice either way. Only tested: that the search finds every result, and that nothing but
    the input is taken out before it.
17. **A slow death doesn't cost the rerun.** Stopping a command fails only if the system refuses to
    signal one of its processes. Only tested: that they've all died by the time that the adapter goes
    on. That test keeps one from dying for 14 s.
18. **Watching leaves no write short.** A watched attempt is accepted only if the tracer could
    resume each short write that it took up. On x86-64, a `write` counts as short just if it wrote
    only a part or failed as interrupted, and the rest starts at exactly the next byte. Only tested:
    that the tracer takes up every write that watching interrupts, the other ways to write,
    and the count that the command is given in the end.

The scripts in test/ run real commands for what's only tested. They need Python 3, Perl and a C
compiler that can link statically, and most of endings.py is skipped without strace. The proofs
assume that the five C files, which call inotify, fanotify, statx, raise and ptrace, behave.

## What it can't see
- A command that reads everything once, but silently answers differently for a pipe, is believed.
  That includes one that only asks for the pipe's size, kind or position, ignores a failed `mmap`,
  or pads short reads as `dd conv=sync` does. **Use `--file` for such a tool.**
- A seek is missed if it's made by a process that the command didn't start, such as a server that
  it passed the pipe to, or by one that escaped the tracer through `clone3`. So is one whose
  descriptor or ring another thread changes in that instant, or one by a process that /proc hides
  and that's killed in that instant.
- A write that was cut short is missed if, in the instant that a child ends, one thread of its parent
  wakes and starts the write, and another wakes and changes which signals it blocks. So is one that
  another thread interrupts by sending their own process a SIGPIPE or SIGXFSZ that it ignores.
- A copy of the pipe itself, as by `cp -r` or `cp -a`, isn't seen. **A command that makes one and
  then reads it may hang** until you interrupt it, so use `--file`. One that reads its input and then
  keeps it that way has an empty named pipe.
- A file of yours that's moved to a `--creates` path is removed if the file system records no
  creation times, or if the move crossed file systems or an overlay's layers, which makes a new file.
  A network disk whose clock is ahead makes recent files look new too.
- The same goes for a file that's moved into the temporary folder. That's also removed if it was made
  in the same few milliseconds as the folder, or if the folder can't be searched or renamed.
  If it can't be renamed, a result is lost too, and the adapter says so.
- If the program that feeds the adapter dies by itself, what it sent looks like the whole input.
- Complaints are only recognized in English.
- Two opens in the same microsecond, whose closes coincide too, can be counted as one. That takes
  two threads of one process, or else a system without fanotify, such as a default Docker container.
- Without fanotify, or before Linux 5.9, a second open is also missed if it's through the adapter's
  own name for the pipe, or through a hard link that's made and removed just after changes to the
  input's mode or times. Such a link may be missed on any system if nothing opens it.
- A command that opens the pipe to both read and write, and writes while it's full, is found through
  /proc. If it's hidden there, as under sudo, it hangs until you interrupt it.
- In the rerun, who has the output is found through /proc too. A leftover whose descriptors are
  hidden there is waited for, even if it's a daemon. If `hidepid` hides the whole process, it's killed.
- A signal is missed if it comes in the few microseconds after the cleanup when the adapter stops
  catching signals. The adapter then passes on the command's whole result as usual.
- After SIGKILL, or a fatal signal that NOTES.md doesn't list, such as SIGALRM, the temporary folder
  stays. The children still die, but a command that's streaming may first see its data end early.
