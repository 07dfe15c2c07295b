# Pipe It Anyway

Lets a command that insists on a filename read piped data, on Linux. It offers the data through a
named pipe, keeps a copy on disk and holds back the command's output. If streaming fails, it stops
the command and reruns it with an ordinary temporary file.

## Running it
Building needs a C compiler. Keep the folder `out/pipe-it-anyway.foreign` beside the program.

    stet release -o out/pipe-it-anyway

Write `{}` where the file name goes. The first of these streams, and the others are rerun.

    seq 3 | out/pipe-it-anyway sort -r {}
    seq 3 | out/pipe-it-anyway paste {} {}
    seq 3 | out/pipe-it-anyway --suffix .xyz stat -c '%s bytes' {}

| Option, before the command | What it does |
|-|-|
| `-s`, `--suffix TEXT` | Ends the file name with this, for tools that go by an extension such as `.tif` |
| `-m`, `--marker TEXT` | Uses this in place of `{}`. A marker can be part of a word, as in `NETCDF:{}:z` |
| `-c`, `--creates PATH` | Names a file or folder that the command makes. It's removed before a rerun, unless it existed before the first attempt. Repeat it for several. Other files are left as they are |
| `-q`, `--quiet` | Doesn't say why the command is rerun |

The exit code is the accepted attempt's, or 128 plus the signal that killed it. The adapter's own
are 2 for a wrong command line, 126 or 127 if the command can't be started, and 125 for any other
failure. `$TMPDIR` needs room for the input and for the held output.

## When it reruns
There's no timeout. The command is rerun, once, if it:
- ends without having read every byte, whatever its exit code,
- complains about seeking on standard error, as in "Illegal seek",
- opens the pipe a second time, where it would stall or get the middle of the data, or
- opens the pipe for writing.

The command may run twice, so anything else that it does, such as an upload, may happen twice.

## What's proved, and what's only tested
Proved:
- Each chunk that's read from standard input is written to the end of the copy, or the read fails.
  The rerun starts only after the real end of the input has been read and the copy closed.
- The adapter signals the end of the data only when the input has ended and nothing is waiting to be
  sent. That it stops the command before it drops the pipe, after a failure, is only tested.
- The first attempt is accepted only if it's counted as having opened the pipe once and read as many
  bytes as the whole input has. Judged on those counts, such an attempt is always accepted, unless
  it opened the pipe to write or events were lost. Counting opens and bytes is only tested, and so
  is recognizing a complaint or a stall while the command runs.
- The command is started at most twice. Before a rerun, or the removal of an output, the first
  attempt has been rejected, and has ended or been stopped. That this ends all of its processes is
  only tested.
- The adapter writes no output during the first attempt. If that's rejected, its held output is
  dropped, and the rerun's exit status is the one that's kept. Catching the command's streams, and
  passing on what was kept, are only tested.

The scripts in test/ run real commands to test the rest, including that slow commands are left
alone, the cleanup after signals, and which outputs are removed. They need Python 3. The proofs
assume that the two small C files, which call inotify and fanotify, behave.

## What it can't see
- A command that reads everything once, but silently answers differently for a pipe, is believed.
- Complaints are only recognized in English.
- Two opens in the same microsecond, whose closes coincide too, can be counted as one. That takes
  two threads of one process, or else a system without fanotify, such as a default Docker container.
- A command that opens the pipe to both read and write, and writes while it's full, hangs until you
  interrupt it.
- After SIGKILL the children still die, but the temporary folder stays.
