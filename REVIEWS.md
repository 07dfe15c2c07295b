# Reviews

## 2027-01-06, of commit 19b8400

### What I tried
- About 45 real commands (coreutils, compressors, tar, jq, sqlite3, Perl, Python, Node), each with no
  cap, a small cap and `--ignore-seeks`, against their answers for a real file.
- 4,000 random runs that mixed input sizes, caps at the edge, kinds of standard input, a slow feeder
  and misuses of the pipe, and 3,000 in which the copy's write failed as the evidence came. No byte
  was lost. Inputs of up to 5 GB were fine too.
- Odd sizes, arguments, `$TMPDIR`s and `--creates` paths, links, closed and full streams, low limits,
  pausing the adapter, deleting it in mid-run, and piping it into itself.
- Not tried: another user than root, Arm, and a disk that's really full (`ulimit -f` stood in).

### Bugs
**1. A second open through a short-lived hard link is missed, so a wrong answer is passed on.** With
the current folder on the same file system as `$TMPDIR`:

    seq 4 | pipe-it-anyway -c dem.xyz sh -c 'ln "$1" dem.xyz; paste dem.xyz dem.xyz; rm dem.xyz' sh {}

- Right: a rerun, and four lines that each have their number twice, as `--file` gives. README.md says
  that a command is rerun if it opens the pipe a second time.
- Got: four lines with an empty second column, exit code 0 and no notice, in 29 of 30 runs, and in 30
  of 30 with `--ignore-seeks`. With `seq -w 1000000` and `paste … | wc -l`, 23 of 30 runs printed
  500224 and not 1000000. Moving the input there and back with `mv` does the same (20 of 20).
- It isn't the limit that README.md gives for two opens in the same microsecond. The adapter had
  fanotify, `paste` has one thread, and a script that waited 2 ms between its opens was also believed
  in 25 of 30 runs.

**2. A command that moves its input to another file system, and then reads it, hangs for good.** With
`$TMPDIR` on a tmpfs, as many systems have it, and the current folder on a disk:

    seq 3 | pipe-it-anyway -c m.xyz sh -c 'mv "$1" m.xyz && wc -l m.xyz' sh {}

- Right: a rerun, and `3 m.xyz`, as with `--file`, or with both folders on one file system. SPEC.md
  asks for a rerun when the command stalls trying to open the pipe, and this one isn't working.
- Got: no output and no notice, until I ended it after 120 s. `m.xyz` was left as a named pipe.
- `cp -r "$1" m.xyz` in place of `mv` hangs on one file system too. README.md says that a copy of the
  pipe isn't seen, but not that the first attempt can hang on it, and not that `mv` makes one.

### For the owner to decide
These follow README.md or NOTES.md, or could be meant, but each could hurt a user. I saw them all.

1. **Over the cap, `tar` fails at random.** For an 11 MB archive of `seq 1500000`,
   `cat big.tar | pipe-it-anyway --max-copy 1M tar -tf {}` exited with 125 in 15 of 40 runs. With no
   cap it was right in 40 of 40. `tar -xf` failed in 19 of 40, and `--creates` then removed what it
   had unpacked. tar streams, but on some runs leaves a few KB of the final padding unread, as it
   does with any named pipe. So rule 3 of NOTES.md wins over rule 14, and no option helps.
2. **Over the cap, other commands that can stream fail too,** even with `--ignore-seeks`: `bzip2`,
   which opens its file twice, and a command that only warns "input is not seekable". `tail -c5` and
   `openssl dgst` fail without that option. So does any command inside another adapter's first
   attempt, which is the open question in NOTES.md.
3. **Over the cap, the command's own error is lost.** `seq 100000 | pipe-it-anyway --max-copy 1K sort
   --bad {}` blames `--max-copy`, and never shows sort's "unrecognized option".
4. **An output that's written beside the input is deleted without a word.** `seq 3 | pipe-it-anyway
   gzip {}` exits with 0, and neither the result nor the input is left. README.md doesn't warn of it.
5. **A tool that silently answers differently for a pipe is believed.** `[ -s {} ]` finds the input
   empty, and `dd if={} bs=1M conv=sync` wrote 9 MB where a file gives 1 MB.
6. **A file that existed before gets both attempts' additions,** even if `--creates` names it. A
   command that added 100,000 lines to a log and then seeked left 200,000 there.
7. **A feeder that fails looks like a whole input.** `(seq 3; exit 1) | pipe-it-anyway wc -l {}` exits
   with 0, as in any pipeline.

## 2027-01-06, of commit fde542c
The code hasn't changed since the review above, so I looked where that one didn't.

### What I tried
- First attempts that are costly to stop: with 12 GB on disk or in memory, 1,500 processes that
  ignore SIGTERM, or 200,000 files under `--creates`.
- What the command inherits (variables, limits, ignored and blocked signals, a relative `$PATH`),
  `kill 0`, and Java, gcc, gdb, valgrind, strace, fakeroot, make, git and vim as commands.
- 1,200 runs whose threads were seeking in another file as the process exited, was killed or started
  another program. None hung or was rerun.
- 500 MB of errors, a slow reader that doesn't block, a signal while held output is released, commands
  that seek in their output, two adapters with one `--creates`, and damage to the copy.
- Not tried: another user than root, Arm, and a slow or network disk.

### Bugs
**1. If the first attempt takes a few seconds to die, there's no rerun and the input is lost.** Freeing
a large work file is enough. This script unpacks its input, and then opens it again. On ext4:

    head -c 12G /dev/zero | zstd > dem.zst
    cat dem.zst | pipe-it-anyway bash -c \
      'trap "rm -f work" EXIT; zstd -dc < "$1" > work; wc -c < work; md5sum < "$1"' bash {}

- Right: a rerun, which prints 12884901888 and the checksum, as `--file` does. SPEC.md says that the
  adapter stops such a command and reruns it, and with `1G` it does. The ticket's model is 40 GB.
- Got: "bash: the command wasn't seen to end", exit code 125 and no output, in 5 of 5 runs. Each time
  `rm` was still at work after the adapter had ended, which rule 6 of NOTES.md rules out. Neither
  README.md nor NOTES.md gives this limit.
- It needs no trap. A Python tool that wrote 12 GB to a `tempfile.TemporaryFile` and then seeked in
  its input failed in 5 of 5 runs, one of them with `--ignore-seeks`. With 4 GB it was rerun. This
  disk is fast, so I'd expect a slower one to need less.

### For the owner to decide
I saw all of these. Each could be meant, or follows the letter of NOTES.md, but could hurt a user.

1. **`--creates` can delete your only copy of a file.** With `-c out`, the script `mkdir out;
   mv notes out/; sed -i s/m/M/ out/notes; tac "$1"` lost `notes`, and nothing was set aside, since
   `sed -i` makes a new file. `-c b.tar` does the same to `tar --remove-files -cf b.tar old.txt`.
   README.md says that a file of yours that the command moved there isn't removed.
2. **`--creates` can delete another run's finished output.** Two adapters at once each had
   `-c tiles`, and each ran `mkdir -p tiles` and wrote one file there. The one that was rerun removed
   the other's file. Both exited with 0.
3. **The first attempt's output is a pipe, even after `> file`,** and README.md doesn't warn of it. A
   Perl script that went back to fill in its header, without checking the seek, wrote a wrong file
   and exited with 0. With `--file` it was right. `dd if={} conv=fsync > out` fails, and
   `dd if={} of=/dev/stdout bs=1 seek=3 > out` hangs. None of them is rerun.
4. **Damage to the copy isn't survived.** When I emptied it in mid-run, the rerun got zero bytes in
   place of the input's start, and exited with 0. A script that runs `rm -rf "$TMPDIR"/*` loses the
   input and gets 125, even if it had already streamed all of it.
5. **A command that waits for its input to have a size hangs,** as in
   `until [ -s "$1" ]; do sleep .1; done`.
6. **`nohup` doesn't reach the command.** The adapter ignores SIGHUP, but a command that's sent one
   dies of it, with 129. NOTES.md says that such a signal "stays ignored".
7. **An executable script with no `#!` line gets 126,** though a shell would run it.
