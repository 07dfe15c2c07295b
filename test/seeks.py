#!/usr/bin/env python3
"""A seek in the pipe causes a rerun, however it's made. Nothing like it does."""

import os
import signal
import subprocess
import time
import unittest

from harness import (
    COMPLAINED, LARGE, LOST, MOVED, POINTS, PROGRAM, SEEKED, SMALL, AdapterTest, python, shell,
    without_the_right_to_trace,
)

GRID = r'open F, "<", shift; $n = $m = 0; $n++ while <F>; seek F, 0, 0; $m++ while <F>; print "$n points, $m gridded\n";'
STRICT = r'@a = <STDIN>; seek STDIN, 0, 0; @b = <STDIN>; @a == @b or die "unexpected end of file\n"; print @b;'

# The requests that seeker.c can make.
SEEKS = "rewind end back far data wide_descriptor pread pread_nothing preadv preadv2 sendfile splice copy".split()
OTHERS = "tell preadv2_on sendfile_on splice_on copy_on closed negative".split()
SEEKS_32 = ["32_" + name for name in "lseek llseek pread preadv preadv2 sendfile sendfile64 splice copy".split()]
OTHERS_32 = ["32_tell", "32_lltell", "32_preadv2_on"]

# This has read all of its input through `fd`, so a seek is the only evidence against it.
READER = """
import ctypes, signal, threading
libc, fd, own = ctypes.CDLL(None), os.open(path, os.O_RDONLY), os.open(sys.executable, os.O_RDONLY)
while os.read(fd, 1 << 16): pass
def rewind(descriptor): return libc.lseek(descriptor, ctypes.c_long(0), 0)
def in_thread(work): thread = threading.Thread(target=work); thread.start(); thread.join()
"""


class Seeks(AdapterTest):
    def setUp(self):
        super().setUp()
        (self.folder / "grid.pl").write_text(GRID)
        (self.folder / "strict.pl").write_text(STRICT)
        (self.folder / "legend").write_text("land\nsea\n")
        (self.folder / "data").write_bytes(SMALL)

    def run_seeker(self, *words, **options):
        return subprocess.run(["./seeker", *words], cwd=self.folder, capture_output=True, **options).stdout

    def check_requests(self, seeks, others):
        for name in seeks:
            with self.subTest(name=name):
                self.expect(shell(f'./seeker {name} "$1"'), SMALL, self.run_seeker(name, "data"), SEEKED)
                self.expect(shell(f'./seeker {name} "$1" legend'), SMALL, self.run_seeker(name, "data", "legend"))
        for name in others:
            with self.subTest(name=name):
                self.expect(shell(f'./seeker {name} "$1"'), SMALL, self.run_seeker(name, "/dev/stdin", input=SMALL))

    def test_each_request_in_the_pipe_and_in_another_file(self):
        self.compile("seeker.c", "seeker")
        self.check_requests(SEEKS, OTHERS)

    def test_each_request_of_a_32_bit_program(self):
        self.compile("seeker.c", "seeker")
        if self.run_seeker("32_lseek", "data") != b"1\n":
            self.skipTest("this system has no 32-bit x86 calls")
        self.check_requests(SEEKS_32, OTHERS_32)

    def test_each_request_in_a_batch(self):
        self.compile("queuer.c", "seeker")
        if not self.run_seeker("aio_read", "data"):
            self.skipTest("this system has no AIO")
        self.check_requests(["aio_read", "aio_readv"], ["aio_sync"])

    def test_each_request_in_a_ring(self):
        self.compile("queuer.c", "seeker")
        if not self.run_seeker("uring_read", "data"):
            self.skipTest("this system has no io_uring")
        self.check_requests(["uring_read", "uring_readv"], ["uring_read_on", "uring_splice_on"])
        for name in ["uring_registered", "uring_polled", "uring_splice"]:
            self.expect(shell(f'./seeker {name} "$1"'), SMALL, b"2\n", LOST)

    def test_a_child_that_escapes_the_tracer(self):
        script = """
clone, untraced = {'x86_64': 56, 'aarch64': 220}[os.uname().machine], 0x800000
if libc.syscall(clone, untraced | signal.SIGCHLD, 0, 0, 0, 0): os.wait()
else: print(rewind(fd))
"""
        self.expect(python(READER + script), SMALL, b"0\n", LOST)

    def test_a_gridder_that_rewinds_without_checking(self):
        self.expect(shell('perl grid.pl "$1"'), POINTS, b"3 points, 3 gridded\n", SEEKED)
        self.assertEqual(self.adapt(["-q", "perl", "grid.pl", "{}"], POINTS), (0, b"3 points, 3 gridded\n", b""))

    def test_background_work_that_has_inherited_the_pipe(self):
        self.expect(shell('exec 5< "$1"; (sleep 1.5; perl strict.pl <&5) & exit 4'), POINTS, POINTS, SEEKED, code=4)

    def test_an_output_is_removed_before_the_rerun(self):
        script = "os.mkdir('out')\ntry: os.write(1, os.pread(fd, 3, 3))\nexcept OSError: pass\nos._exit(0)"
        self.expect(["-c", "out", *python(READER + script)], POINTS, b"20\n", SEEKED)

    def test_tools_that_ask_for_the_position_still_stream(self):
        self.expect(shell('sort -r "$1"'), POINTS, b"30\n20\n10\n")
        self.expect(shell('cut -c 1 "$1"'), POINTS, b"1\n2\n3\n")

    def test_a_tool_that_would_have_coped(self):
        self.expect(shell('tac "$1"'), POINTS, b"30\n20\n10\n", SEEKED)

    def test_seeks_in_another_file_or_pipe(self):
        script = 'exec 5< "$1"; perl grid.pl legend; cat legend | perl grid.pl /dev/stdin; cat <&5'
        self.expect(shell(script), POINTS, b"2 points, 2 gridded\n2 points, 0 gridded\n" + POINTS)
        script = 'mkfifo "$1.2"; cat "$1" > "$1.2" & perl grid.pl "$1.2"'
        self.expect(shell(script), POINTS, b"3 points, 0 gridded\n")

    def test_ignored_seeks_leave_the_other_evidence(self):
        self.expect(["--ignore-seeks", *shell('perl grid.pl "$1"')], POINTS, b"3 points, 0 gridded\n")
        script = r'open F, "<", shift; @a = <F>; seek F, 0, 0 or die "$!\n"; print scalar <F>'
        self.assertEqual(self.adapt(["--ignore-seeks", "perl", "-e", script, "{}"], POINTS), (0, b"10\n", COMPLAINED))

    def test_any_thread_process_or_descriptor(self):
        for script in [
            "rewind(os.dup(fd))",
            "os.dup2(fd, own); os.close(fd); rewind(own)",
            "in_thread(lambda: rewind(fd))",
            "in_thread(lambda: (libc.unshare(0x400), rewind(os.dup(fd))))",  # It has its own descriptors.
            "threading.Timer(0.2, lambda: (rewind(fd), os._exit(0))).start(); libc.pthread_exit(0)",
            "os.fork() or (os.setsid(), os.fork() or (os.closerange(0, 3), rewind(fd)))",
            "os.dup2(fd, 0); in_thread(lambda: os.execvp('perl', ['perl', '-e', 'seek STDIN, 0, 0']))",
            "os.dup2(fd, 0); os.system('env -i perl -e \"seek STDIN, 0, 0\"')",
        ]:
            with self.subTest(script=script):
                self.expect(python(READER + script), SMALL, b"", SEEKED)

    def test_a_pipe_that_has_another_name_for_the_moment(self):
        # The move is evidence too, and on a few runs the adapter sees that first.
        command = python(READER + "os.rename(path, path + '2'); rewind(fd); os.rename(path + '2', path)")
        results = {self.adapt(command, SMALL) for _ in range(10)}
        self.assertEqual(results - {(0, b"", MOVED)}, {(0, b"", SEEKED)})

    def test_a_number_that_was_once_the_pipes(self):
        self.expect(python(READER + "os.dup2(own, fd); print(rewind(fd))"), SMALL, b"0\n")

    def test_the_command_is_stopped_at_the_seek_and_may_clean_up(self):
        script = """
signal.signal(signal.SIGTERM, lambda *_: (rewind(own), os.mkdir('cleaned'), os._exit(1)))
if rewind(fd) < 0: os.mkdir('went_on')
"""
        self.expect(python(READER + script), SMALL, b"", SEEKED)
        self.assertEqual([(self.folder / name).exists() for name in ["cleaned", "went_on"]], [True, False])

    def test_the_command_is_stopped_before_the_input_ends(self):
        adapter = self.start(shell('perl -e "seek STDIN, 0, 0 or sleep 300" < "$1"; cat "$1"'))
        self.assertEqual(adapter.stderr.readline(), SEEKED)
        self.assertEqual(self.finish(adapter, LARGE), (0, LARGE, b""))

    def test_signals_neither_disturb_nor_hide_a_seek(self):
        storm = READER + "signal.signal(signal.SIGALRM, lambda *_: 0); signal.setitimer(0, 0.0005, 0.0005)\n"
        calm = "\nsignal.setitimer(0, 0)"
        self.expect(python(storm + "print({rewind(own) for _ in range(20_000)})" + calm), SMALL, b"{0}\n")
        self.expect(python(storm + "rewind(fd)" + calm), SMALL, b"", SEEKED)

    def test_many_commands_that_seek_as_their_last_act(self):
        def check():
            adapter = self.start(["./seeker", "rewind", "{}"])
            self.assertEqual(self.finish(adapter, SMALL), (0, b"0\n", SEEKED))

        self.compile("seeker.c", "seeker")
        self.check_in_parallel(check, [()] * 100, at_once=8)

    def test_a_thread_that_is_killed_before_its_seek_is_looked_at(self):
        script = """
def state(thread): return open(f'/proc/{thread}/stat').read().rsplit(')', 1)[1].split()[0]
def pause_and_seek():
    os.kill(tracer, signal.SIGSTOP)
    while state(tracer) != 'T': pass
    rewind(TARGET)
if tracer := int(open('/proc/self/status').read().split('TracerPid:')[1].split()[0]):
    seeker = threading.Thread(target=pause_and_seek)
    seeker.start()
    while state(tracer) != 'T' or state(seeker.native_id) != 't': pass
    os.write(os.open('tracer', os.O_WRONLY | os.O_CREAT), b'%d' % tracer)
    os._exit(0)
"""
        note = self.folder / "tracer"
        for target, errors in [("fd", SEEKED), ("own", b"")]:
            with open(self.folder / "data") as data:
                adapter = self.start(python(READER + script.replace("TARGET", target)), stdin=data)
            self.wait_until(lambda: note.exists() and note.read_text())
            time.sleep(0.2)
            os.kill(int(note.read_text()), signal.SIGCONT)
            self.assertEqual(self.finish(adapter), (0, b"", errors))
            note.unlink()

    def test_threads_that_are_seeking_in_their_own_files_when_the_command_ends(self):
        script = """
for _ in range(4): threading.Thread(target=lambda: any(rewind(own) for _ in iter(int, 1))).start()
time.sleep(0.02); os._exit(0)
"""
        for _ in range(20):
            self.expect(python(READER + script), SMALL, b"")

    def test_a_hidden_process_is_rerun_only_if_it_seeks(self):
        hidden = READER + "libc.prctl(4, 0, 0, 0, 0)\n"
        for script, errors in [("rewind(fd)", LOST), ("rewind(own)", LOST), ("os.lseek(own, 0, 1)", b"")]:
            self.expect(python(hidden + script), SMALL, b"", errors, preexec_fn=without_the_right_to_trace)

    def test_a_tracer_that_is_killed(self):
        script = """
            cat "$1"; [ -f "$1" ] && exit
            kill -9 $(awk '/TracerPid/ && $2 { print $2 }' /proc/$$/status); sleep 300
        """
        self.expect(shell(script), SMALL, SMALL, LOST)

    def test_one_adapter_inside_another(self):
        for script in ['cat "$1" | "$2" -q -m @ perl grid.pl @', 'echo | "$2" -q -m @ perl grid.pl "$1" @']:
            for options in [{}, {"preexec_fn": without_the_right_to_trace}]:
                result = self.adapt(["-q", *shell(script), PROGRAM], POINTS, **options)
                self.assertEqual(result, (0, b"3 points, 3 gridded\n", b""))

        command = shell('cat "$1" | "$2" -m @ tac @') + [PROGRAM]
        self.assertEqual(self.adapt(command, b"1\n2\n")[:2], (0, b"2\n1\n"))


unittest.main()
