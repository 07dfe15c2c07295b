#!/usr/bin/env python3
"""Being watched never leaves a command's write short."""

import itertools
import platform
import subprocess
import unittest

from harness import LOST, POINTS, AdapterTest, python, shell

NO_RERUN = ["--max-copy", "0"]

# Its child ends while the write is waiting for room.
WRITER = """
import os, subprocess, sys
data = open(sys.argv[1], "rb").read()
child = subprocess.Popen(["sleep", "0.3"])
os.write(1, data * 100000)
"""

# These are words of writer.c. Unwatched, none of the events interrupts a write.
PLAIN_WRITES = [
    *itertools.product(["write", "writev"], ["pipe", "socket", "timed", "terminal"]),
    ("send", "socket"),
    ("send", "timed"),
]
OTHER_WRITES = [("pwritev2", "pipe"), *[(call, "socket") for call in ["sendmsg", "sendmmsg", "sendfile", "splice"]]]
EVENTS = ["child", "continue", "to_thread", "resize", "ignored", "ignored_pipe"]
THREADS = [pair for other in ["sleeper", "seeker", "masker"] for pair in ["writer+" + other, other + "+writer"]]


class Writes(AdapterTest):
    def setUp(self):
        super().setUp()
        self.compile("writer.c", "writer")

    def check_each(self, writes, events, threads, output, flags=()):
        def check(seed, case):
            command = ["sh", "-c", f'cat "$1" > /dev/null; exec ./writer {case} {seed}', "sh", "{}"]
            adapter = self.start(["-q", *flags, *command])
            self.assertEqual(self.finish(adapter, POINTS), (0, output, b""))

        cases = [" ".join([*write, *rest]) for write, *rest in itertools.product(writes, events, threads)]
        self.check_in_parallel(check, enumerate(cases), at_once=6)

    def test_any_write_is_whole_whatever_ignored_signal_comes(self):
        self.check_each(PLAIN_WRITES + OTHER_WRITES, EVENTS, ["writer"], b"whole\n")

    @unittest.skipUnless(platform.machine() == "x86_64", "elsewhere the command is rerun")
    def test_a_plain_write_is_finished_without_a_rerun(self):
        self.check_each(PLAIN_WRITES, EVENTS, ["writer"], b"whole\n", NO_RERUN)
        self.check_each([("write", "pipe"), ("writev", "pipe")], ["both", "quit"], ["writer"] * 5, b"short\n", NO_RERUN)

    def test_any_other_write_is_rerun(self):
        command = shell('cat "$1"; ./writer sendmsg socket resize writer 0')
        self.expect(command, POINTS, POINTS + b"whole\n", LOST)

    def test_a_write_is_whole_whichever_thread_takes_the_signal(self):
        self.check_each([("write", "pipe"), ("sendmsg", "socket")], EVENTS, THREADS, b"whole\n")

    @unittest.skipUnless(platform.machine() == "x86_64", "elsewhere the command is rerun")
    def test_a_plain_write_is_finished_without_a_rerun_among_threads(self):
        writes = [("write", "pipe"), ("writev", "socket"), ("send", "timed")]
        self.check_each(writes, ["child", "continue", "to_thread"], THREADS, b"whole\n", NO_RERUN)

    def test_a_32_bit_write_is_whole(self):
        if subprocess.run("./writer write32 pipe none writer 0 > /dev/null", shell=True, cwd=self.folder).returncode:
            self.skipTest("this system has no 32-bit x86 calls")
        self.check_each([("write32", "pipe"), ("write32", "timed")], EVENTS, ["writer"], b"whole\n")

    def test_a_write_that_would_be_short_anyway_is_not_evidence(self):
        writes = [("write", "pipe"), ("writev", "pipe"), ("send", "socket"), ("sendmsg", "socket")]
        events = ["handled", "handled_child", "hang_up"]
        self.check_each(writes, events, ["writer"], b"short\n", NO_RERUN)

    def test_a_long_write_to_a_slow_reader(self):
        (self.folder / "w.py").write_text(WRITER)
        result = self.adapt(["-q", *shell('python3 w.py "$1" | (sleep 2; wc -c)')], POINTS)
        self.assertEqual(result, (0, b"900000\n", b""))

    def test_a_long_write_straight_to_standard_output(self):
        script = """
data = open(path, "rb").read() * 10_000_000
if not os.fork(): time.sleep(0.005); os._exit(0)
os.write(1, data)
"""
        code, output, errors = self.adapt(["-q", *python(script)], POINTS)
        self.assertEqual((code, len(output), output == POINTS * 10_000_000, errors), (0, 90_000_000, True, b""))

    def test_children_that_end_are_not_evidence(self):
        script = """
import subprocess
children = [subprocess.Popen(["sleep", "0.1"]) for _ in range(4)]
data = open(path).read()
time.sleep(0.5)
for child in children: child.wait()
print(data, end="")
"""
        self.assertEqual(self.adapt([*NO_RERUN, *python(script)], POINTS), (0, POINTS, b""))

    def test_nor_are_they_when_several_threads_start_them(self):
        script = """
import subprocess
from concurrent.futures import ThreadPoolExecutor
data = open(path, "rb").read() * 30_000
count = lambda _: subprocess.run(["wc", "-c"], input=data, capture_output=True).stdout
print(set(map(int, ThreadPoolExecutor(4).map(count, range(100)))))
"""
        self.assertEqual(self.adapt([*NO_RERUN, *python(script)], POINTS), (0, b"{270000}\n", b""))

    def test_a_thread_that_waits_for_events_is_not_woken_by_the_child_of_another(self):
        script = """
import ctypes, threading
libc, event = ctypes.CDLL(None), ctypes.create_string_buffer(16)
waiter = threading.Thread(target=lambda: print(libc.epoll_wait(libc.epoll_create(1), event, 1, 1500)))
open(path).read()
if not os.fork(): time.sleep(0.7); os._exit(0)
waiter.start(); os.wait(); waiter.join()
"""
        self.assertEqual(self.adapt(python(script), POINTS), (0, b"0\n", b""))


unittest.main()
