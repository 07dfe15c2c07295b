#!/usr/bin/env python3
"""An interrupted adapter ends by the signal itself, however its threads are scheduled."""

import shutil
import signal
import subprocess
import time
import unittest

from harness import PATIENCE, STOP_SIGNALS, AdapterTest, shell

# A thread that sends a signal is held up before it can take it, so another thread may take it
# first. If that one sends it again, it's held up for longer.
TRACER = (
    "strace --daemonize --follow-forks --detach-on=execve --output=/dev/null"
    " --inject=kill,tkill,tgkill:delay_enter=60ms:delay_exit=20ms"
).split()


def can_trace():
    return shutil.which("strace") and not subprocess.run([*TRACER, "true"], capture_output=True).stderr


@unittest.skipUnless(can_trace(), "this needs strace, and the right to use it")
class Endings(AdapterTest):
    def start_traced(self, script):
        (self.folder / "ready").unlink(missing_ok=True)
        return self.start(["--quiet", *shell(script)], launcher=TRACER, stdin=subprocess.DEVNULL)

    def expect_ending_by(self, number, adapter):
        adapter.send_signal(number)
        code = adapter.wait(PATIENCE)
        self.finish(adapter)
        self.wait_until(lambda: not self.processes())  # The tracer ends just after the adapter.
        self.assertEqual(code, -number)

    def test_running_out_of_processor_time(self):
        adapter = self.start_traced("touch ready; sleep 300")
        self.wait_for_file("ready")
        self.expect_ending_by(signal.SIGXCPU, adapter)

    def test_each_signal_in_each_attempt(self):
        for script in ["touch ready; sleep 300", '[ -f "$1" ] || exit; touch ready; sleep 300']:
            for number in STOP_SIGNALS:
                with self.subTest(script=script, signal=number.name):
                    adapter = self.start_traced(script)
                    self.wait_for_file("ready")
                    self.expect_ending_by(number, adapter)

    def test_each_signal_while_the_held_output_is_released(self):
        for number in STOP_SIGNALS:
            with self.subTest(signal=number.name):
                adapter = self.start_traced('cat "$1"; head -c 1000000 /dev/zero')
                adapter.stdout.read(1)
                self.expect_ending_by(number, adapter)


class Floods(AdapterTest):
    def test_signals_that_go_on_until_the_very_end(self):
        for _ in range(400):
            adapter = self.start(shell("touch ready; exec sleep 300"), stdin=subprocess.DEVNULL)
            self.wait_for_file("ready")
            deadline = time.monotonic() + PATIENCE
            while adapter.poll() is None and time.monotonic() < deadline:
                adapter.send_signal(signal.SIGXCPU)
            self.assertEqual(self.finish(adapter), (-signal.SIGXCPU, b"", b""))
            (self.folder / "ready").unlink()


unittest.main()
