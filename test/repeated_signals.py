#!/usr/bin/env python3
"""Each signal, sent over and over, in each stage of a run. No file or process may be left."""

import fcntl
import glob
import os
import signal
import subprocess
import time
import unittest

from harness import PATIENCE, SMALL, STOP_SIGNALS, AdapterTest, limit_files, python, shell

# This takes a second to stop, so that there's time for more signals.
STUBBORN = "trap '' TERM; "

# Leaves enough beside the input that removing it takes a while.
LITTER = """
for number in range(10_000): os.makedirs(f"{path}.d/{number}")
"""


class RepeatedSignals(AdapterTest):
    def hammer(self, adapter, number):
        """Sends the signal until the adapter ends, and returns its output."""
        deadline = time.monotonic() + PATIENCE
        while adapter.poll() is None:
            self.assertLess(time.monotonic(), deadline)
            adapter.send_signal(number)
            time.sleep(0.02)
        code, output, _ = self.finish(adapter)
        self.assertEqual(code, -number)
        self.assertEqual((self.processes(), os.listdir(self.scratch)), ([], []))
        return output

    def interrupt_when_ready(self, arguments, attempts, ends_input=True, signals=STOP_SIGNALS, **options):
        for number in signals:
            reader, writer = os.pipe()
            with open(reader, "rb") as source, open(writer, "wb", buffering=0) as sink:
                sink.write(SMALL)
                if ends_input:
                    sink.close()
                adapter = self.start(arguments, **{"stdin": source, **options})
                self.wait_for_file("ready")
                self.assertEqual(self.hammer(adapter, number), b"")
            self.assertEqual(self.attempts(), attempts)
            (self.folder / "ready").unlink()
            (self.folder / "attempts").unlink()

    def test_before_the_pipe_is_opened(self):
        self.interrupt_when_ready(shell(STUBBORN + "touch ready; sleep 300"), ["pipe"])

    def test_while_streaming(self):
        script = STUBBORN + '{ head -c 3; touch ready; cat; } < "$1"'
        self.interrupt_when_ready(shell(script), ["pipe"], ends_input=False)

    def test_while_the_first_attempt_is_being_stopped(self):
        script = "trap 'touch ready' TERM; cat $1 $1; while :; do sleep 1 & wait; done"
        self.interrupt_when_ready(shell(script), ["pipe"])

    def test_while_leftover_processes_have_their_grace(self):
        script = STUBBORN + 'cat "$1"; (sleep 0.1; touch ready; sleep 300) > /dev/null 2>&1 &'
        self.interrupt_when_ready(shell(script), ["pipe"])

    def test_while_the_rest_of_the_input_is_awaited(self):
        self.interrupt_when_ready(shell("touch ready"), ["pipe"], ends_input=False)

    def test_while_an_input_that_never_pauses_is_copied(self):
        with open("/dev/zero") as zeros:
            options = {"stdin": zeros, "preexec_fn": limit_files(4 << 30)}
            self.interrupt_when_ready(shell("touch ready"), ["pipe"], **options)

    def test_during_the_rerun(self):
        script = STUBBORN + '[ -f "$1" ] || exit; setsid sleep 300 & touch ready; sleep 300'
        self.interrupt_when_ready(shell(script), ["pipe", "file"])

    def test_while_the_files_are_removed(self):
        script = LITTER + "open('ready', 'w'); time.sleep(300)"
        self.interrupt_when_ready(python(script), ["pipe"], signals=[signal.SIGINT])

    def test_starting_when_the_files_are_already_being_removed(self):
        # The output is more than a pipe holds, so the adapter can't end before the signal.
        script = LITTER + "open(path).read(); print('x' * 1_000_000); open('ready', 'w')"
        adapter = self.start(python(script), stdin=subprocess.DEVNULL)
        self.wait_for_file("ready")
        self.wait_until(lambda: not glob.glob(f"{self.scratch}/*/pipe/input.d/0"))
        self.hammer(adapter, signal.SIGINT)

    def test_while_nobody_reads_the_notice_of_a_rerun(self):
        reader, writer = os.pipe()
        with open(reader, "rb"), open(writer, "wb", buffering=0) as errors:
            errors.write(bytes(fcntl.fcntl(errors, fcntl.F_GETPIPE_SZ)))
            adapter = self.start(shell("touch ready"), stdin=subprocess.DEVNULL, stderr=errors)
            self.wait_for_file("ready")
            time.sleep(0.3)
            self.hammer(adapter, signal.SIGINT)

    def test_while_nobody_reads_the_held_output(self):
        for number in STOP_SIGNALS:
            adapter = self.start(shell('cat "$1"; head -c 1000000 /dev/zero'), stdin=subprocess.DEVNULL)
            adapter.stdout.read(1)
            adapter.send_signal(number)
            self.assertEqual(adapter.wait(PATIENCE), -number)
            self.finish(adapter)

    def test_the_first_signal_is_the_one_that_ends_the_adapter(self):
        script = "trap 'touch stopping' TERM; touch ready; while :; do sleep 1 & wait; done"
        adapter = self.start(shell(script))
        self.wait_for_file("ready")
        adapter.send_signal(signal.SIGHUP)
        self.wait_for_file("stopping")
        for number in STOP_SIGNALS:
            adapter.send_signal(number)
        self.assertEqual(self.finish(adapter), (-signal.SIGHUP, b"", b""))

    def test_signals_that_were_ignored_at_the_start_stay_ignored(self):
        for ignored in [[signal.SIGHUP], [signal.SIGINT, signal.SIGQUIT], STOP_SIGNALS]:
            ignore = lambda: [signal.signal(number, signal.SIG_IGN) for number in ignored]
            adapter = self.start(shell('touch ready; cat "$1"'), preexec_fn=ignore)
            self.wait_for_file("ready")
            for number in ignored:
                adapter.send_signal(number)
            time.sleep(0.2)
            code, output, errors = self.finish(adapter, SMALL)
            self.assertEqual((code, output), (0, SMALL))
            # At a SIGQUIT that isn't caught, Stet's runtime lists what its tasks are waiting for.
            self.assertEqual(errors[:6], b"waits:" if signal.SIGQUIT in ignored else b"")
            (self.folder / "ready").unlink()


unittest.main()
