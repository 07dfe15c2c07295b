#!/usr/bin/env python3
"""One signal at each system call of the adapter's start. Some gaps are too short to hit by timing."""

import ctypes
import itertools
import os
import signal
import subprocess
import unittest

from harness import AdapterTest, restore_signals, shell

TRACE_ME, DETACH, RUN_TO_SYSTEM_CALL = 0, 17, 24
libc = ctypes.CDLL(None)


def ask_to_be_traced():
    restore_signals()
    assert libc.ptrace(TRACE_ME, 0, None, None) == 0


class SignalTiming(AdapterTest):
    def start_and_hold(self, arguments, calls):
        """Returns an adapter whose main thread is stopped after that many system calls."""
        adapter = self.start(arguments, stdin=subprocess.DEVNULL, preexec_fn=ask_to_be_traced)
        os.waitpid(adapter.pid, 0)
        for _ in range(2 * calls):  # It stops on the way into each call, and on the way out.
            self.assertEqual(libc.ptrace(RUN_TO_SYSTEM_CALL, adapter.pid, None, None), 0)
            os.waitpid(adapter.pid, 0)
        return adapter

    def interrupt_after_each_call(self, number):
        """Goes on until the adapter has begun its work, which it shows by making its folder."""
        for calls in itertools.count():
            adapter = self.start_and_hold(shell("sleep 300"), calls)
            has_begun = bool(os.listdir(self.scratch))
            adapter.send_signal(number)
            libc.ptrace(DETACH, adapter.pid, None, None)  # This fails if it has already died.
            self.assertEqual(self.finish(adapter), (-number, b"", b""), f"after {calls} calls")
            self.assertEqual((self.processes(), os.listdir(self.scratch)), ([], []))
            if has_begun:
                return

    def test_a_request_to_stop_is_never_lost(self):
        self.interrupt_after_each_call(signal.SIGTERM)

    def test_ctrl_c_is_never_lost(self):
        self.interrupt_after_each_call(signal.SIGINT)

    def test_a_signal_that_is_only_queued_is_never_lost(self):
        self.interrupt_after_each_call(signal.SIGUSR1)


unittest.main()
