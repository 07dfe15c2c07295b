#!/usr/bin/env python3
"""Ctrl-C ends a whole pipeline, so the signal arrives just as the input ends, and the input is only
a part. These tests trace the adapter, to signal it at that very moment and pause it as a busy
machine may."""

import ctypes
import itertools
import os
import struct
import time
import unittest

from harness import SMALL, STOP_SIGNALS, AdapterTest, shell

SEIZE, INTERRUPT, NEXT_CALL, CALL_INFO, DETACH = 0x4206, 0x4207, 24, 0x420E, 17
MARK_CALLS, ENTERING, LEAVING = 1, 1, 2

# Each stage in which the adapter reads its input. A command that streams has a second to see the
# end, since it ignores being told to stop.
STAGES = {
    "streaming": "trap '' TERM; touch ready; cat $1 > /dev/null && touch saw_end",
    "before a verdict": f"head -c {len(SMALL)} $1; touch ready",
    "before a rerun": "touch ready; echo Illegal seek >&2",
}


def ptrace(request, pid, address=0, data=0):
    return ctypes.CDLL(None).ptrace(request, pid, ctypes.c_void_p(address), ctypes.c_void_p(data))


def run_to_end_of_input(pid):
    """Lets a traced process go on until a read of 64 KiB from descriptor 0 returns nothing."""
    info, is_reading = ctypes.create_string_buffer(88), False
    while True:
        ptrace(NEXT_CALL, pid)
        assert os.WIFSTOPPED(os.waitpid(pid, 0)[1])
        ptrace(CALL_INFO, pid, len(info), ctypes.addressof(info))
        step, result, descriptor, size = struct.unpack_from("B23xqq8xq", info)
        if step == ENTERING:
            is_reading = (descriptor, size) == (0, 1 << 16)
        elif step == LEAVING and is_reading and result == 0:
            return


class CutOff(AdapterTest):
    def cut_off(self, script, number, pause):
        for name in ["ready", "saw_end", "attempts"]:
            (self.folder / name).unlink(missing_ok=True)
        adapter = self.start(["-q", *shell(script)])
        adapter.stdin.write(SMALL)
        self.wait_for_file("ready")
        time.sleep(0.1)
        if ptrace(SEIZE, adapter.pid, 0, MARK_CALLS) < 0:
            self.finish(adapter)
            self.skipTest("processes can't be traced here")

        ptrace(INTERRUPT, adapter.pid)
        os.waitpid(adapter.pid, 0)
        adapter.stdin.close()
        adapter.stdin = None
        run_to_end_of_input(adapter.pid)
        os.kill(adapter.pid, number)
        time.sleep(pause)
        ptrace(DETACH, adapter.pid)
        self.assertEqual(self.finish(adapter), (-number, b"", b""))
        self.assertFalse((self.folder / "saw_end").exists())
        self.assertEqual(self.attempts(), ["pipe"])

    def test_an_end_that_comes_with_a_signal_is_never_acted_on(self):
        for stage, number, pause in itertools.product(STAGES, STOP_SIGNALS, [0, 0.03]):
            with self.subTest(stage=stage, signal=number.name, pause=pause):
                self.cut_off(STAGES[stage], number, pause)


unittest.main()
