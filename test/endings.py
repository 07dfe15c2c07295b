#!/usr/bin/env python3
"""An interrupted adapter ends by the signal itself, however its threads are scheduled."""

import shutil
import signal
import subprocess
import unittest

from harness import AdapterTest, shell

# A thread that sends a signal is held up before it can take it, so another thread may take it
# first. That thread is held up for longer, at the first call that Stet's runtime makes to end.
TRACER = (
    "strace --daemonize --follow-forks --output=/dev/null"
    " --inject=kill,tkill,tgkill:delay_exit=20ms --inject=prlimit64:delay_enter=50ms"
).split()


def can_trace():
    return shutil.which("strace") and not subprocess.run([*TRACER, "true"], capture_output=True).stderr


@unittest.skipUnless(can_trace(), "this needs strace, and the right to use it")
class Endings(AdapterTest):
    def start_traced(self, script):
        (self.folder / "ready").unlink(missing_ok=True)
        return self.start(["--quiet", *shell(script)], launcher=TRACER, stdin=subprocess.DEVNULL)

    def expect_ending_by(self, number, adapter):
        adapter.send_signal(number)
        code = self.finish(adapter)[0]
        self.wait_until(lambda: not self.processes())  # The tracer ends just after the adapter.
        self.assertEqual(code, -number)

    def test_running_out_of_processor_time(self):
        adapter = self.start_traced("touch ready; sleep 300")
        self.wait_for_file("ready")
        self.expect_ending_by(signal.SIGXCPU, adapter)


unittest.main()
