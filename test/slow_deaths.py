#!/usr/bin/env python3
"""However long a stopped process takes to die, the adapter waits for it. It gives up only on one
that it may not kill."""

import contextlib
import itertools
import os
import signal
import socket
import threading
import time
import unittest

from harness import KILLED, SMALL, AdapterTest, refuse, shell

# The process that runs this can't finish dying while the test holds the brake.
VICTIM = "exec 7< brake; echo $$ > victim; touch ready; until [ -e braked ]; do sleep 0.01 7<&-; done"

# The rerun fails unless the victim has gone.
RERUN = '[ -f "$1" ] && { [ ! -e /proc/$(cat victim) ] && cat "$1"; exit; }\n'

DYING = 14  # Seconds. Stet's runtime gives up on a process within 10.

# Who the victim is, in a command that goes on to ACT.
OTHER = """sh -c '{}; exec sleep 300' > /dev/null 2>&1 & until [ -e braked ]; do sleep 0.01; done; ACT"""
LEFTOVERS = [OTHER.format(VICTIM), "setsid " + OTHER.format(VICTIM), OTHER.format(VICTIM + "; read x <&7")]
COMMANDS = [
    VICTIM + "; ACT",
    "trap '' TERM; " + VICTIM + "; ACT",
    *LEFTOVERS,
]


class SlowDeaths(AdapterTest):
    @contextlib.contextmanager
    def braked(self, folder, arguments):
        """Starts the adapter. Until the block ends, no process can close the named pipe `brake`, even
        after SIGKILL, since a splice from it to a full socket holds its lock. That stands in for
        freeing a huge file."""
        os.mkfifo(folder / "brake")
        (folder / "data").write_bytes(SMALL)
        full, reader = socket.socketpair()
        with open(folder / "brake", "r+b", buffering=0) as brake, open(folder / "data") as data, full, reader:
            brake.write(b"x")
            with contextlib.suppress(BlockingIOError):
                while True:
                    full.send(bytes(4096), socket.MSG_DONTWAIT)
            adapter = self.start(["-q", *arguments], cwd=folder, stdin=data)
            self.wait_until((folder / "ready").exists)
            holder = threading.Thread(target=os.splice, args=(brake.fileno(), full.fileno(), 1))
            holder.start()
            try:
                time.sleep(0.2)
                (folder / "braked").touch()
                yield adapter
            finally:
                reader.recv(1 << 24)
                holder.join()

    def test_a_rejected_attempt_that_takes_seconds_to_die_is_rerun(self):
        with self.braked(self.new_folder(), shell(f'{RERUN}{VICTIM}; : < "$1"; : < "$1"; exec sleep 300')) as adapter:
            time.sleep(4)
        self.assertEqual(self.finish(adapter), (0, SMALL, b""))

    def check_waiting(self, flags, script, is_interrupted, expected):
        folder = self.new_folder()
        with self.braked(folder, [*flags, *shell(script)]) as adapter:
            for _ in range(DYING):
                time.sleep(1)
                if is_interrupted:
                    adapter.terminate()
            has_waited = adapter.poll() is None
        self.assertEqual((has_waited, self.finish(adapter)), (True, expected))
        self.assertFalse(os.path.exists(f"/proc/{int((folder / 'victim').read_text())}"))

    def test_each_process_is_waited_for_whatever_stops_it(self):
        first, either = [[], ["--ignore-seeks"]], [[], ["--ignore-seeks"], ["--file"]]
        cases = [
            (flags, start + command.replace("ACT", act), is_interrupted, expected)
            for choices, start, commands, act, is_interrupted, expected in [
                (first, RERUN, COMMANDS, "echo Illegal seek >&2; exec sleep 300", False, (0, SMALL, b"")),
                (first, RERUN, LEFTOVERS, "exit", False, (0, SMALL, b"")),
                (either, "", LEFTOVERS, 'cat "$1"', False, (0, SMALL, KILLED)),
                (either, "", COMMANDS, "exec sleep 300", True, (-signal.SIGTERM, b"", b"")),
            ]
            for flags, command in itertools.product(choices, commands)
        ]
        self.check_in_parallel(self.check_waiting, cases, at_once=len(cases))

    def test_a_process_that_may_not_be_killed_rules_out_the_rerun(self):
        script = "(until [ -e done ]; do sleep 0.1; done) & echo Illegal seek >&2; wait"
        result = self.adapt(["--ignore-seeks", *shell(script)], SMALL, preexec_fn=lambda: refuse("kill"))
        (self.folder / "done").touch()
        self.wait_until(lambda: not self.processes())
        self.assertEqual((result[:2], self.attempts()), ((125, b""), ["pipe"]))


unittest.main()
