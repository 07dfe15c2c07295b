#!/usr/bin/env python3
"""However long a stopped process takes to die, the adapter waits for it."""

import contextlib
import os
import socket
import threading
import time
import unittest

from harness import SMALL, AdapterTest, shell

# The process that runs this can't finish dying while the test holds the brake.
VICTIM = "exec 7< brake; echo $$ > victim; touch ready; until [ -e braked ]; do sleep 0.01 7<&-; done"

# The rerun fails unless the victim has gone.
RERUN = '[ -f "$1" ] && { [ ! -e /proc/$(cat victim) ] && cat "$1"; exit; }\n'


class SlowDeaths(AdapterTest):
    @contextlib.contextmanager
    def braked(self, folder, arguments):
        """Starts the adapter. Until the block ends, no process can close the named pipe `brake`, even
        after SIGKILL, since a splice from it to a full socket holds its lock. That stands in for
        freeing a huge file."""
        folder.mkdir()
        os.mkfifo(folder / "brake")
        (folder / "data").write_bytes(SMALL)
        full, reader = socket.socketpair()
        with open(folder / "brake", "r+b", buffering=0) as brake, open(folder / "data") as data, full, reader:
            brake.write(b"x")
            with contextlib.suppress(BlockingIOError):
                while True:
                    full.send(bytes(4096), socket.MSG_DONTWAIT)
            adapter = self.start(["-q", *arguments], cwd=folder, stdin=data)
            self.wait_until((folder / "ready").exists)
            holder = threading.Thread(target=os.splice, args=(brake.fileno(), full.fileno(), 1))
            holder.start()
            try:
                time.sleep(0.2)
                (folder / "braked").touch()
                yield adapter
            finally:
                reader.recv(1 << 24)
                holder.join()

    def test_a_rejected_attempt_that_takes_seconds_to_die_is_rerun(self):
        with self.braked(self.folder / "run", shell(f'{RERUN}{VICTIM}; : < "$1"; : < "$1"; exec sleep 300')) as adapter:
            time.sleep(4)
        self.assertEqual(self.finish(adapter), (0, SMALL, b""))


unittest.main()
