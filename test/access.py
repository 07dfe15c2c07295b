#!/usr/bin/env python3
"""However a command opens, reads and writes its input, it ends, and answers as it does for a file."""

import subprocess
import unittest

from harness import LARGE, SMALL, AdapterTest, python

PRELUDE = """
def take(size): sys.stdout.buffer.write(file.read(size))
def put(size): file.write(bytes(size)); file.flush()
"""

# The pauses let the adapter fill the pipe, and a million bytes are more than it holds.
READS = ["take(4)", "take(-1)", "time.sleep(0.3); take(4); time.sleep(1.5); take(-1)"]
WRITES = ["put(1)", "time.sleep(0.3); put(1)", "put(1_000_000)"]
UPDATES = [
    "take(4); time.sleep(0.3); put(1_000_000); take(-1)",
    "os.remove(path); time.sleep(0.3); put(1_000_000)",
    "os.fork() and os._exit(os.wait()[1]); time.sleep(0.3); put(1_000_000)",
]
USES = {"O_RDONLY": READS, "O_WRONLY": WRITES, "O_RDWR": READS + WRITES + UPDATES}


class Access(AdapterTest):
    def compare_with_a_file(self, mode, steps, data):
        folder = self.new_folder()
        opening = f"file = open(os.open(path, os.{mode}), 'r+b', buffering=0)\n"
        command = python(PRELUDE + opening + steps)
        adapter = self.start(["-q", *command], cwd=folder)
        result = self.finish(adapter, data)
        attempts = self.attempts(folder)

        (folder / "data").write_bytes(data)
        direct = [word.replace("{}", "data") for word in command]
        expected = subprocess.run(direct, cwd=folder, capture_output=True, check=True).stdout
        self.assertTrue(result == (0, expected, b""))
        is_streamed = mode == "O_RDONLY" and expected == data
        self.assertEqual(attempts, ["pipe"] if is_streamed else ["pipe", "file"])

    def test_each_use_of_each_mode(self):
        cases = [(mode, steps, data) for mode in USES for steps in USES[mode] for data in [b"", SMALL, LARGE]]
        self.check_in_parallel(self.compare_with_a_file, cases, at_once=8)


unittest.main()
