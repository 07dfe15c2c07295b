#!/usr/bin/env python3
"""Being watched never leaves a command's write short."""

import unittest

from harness import AdapterTest, python, shell

POINTS = b"10\n20\n30\n"

# Its child ends while the write is waiting for room.
WRITER = """
import os, subprocess, sys
data = open(sys.argv[1], "rb").read()
child = subprocess.Popen(["sleep", "0.3"])
os.write(1, data * 100000)
"""


class Writes(AdapterTest):
    def test_a_long_write_to_a_slow_reader(self):
        (self.folder / "w.py").write_text(WRITER)
        result = self.adapt(["-q", *shell('python3 w.py "$1" | (sleep 2; wc -c)')], POINTS)
        self.assertEqual(result, (0, b"900000\n", b""))

    def test_a_long_write_straight_to_standard_output(self):
        script = """
data = open(path, "rb").read() * 10_000_000
if not os.fork(): time.sleep(0.005); os._exit(0)
os.write(1, data)
"""
        code, output, errors = self.adapt(["-q", *python(script)], POINTS)
        self.assertEqual((code, len(output), output == POINTS * 10_000_000, errors), (0, 90_000_000, True, b""))

    def test_children_that_end_are_not_evidence(self):
        script = """
import subprocess
children = [subprocess.Popen(["sleep", "0.1"]) for _ in range(4)]
data = open(path).read()
time.sleep(0.5)
for child in children: child.wait()
print(data, end="")
"""
        self.assertEqual(self.adapt(["--max-copy", "0", *python(script)], POINTS), (0, POINTS, b""))


unittest.main()
