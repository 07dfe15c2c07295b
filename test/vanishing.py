#!/usr/bin/env python3
"""Once the input is gone from its name, the command is stopped and rerun, even if it would hang."""

import os
import shutil
import tempfile
import unittest
from pathlib import Path

from harness import AdapterTest, shell

POINTS = b"10\n20\n30\n"
MOVED = b"pipe-it-anyway: the command moved or linked its input; rerunning with a file\n"

# mv does the same across file systems.
COPY_AND_REMOVE = 'cp -r "$1" m.xyz && rm "$1" && wc -l m.xyz'


class Vanishing(AdapterTest):
    def test_a_move_to_another_file_system(self):
        if not os.access("/dev/shm", os.W_OK) or os.stat("/dev/shm").st_dev == self.folder.stat().st_dev:
            self.skipTest("there's no second file system")
        self.scratch = Path(tempfile.mkdtemp(dir="/dev/shm"))
        self.addCleanup(shutil.rmtree, self.scratch)
        result = self.adapt(["-c", "m.xyz", *shell('mv "$1" m.xyz && wc -l m.xyz')], POINTS)
        self.assertEqual(result, (0, b"3 m.xyz\n", MOVED))

    def test_a_copy_whose_original_is_removed(self):
        self.assertEqual(self.adapt(["-c", "m.xyz", *shell(COPY_AND_REMOVE)], POINTS), (0, b"3 m.xyz\n", MOVED))

    def test_the_same_with_an_input_over_the_cap(self):
        command = shell('cat "$1"; ' + COPY_AND_REMOVE)
        code, output, errors = self.adapt(["--max-copy", "8", "-c", "m.xyz", *command], POINTS)
        self.assertEqual((code, output, (self.folder / "m.xyz").exists()), (125, b"", False))
        self.assertIn(b"max-copy", errors)


unittest.main()
