#!/usr/bin/env python3
"""Once the input is gone from its name, the command is stopped and rerun, even if it would hang."""

import itertools
import os
import select
import shutil
import tempfile
import unittest
from pathlib import Path

from harness import LARGE, MOVED, PATIENCE, POINTS, AdapterTest, shell

# mv does the same across file systems.
COPY_AND_REMOVE = 'cp -r "$1" m.xyz && rm "$1" && wc -l m.xyz'

REMOVALS = [
    "rm $1",
    "mv $1 moved",
    "mv $1 $1.old",
    "ln $1 linked; rm $1",
    "mkfifo new; mv new $1",
    "touch new; mv new $1",
    "mv $1 moved; ln -s $PWD/moved $1",
    "rm -r ${1%/*}",
    "mv ${1%/*} moved",
    "mv ${1%/*} moved; touch ${1%/*}",
]

# How far the command has got, what it has been sent, and whether that's all of the input.
STAGES = [
    (":", POINTS, False),
    ("exec 3< $1; head -c 9 <&3", POINTS, False),
    ("exec 3< $1; sleep 0.1", LARGE, True),
    ("cat $1", POINTS, True),
]


class Vanishing(AdapterTest):
    def check_removal(self, removal, stage, flags):
        folder = self.new_folder()
        start, data, is_all = stage
        (folder / "data").write_bytes(data)
        command = [*flags, *shell(f"IFS=; [ -f $1 ] && exec cat $1; {start}; {removal}; sleep 300")]
        with open(folder / "data") as whole:
            adapter = self.start(command, cwd=folder, **({"stdin": whole} if is_all else {}))
        if not is_all:
            adapter.stdin.write(data)
        if not select.select([adapter.stderr], [], [], PATIENCE)[0]:
            adapter.terminate()
        self.assertTrue(self.finish(adapter) == (0, data, MOVED))

    def test_any_way_of_going_at_any_stage(self):
        cases = itertools.product(REMOVALS, STAGES, [[], ["--ignore-seeks"]])
        self.check_in_parallel(self.check_removal, cases, at_once=8)

    def test_a_move_to_another_file_system(self):
        if not os.access("/dev/shm", os.W_OK) or os.stat("/dev/shm").st_dev == self.folder.stat().st_dev:
            self.skipTest("there's no second file system")
        self.scratch = Path(tempfile.mkdtemp(dir="/dev/shm"))
        self.addCleanup(shutil.rmtree, self.scratch)
        result = self.adapt(["-c", "m.xyz", *shell('mv "$1" m.xyz && wc -l m.xyz')], POINTS)
        self.assertEqual(result, (0, b"3 m.xyz\n", MOVED))

    def test_a_copy_whose_original_is_removed(self):
        self.assertEqual(self.adapt(["-c", "m.xyz", *shell(COPY_AND_REMOVE)], POINTS), (0, b"3 m.xyz\n", MOVED))

    def test_the_same_with_an_input_over_the_cap(self):
        command = shell('cat "$1"; ' + COPY_AND_REMOVE)
        code, output, errors = self.adapt(["--max-copy", "8", "-c", "m.xyz", *command], POINTS)
        self.assertEqual((code, output, (self.folder / "m.xyz").exists()), (125, b"", False))
        self.assertIn(b"max-copy", errors)


unittest.main()
