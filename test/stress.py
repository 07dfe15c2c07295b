#!/usr/bin/env python3
"""Large, uneven and failing inputs, and several adapters at once."""

import os
import random
import subprocess
import time
import unittest
import zipfile

from harness import LARGE, PATIENCE, SMALL, AdapterTest, limit_files, peak_memory_kb, python, shell

# Reads `limit` bytes or to the end, at an uneven pace, and prints them.
UNEVEN_READER = """
import random
rng, left, descriptor = random.Random({seed}), {limit}, os.open(path, os.O_RDONLY)
if os.path.isfile(path): left = 1 << 62
while chunk := os.read(descriptor, min(left, rng.randint(1, 150_000))):
    left -= sys.stdout.buffer.write(chunk)
    time.sleep(rng.choice([0, 0, 0.001, 0.025]))
"""


class Stress(AdapterTest):
    def run_unevenly(self, seed):
        rng = random.Random(seed)
        data = rng.randbytes(rng.choice([1, 4096, 65536, 65537, 900_000]))
        limit = rng.choice([len(data) + 1, len(data), len(data) - 1, rng.randrange(len(data))])
        adapter = self.start(python(UNEVEN_READER.format(seed=seed, limit=limit)))
        sent = 0
        while sent < len(data):
            sent += adapter.stdin.write(data[sent : sent + rng.randint(1, 150_000)])
            time.sleep(rng.choice([0, 0, 0.001, 0.025]))
        code, output, errors = self.finish(adapter)
        self.assertTrue((code, output) == (0, data))
        self.assertEqual(b"rerunning" in errors, limit < len(data))

    def test_every_byte_arrives_wherever_the_first_attempt_stops(self):
        self.check_in_parallel(self.run_unevenly, [(seed,) for seed in range(60)], at_once=6)

    def test_memory_does_not_grow_with_the_data(self):
        size = 500_000_000
        for script in ['cat "$1"', '[ -f "$1" ] && exec cat "$1"; head -c 200000000 "$1"']:
            source = subprocess.Popen(["head", "-c", str(size), "/dev/zero"], stdout=subprocess.PIPE)
            adapter = self.start(["-q", *shell(script)], stdin=source.stdout)
            source.stdout.close()
            received = len(adapter.stdout.read(1))
            peak_kb = peak_memory_kb(adapter)
            while chunk := adapter.stdout.read(1 << 20):
                received += len(chunk)
            self.assertEqual((self.finish(adapter), received), ((0, b"", b""), size))
            self.assertLess(peak_kb, 64_000)
            source.wait(PATIENCE)

    def test_a_copy_that_cannot_be_saved_stops_everything(self):
        for script in ["trap '' TERM; wc -c $1 && touch saw_end", '[ -f "$1" ] && touch saw_end']:
            code, output, errors = self.adapt(shell(script), LARGE, preexec_fn=limit_files(100_000))
            self.assertEqual((code, output, self.attempts()), (125, b"", ["pipe"]))
            self.assertIn(b"too large", errors)
            self.assertFalse((self.folder / "saw_end").exists())

    def test_input_that_cannot_be_read_is_not_taken_as_empty(self):
        folder = os.open(self.folder, os.O_RDONLY)
        code, output, errors = self.adapt(["wc", "{}"], None, stdin=folder)
        os.close(folder)
        self.assertEqual((code, output), (125, b""))
        self.assertIn(b"standard input", errors)

    def test_a_tool_that_really_jumps_around(self):
        with zipfile.ZipFile(self.folder / "map.zip", "w") as archive:
            archive.writestr("small", SMALL)
            archive.writestr("large", LARGE)
        script = "import zipfile\nsys.stdout.buffer.write(zipfile.ZipFile(path).read('large'))"
        result = self.adapt(["-q", *python(script)], (self.folder / "map.zip").read_bytes())
        self.assertEqual((result, self.attempts()), ((0, LARGE, b""), ["pipe", "file"]))


unittest.main()
