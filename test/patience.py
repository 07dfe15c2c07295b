#!/usr/bin/env python3
"""Being slow isn't evidence. Each run here has one long pause, and they all run at once."""

import os
import time
import unittest

from harness import LARGE, PATIENCE, AdapterTest, shell

PAUSE = int(os.environ.get("PAUSE", 22))  # Seconds. That no timeout causes a rerun is proved.

STREAMS = """
    at before_opening
    { at before_reading; head -c 5; at midway; cat; at before_closing; } < "$1"
    at after_closing
    exec >&- 2>&-
    at after_its_output
"""
STAGES = [
    "before_opening",
    "before_reading",
    "midway",
    "before_closing",
    "after_closing",
    "after_its_output",
]


class Patience(AdapterTest):
    def run_slowly(self, name, script, pieces, attempts):
        """`script` pauses where it says `at NAME`, and the input pauses between its pieces."""
        folder = self.new_folder()
        at = f'at() {{ [ "$1" != {name} ] || sleep {PAUSE}; }}\n'
        began = time.monotonic()
        adapter = self.start(["-q", *shell(at + script)], cwd=folder)
        for piece in pieces[:-1]:
            adapter.stdin.write(piece)
            time.sleep(PAUSE)
        result = adapter.communicate(pieces[-1], timeout=PAUSE + PATIENCE)
        self.assertTrue((adapter.returncode, *result) == (0, b"".join(pieces), b""))
        self.assertEqual(self.attempts(folder), attempts)
        self.assertGreaterEqual(time.monotonic() - began, PAUSE)

    def test_a_pause_in_any_stage_changes_nothing(self):
        needs_a_file = '[ -f "$1" ] || exit; at in_the_rerun; cat "$1"'
        complains = '[ -f "$1" ] && exec cat "$1"; echo Illegal seek >&2'
        runs = [(stage, STREAMS, [LARGE], ["pipe"]) for stage in STAGES] + [
            ("in_the_rerun", needs_a_file, [LARGE], ["pipe", "file"]),
            ("input_starts_late", STREAMS, [b"", b"ab"], ["pipe"]),
            ("input_pauses", STREAMS, [b"a", b"b"], ["pipe"]),
            ("input_outlasts_the_command", 'head -c 2 "$1"', [b"ab", b""], ["pipe"]),
            ("input_holds_up_the_rerun", complains, [b"a", b"b"], ["pipe", "file"]),
        ]
        self.check_in_parallel(self.run_slowly, runs, at_once=len(runs))


unittest.main()
