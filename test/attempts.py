#!/usr/bin/env python3
"""Which commands are served by the pipe, which are rerun, and what comes out."""

import itertools
import select
import subprocess
import time
import unittest

from harness import (
    COMPLAINED, EARLY, LARGE, MOVED, POINTS, REOPENED, SMALL, WANTS_TO_WRITE, AdapterTest,
    has_fanotify, python, shell,
)


class Attempts(AdapterTest):
    def test_a_command_that_streams_is_run_once(self):
        scripts = ['cat "$1"', 'cat < "$1"', 'exec 3< "$1"; cat <&3', 'ls "${1%/*}" >&- 2>&-; cat "$1"']
        for script, data in itertools.product(scripts, [b"", SMALL, LARGE]):
            self.expect(shell(script), data, data)

    def test_a_command_that_opens_without_blocking_sees_no_false_end(self):
        packed = subprocess.run(["gzip"], input=LARGE, capture_output=True, check=True).stdout
        self.expect(shell('gzip -dc "$1"'), packed, LARGE)

    def test_a_slow_command_is_left_alone(self):
        script = 'sleep 2; { head -c 5; sleep 2; cat; } < "$1"; sleep 2'
        self.expect(shell(script), LARGE, LARGE)

    def test_a_failure_after_reading_everything_is_passed_on(self):
        self.expect(shell('cat "$1"; exit 3'), LARGE, LARGE, code=3)

    def test_data_flows_before_the_input_ends_and_output_is_held(self):
        adapter = self.start(shell('{ head -c 3; touch ready; cat; } < "$1"'))
        adapter.stdin.write(b"abc")
        self.wait_for_file("ready")
        time.sleep(0.2)
        self.assertEqual(select.select([adapter.stdout], [], [], 0)[0], [])
        self.assertEqual(self.finish(adapter, b"def"), (0, b"abcdef", b""))

    def test_success_after_a_part_is_not_trusted(self):
        for data in [SMALL, LARGE]:
            for size in [0, 1, len(data) - 1]:
                script = f"os.dup2(os.open(path, os.O_RDONLY), 0)\nos.system('head -c {size}')"
                self.expect(python(script), data, data[:size], EARLY)

    def test_all_that_has_arrived_is_not_all_of_the_input(self):
        for rest, attempts in [(b"", ["pipe"]), (b"d", ["pipe", "file"])]:
            adapter = self.start(["-q", *shell('head -c 3 "$1"; touch ready')])
            adapter.stdin.write(b"abc")
            self.wait_for_file("ready")
            time.sleep(0.2)
            self.assertEqual(self.finish(adapter, rest), (0, b"abc", b""))
            self.assertEqual(self.attempts(), attempts)
            (self.folder / "ready").unlink()
            (self.folder / "attempts").unlink()

    def test_only_the_rerun_is_heard(self):
        script = '[ -f "$1" ] && exec cat "$1"; echo wrong; echo wrong >&2; exit 1'
        for data in [b"", SMALL, LARGE]:
            self.expect(shell(script), data, data, EARLY)

    def test_a_rerun_that_fails_is_final(self):
        self.expect(shell("echo usage; exit 64"), SMALL, b"usage\n", EARLY, code=64)

    def test_a_rerun_that_fails_outweighs_a_first_attempt_that_succeeded(self):
        script = 'head -c 3 "$1"; test -p "$1" || exit 5'
        self.expect(shell(script), POINTS, b"10\n", EARLY, code=5)

    def test_a_command_that_never_opens_an_empty_input(self):
        self.expect(shell('if test -f "$1"; then echo file; fi'), b"", b"file\n", EARLY)

    def test_a_complaint_stops_a_command_that_would_go_on(self):
        script = """
            [ -f "$1" ] && exec cat "$1"
            printf 'Illegal ' >&2; sleep 0.1; printf seek >&2; sleep 300
        """
        self.expect(shell(script), LARGE, LARGE, COMPLAINED)

    def test_a_complaint_outweighs_a_whole_read_and_success(self):
        script = 'cat "$1"; [ -f "$1" ] || echo "warning: cannot seek" >&2'
        self.expect(shell(script), SMALL, SMALL, COMPLAINED)

    def test_a_real_seek(self):
        script = "f = open(path, 'rb')\nf.seek(-9, 2)\nsys.stdout.buffer.write(f.read())"
        self.expect(python(script), LARGE, LARGE[-9:], COMPLAINED)

    def test_data_that_looks_like_a_complaint(self):
        self.expect(shell('cat "$1"'), b"Illegal seek\n", b"Illegal seek\n")

    def test_a_second_open_after_the_end(self):
        for data in [b"", SMALL, LARGE]:
            self.expect(shell('cat "$1"; cat "$1"'), data, data + data, REOPENED)

    def test_a_second_open_that_would_get_the_middle(self):
        self.expect(shell('head -c 4 "$1"; cat "$1"'), LARGE, LARGE[:4] + LARGE, REOPENED)

    def test_a_second_open_that_does_not_block(self):
        script = 'cat "$1"; dd if="$1" iflag=nonblock status=none'
        self.expect(shell(script), SMALL, SMALL + SMALL, REOPENED)

    def test_two_readers_at_once(self):
        script = 'cat "$1" > a & cat "$1" > b; wait; cat a b'
        for _ in range(20):
            self.expect(shell(script), SMALL, SMALL + SMALL, REOPENED)

    @unittest.skipUnless(has_fanotify(), "inotify alone can miss this, as README.md says")
    def test_two_readers_in_the_same_instant(self):
        self.compile("lockstep.c", "lockstep")
        for _ in range(50):
            self.expect(shell('./lockstep "$1"'), SMALL, b"%d\n" % (2 * len(SMALL)), REOPENED)

    def test_a_command_that_opens_to_read_and_write(self):
        for data in [b"", SMALL, LARGE]:
            self.expect(shell('cat <> "$1"'), data, data, WANTS_TO_WRITE)

    def test_a_command_that_opens_only_to_write(self):
        script = 'head -c 1000000 /dev/zero >> "$1" && wc -c < "$1"'
        self.expect(shell(script), LARGE, b"%d\n" % (len(LARGE) + 1000000), WANTS_TO_WRITE)

    def test_a_command_that_fails_to_write_and_then_opens_again(self):
        # Both are evidence, and which one the notice would name depends on when the adapter looks.
        command = ["--quiet", *shell('head -c 1000000 /dev/zero >> "$1"; wc -c < "$1"')]
        self.assertEqual(self.adapt(command, LARGE), (0, b"%d\n" % (len(LARGE) + 1000000), b""))
        self.assertEqual(self.attempts(), ["pipe", "file"])

    def test_a_command_that_updates_its_input_while_the_pipe_is_full(self):
        script = 'exec 3<> "$1"; sleep 0.3; printf x >&3; cat <&3'
        self.expect(shell(script), LARGE, LARGE[1:], WANTS_TO_WRITE)

    def test_a_command_that_renames_its_input(self):
        self.expect(shell('mv "$1" map; cat map; rm map'), LARGE, LARGE, MOVED)
        self.expect(shell('ln -f "$1" map; cat map map'), SMALL, SMALL + SMALL, REOPENED)

        # Both are evidence, and which one the notice would name depends on when the adapter looks.
        self.assertEqual(self.adapt(["-q", *shell('mv "$1" map; cat map map')], SMALL), (0, SMALL + SMALL, b""))
        self.assertEqual(self.attempts(), ["pipe", "file"])

    def test_a_command_that_keeps_its_input(self):
        script = 'wc -l < "$1"; mv "$1" kept; if test -f kept; then cat kept; fi'
        self.expect(shell(script), SMALL, b"2\n" + SMALL, MOVED)

    def test_a_command_that_links_its_input(self):
        script = 'wc -l < "$1"; ln "$1" "$1.old"; if test -f "$1.old"; then cat "$1.old"; fi'
        self.expect(shell(script), SMALL, b"2\n" + SMALL, MOVED)

    def test_the_first_attempt_is_over_before_the_rerun(self):
        script = """
            [ -f "$1" ] && exec flock --nonblock lock cat "$1"
            trap '' TERM
            exec 4> lock; flock 4; setsid sleep 300 &
            cat "$1" "$1"
        """
        self.expect(shell(script), LARGE, LARGE, REOPENED)


unittest.main()
