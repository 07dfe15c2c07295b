#!/usr/bin/env python3
"""The command line, and how the command is started and how it ends."""

import itertools
import os
import unittest

from harness import LARGE, POINTS, SMALL, AdapterTest, shell


class Commands(AdapterTest):
    def test_the_command_gets_the_data(self):
        for data in [b"", SMALL, LARGE]:
            self.assertEqual(self.adapt(["cat", "{}"], data), (0, data, b""))

    def test_the_marker_can_be_changed_and_be_part_of_a_word(self):
        result = self.adapt(["--marker", "@", "--", "dd", "if=@", "status=none"], SMALL)
        self.assertEqual(result, (0, SMALL, b""))

    def test_the_name_has_the_suffix(self):
        result = self.adapt(["--suffix", ".tif", *shell('basename "$1"; cat "$1"')], SMALL)
        self.assertEqual(result, (0, b"input.tif\n" + SMALL, b""))

    def test_another_marker_leaves_braces_alone(self):
        script = 'echo "${1%%:*} ${1##*/} $2"; cat "${1#NETCDF:}"'
        result = self.adapt(["-m", "@", "-s", ".tif", "sh", "-c", script, "sh", "NETCDF:@", "{}"], POINTS)
        self.assertEqual(result, (0, b"NETCDF input.tif {}\n" + POINTS, b""))

    def test_the_name_works_from_another_folder(self):
        relative = {**os.environ, "TMPDIR": "scratch"}
        result = self.adapt(shell('cd /; cat "$1"'), SMALL, env=relative)
        self.assertEqual(result, (0, SMALL, b""))

    def test_a_file_can_be_asked_for(self):
        for flag, data in itertools.product(["-f", "--file"], [b"", SMALL, LARGE]):
            result = self.adapt([flag, "-s", ".xyz", *shell('cat "$1"; basename "$1"; exit 3')], data)
            self.assertEqual((result, self.attempts()), ((3, data + b"input.xyz\n", b""), ["file"]))

    def test_a_file_that_was_asked_for_waits_for_all_input_and_removes_nothing(self):
        adapter = self.start(["-f", "-c", "out", "-c", "new/out", *shell('cat out "$1"')])
        adapter.stdin.write(LARGE)
        (self.folder / "out").write_bytes(b"mine")
        self.assertFalse((self.folder / "attempts").exists())
        self.assertEqual(self.finish(adapter, b"end"), (0, b"mine" + LARGE + b"end", b""))

    def test_arguments_are_passed_unchanged(self):
        words = [b"", b"--help", b"a b", b"\xff$HOME"]
        result = self.adapt(shell('cat "$1"; shift; printf "%s|" "$@"') + words, b"")
        self.assertEqual(result, (0, b"|--help|a b|\xff$HOME|", b""))

    def test_the_command_cannot_take_bytes_from_standard_input(self):
        self.assertEqual(self.adapt(shell('wc -c; cat "$1"'), LARGE), (0, b"0\n" + LARGE, b""))

    def test_the_exit_code_and_errors_are_passed_on(self):
        result = self.adapt(shell('cat "$1"; echo oops >&2; exit 7'), SMALL)
        self.assertEqual(result, (7, SMALL, b"oops\n"))
        self.assertEqual(self.adapt(shell('cat "$1"; kill -9 $$'), SMALL), (137, SMALL, b""))

    def test_a_command_that_cannot_start(self):
        message = b"pipe-it-anyway: no-such-tool: command not found\n"
        self.assertEqual(self.adapt(["no-such-tool", "{}"], SMALL), (127, b"", message))
        self.assertEqual(self.adapt(["/dev/null", "{}"], SMALL)[:2], (126, b""))

    def test_a_wrong_command_line(self):
        for arguments in [[], ["cat"], ["-m", "", "cat", "{}"], ["-s", "/x", "cat", "{}"]]:
            self.assertEqual(self.adapt(arguments, b"")[:2], (2, b""))

    def test_a_command_that_waits_for_the_terminal_does_not_hang(self):
        code, output, errors = self.adapt(shell("kill -TTIN $$"), SMALL)
        self.assertEqual((code, output), (125, b""))
        self.assertIn(b"terminal", errors)


unittest.main()
