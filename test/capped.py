#!/usr/bin/env python3
"""--max-copy: how large the copy gets, what still streams, and what can no longer have a file."""

import itertools
import signal
import subprocess
import unittest

from harness import COMPLAINED, LARGE, PATIENCE, SMALL, AdapterTest, limit_files, peak_memory_kb, shell

HEIGHTS = b"120\n340\n215\n"
OVER_CAP = (
    b"pipe-it-anyway: can't run the command with a file, since the input is larger than --max-copy\n"
)


def capped(size, *arguments):
    return ["--max-copy", str(size), *arguments]


def lines(numbers):
    return b"".join(b"%d\n" % number for number in numbers)


class Capped(AdapterTest):
    def copy_size(self):
        [copy] = self.scratch.glob("*/file/input")
        return copy.stat().st_size

    def test_real_tools_stream_a_larger_input(self):
        self.assertEqual(self.adapt(capped(4, "sort", "-r", "{}"), HEIGHTS), (0, b"340\n215\n120\n", b""))
        self.assertEqual(self.adapt(capped(0, "grep", "-c", "999", "{}"), HEIGHTS), (1, b"0\n", b""))
        command = capped("1K", "awk", "{ sum += $1 } END { print NR, sum }", "{}")
        self.assertEqual(self.adapt(command, lines(range(1, 1001))), (0, b"1000 500500\n", b""))

    def test_streaming_gives_the_same_result_whatever_the_cap(self):
        command = shell('cat "$1"; echo oops >&2; exit 7')
        for data, flags in itertools.product([b"", SMALL, LARGE], [[], ["--ignore-seeks"]]):
            for cap in [0, 1, 65535, "64K", 65537, len(data), len(LARGE) - 1, 2**63 - 1]:
                result = self.adapt(capped(cap, *flags, *command), data)
                self.assertTrue((result, self.attempts()) == ((7, data, b"oops\n"), ["pipe"]), cap)

    def test_an_input_of_just_that_size_is_rerun(self):
        code, output, errors = self.adapt(capped(12, "paste", "{}", "{}"), HEIGHTS)
        self.assertEqual((code, output), (0, b"120\t120\n340\t340\n215\t215\n"))
        self.assertIn(b"rerunning", errors)
        code, output, errors = self.adapt(capped("1k", "tac", "{}"), lines(range(500, 756)))
        self.assertEqual((code, output), (0, lines(range(755, 499, -1))))
        self.assertIn(b"rerunning", errors)

    def test_a_file_that_was_asked_for_has_the_cap_too(self):
        command = ["stat", "-c", "%s", "{}"]
        self.assertEqual(self.adapt(["--file", *capped("2G", *command)], HEIGHTS), (0, b"12\n", b""))
        self.assertEqual(self.adapt(["--file", *capped(0, *command)], b""), (0, b"0\n", b""))
        self.assertEqual(self.adapt(["--file", *capped(11, *command)], HEIGHTS), (125, b"", OVER_CAP))

    def test_one_byte_decides_whether_a_rejected_command_is_rerun(self):
        misuses = ["", 'head -c 1 "$1"', 'cat "$1" "$1"', 'tac "$1"', 'cat "$1"; rm "$1"', 'cat <> "$1"']
        for misuse, data in itertools.product(misuses + ["echo Illegal seek >&2"], [SMALL, LARGE]):
            command = ["-q", *shell('[ -f "$1" ] && exec cat "$1"; echo wrong >&2\n' + misuse)]
            result = self.adapt(capped(len(data), *command), data)
            self.assertTrue((result, self.attempts()) == ((0, data, b""), ["pipe", "file"]), misuse)
            result = self.adapt(capped(len(data) - 1, *command), data)
            self.assertTrue((result, self.attempts()) == ((125, b"", OVER_CAP), ["pipe"]), misuse)

    def test_no_file_ever_grows_beyond_the_cap(self):
        for cap in [10, 65535, 65536, 65537, len(LARGE) - 1]:
            for flags, command, expected in [
                ([], ["wc", "-c"], (0, b"%d " % len(LARGE), b"")),
                (["-q"], ["true"], (125, b"", OVER_CAP)),
                (["--file"], ["wc", "-c"], (125, b"", OVER_CAP)),
            ]:
                script = ["sh", "-c", 'n=$("$@" < "$0"); printf "%s " $n', "{}", *command]
                result = self.adapt(capped(cap, *flags, *script), LARGE, preexec_fn=limit_files(cap))
                self.assertEqual(result, expected, cap)

    def test_the_copy_is_emptied_and_stays_empty(self):
        script = '{ head -c 4; touch 4; head -c 2; touch 6; head -c 1; touch 7; cat; } < "$1"'
        adapter = self.start(capped(5, *shell(script)))
        for piece, mark, size in [(b"abcd", "4", 4), (b"ef", "6", 0), (b"g", "7", 0)]:
            adapter.stdin.write(piece)
            self.wait_for_file(mark)
            self.assertEqual(self.copy_size(), size)
        self.assertEqual(self.finish(adapter), (0, b"abcdefg", b""))

    def test_all_that_has_arrived_is_not_all_of_a_larger_input(self):
        notice = b"pipe-it-anyway: the command quit without reading all of the input\n"
        for rest, expected in [(b"", (0, b"abc", b"")), (b"d", (125, b"", notice + OVER_CAP))]:
            adapter = self.start(capped(2, *shell('head -c 3 "$1"; touch ready')))
            adapter.stdin.write(b"abc")
            self.wait_for_file("ready")
            self.wait_until(lambda: self.processes() == [adapter.pid])
            self.assertEqual(self.finish(adapter, rest), expected)
            (self.folder / "ready").unlink()

    def test_the_notice_does_not_wait_to_see_whether_the_input_fits(self):
        for rest, expected in [(b"c", (0, b"abc", b"")), (b"cd", (125, b"", OVER_CAP))]:
            adapter = self.start(capped(3, *shell('[ -f "$1" ] && exec cat "$1"; echo Illegal seek >&2')))
            adapter.stdin.write(b"ab")
            self.assertEqual(adapter.stderr.readline(), COMPLAINED)
            self.assertEqual(self.finish(adapter, rest), expected)

    def test_an_endless_input_is_given_up_once_it_needs_a_file(self):
        for arguments in [["head", "-n1", "{}"], ["paste", "{}", "{}"], ["--file", "cat", "{}"]]:
            source = subprocess.Popen(["yes"], stdout=subprocess.PIPE)
            adapter = self.start(capped("1M", "-q", *arguments), stdin=source.stdout)
            source.stdout.close()
            self.assertEqual(self.finish(adapter), (125, b"", OVER_CAP))
            source.wait(PATIENCE)

    def test_a_rejected_output_is_cleared_even_without_a_rerun(self):
        (self.folder / "old").write_bytes(b"mine")
        for cap in [0, len(LARGE) - 1]:
            command = capped(cap, "-q", "-c", "new", "-c", "old", *shell('head -c 9 "$1" > new; cat "$1"'))
            self.assertEqual(self.adapt(command, LARGE), (125, b"", OVER_CAP))
            self.assertFalse((self.folder / "new").exists())
            self.assertEqual((self.folder / "old").read_bytes(), b"mine")

    def test_an_interruption_beyond_the_cap_is_not_an_end(self):
        adapter = self.start(capped("1K", *shell("trap '' TERM; wc -c \"$1\" && touch saw_end")))
        adapter.stdin.write(LARGE)
        adapter.send_signal(signal.SIGINT)
        self.assertEqual(self.finish(adapter), (-signal.SIGINT, b"", b""))
        self.assertFalse((self.folder / "saw_end").exists())

    def test_a_slow_command_does_not_make_the_rest_pile_up(self):
        size = 5_000_000_000
        source = subprocess.Popen(["head", "-c", str(size), "/dev/zero"], stdout=subprocess.PIPE)
        script = '{ sleep 1; wc -c; } < "$1"; head -c 200000 /dev/zero'
        adapter = self.start(capped("1M", *shell(script)), stdin=source.stdout, preexec_fn=limit_files(1 << 20))
        source.stdout.close()
        self.assertEqual(adapter.stdout.readline(), b"%d\n" % size)
        peak_kb = peak_memory_kb(adapter)
        self.assertEqual(self.finish(adapter), (0, bytes(200_000), b""))
        self.assertLess(peak_kb, 64_000)
        source.wait(PATIENCE)

    def test_a_wrong_size(self):
        for size in ["1.5G", "2GB", "-1", "-K", "", "8388608T", 2**63]:
            code, output, errors = self.adapt(capped(size, *shell('cat "$1"')), HEIGHTS)
            self.assertEqual((code, output), (2, b""), size)
            self.assertIn(b"max-copy", errors)
            self.assertFalse((self.folder / "attempts").exists())

    def test_the_help_has_the_option(self):
        self.assertIn(b"--max-copy SIZE", self.adapt(["--help"], b"")[1])


unittest.main()
