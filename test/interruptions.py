#!/usr/bin/env python3
"""Signals. After each test, the harness checks that no file or process is left."""

import os
import shutil
import signal
import time
import unittest

from harness import LARGE, PROGRAM, SMALL, AdapterTest, shell

# This reads nothing from a pipe, and hangs with a file, along with a process outside its group.
HANGS_WITH_A_FILE = '[ -f "$1" ] || exit; setsid sleep 300 & touch ready; sleep 300'


class Interruptions(AdapterTest):
    def start_with_all_input(self, script, **options):
        (self.folder / "ready").unlink(missing_ok=True)
        (self.folder / "data").write_bytes(SMALL)
        with open(self.folder / "data") as data:
            adapter = self.start(["--quiet", *shell(script)], stdin=data, **options)
        self.wait_for_file("ready")
        return adapter

    def test_each_signal_ends_the_adapter_while_the_command_has_a_file(self):
        for number in [signal.SIGINT, signal.SIGTERM, signal.SIGHUP]:
            adapter = self.start_with_all_input(HANGS_WITH_A_FILE)
            adapter.send_signal(number)
            self.assertEqual(self.finish(adapter), (-number, b"", b""))

    def test_a_schedulers_warning_leaves_no_copy(self):
        adapter = self.start_with_all_input(HANGS_WITH_A_FILE)
        adapter.send_signal(signal.SIGUSR1)
        self.assertEqual(self.finish(adapter), (-signal.SIGUSR1, b"", b""))

    def test_nor_does_it_if_the_adapters_own_name_is_not_text(self):
        alias = self.folder / os.fsdecode(b"adapter\xff")
        alias.symlink_to(PROGRAM)
        adapter = self.start_with_all_input(HANGS_WITH_A_FILE, executable=alias)
        adapter.send_signal(signal.SIGUSR1)
        self.assertEqual(self.finish(adapter), (-signal.SIGUSR1, b"", b""))

    def test_a_signal_while_streaming_never_looks_like_the_end_of_the_data(self):
        adapter = self.start(shell("trap '' TERM; echo held; touch ready; cat $1 && touch saw_end"))
        adapter.stdin.write(LARGE)
        self.wait_for_file("ready")
        adapter.terminate()
        self.assertEqual(adapter.wait(), -signal.SIGTERM)
        self.assertEqual(self.finish(adapter)[1:], (b"", b""))
        self.assertFalse((self.folder / "saw_end").exists())

    def test_a_reader_that_has_gone(self):
        for script in ['cat "$1"', '[ -f "$1" ] && exec cat "$1"']:
            reader, writer = os.pipe()
            os.close(reader)
            result = self.adapt(["--quiet", *shell(script)], LARGE, stdout=writer)
            os.close(writer)
            self.assertEqual(result, (128 + signal.SIGPIPE, None, b""))

    def test_a_signal_while_the_input_is_collected(self):
        adapter = self.start(shell('[ -f "$1" ] && touch reran'))
        adapter.stdin.write(SMALL)
        self.wait_until(lambda: any(f.stat().st_size for f in self.scratch.glob("*/file/input")))
        adapter.terminate()
        self.assertEqual(adapter.wait(), -signal.SIGTERM)
        self.assertEqual(self.finish(adapter)[1], b"")
        self.assertFalse((self.folder / "reran").exists())

    def test_the_command_may_clean_up(self):
        # It waits with `wait`, since a shell puts off a trap until a foreground command has ended.
        script = "[ -f $1 ] || exit; trap 'touch cleaned; exit' TERM; sleep 300 & touch ready; wait"
        adapter = self.start_with_all_input(script)
        adapter.terminate()
        self.assertEqual(self.finish(adapter)[0], -signal.SIGTERM)
        self.assertTrue((self.folder / "cleaned").exists())

    def test_a_paused_command_may_clean_up(self):
        script = "trap 'touch cleaned; exit' TERM; (kill -STOP $$; touch ready; sleep 300) & wait"
        adapter = self.start_with_all_input(script)
        adapter.terminate()
        self.assertEqual(self.finish(adapter)[0], -signal.SIGTERM)
        self.assertTrue((self.folder / "cleaned").exists())

    def test_a_stubborn_command_and_an_impatient_user(self):
        adapter = self.start_with_all_input("trap '' TERM INT; " + HANGS_WITH_A_FILE)
        adapter.send_signal(signal.SIGINT)
        time.sleep(0.4)
        adapter.send_signal(signal.SIGINT)
        self.assertEqual(self.finish(adapter), (-signal.SIGINT, b"", b""))

    def check_killing(self, adapter):
        adapter.kill()
        self.finish(adapter)
        self.wait_until(lambda: not self.processes())
        for folder in self.scratch.iterdir():  # Nothing can remove files after SIGKILL.
            shutil.rmtree(folder)

    def test_children_do_not_outlive_a_killed_adapter_in_either_attempt(self):
        watched = self.start(shell("setsid sleep 300 & touch ready; sleep 300"))
        self.wait_for_file("ready")
        self.check_killing(watched)
        self.check_killing(self.start_with_all_input(HANGS_WITH_A_FILE))


unittest.main()
