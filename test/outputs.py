#!/usr/bin/env python3
"""What happens to the files that a rejected attempt leaves behind."""

import itertools
import unittest

from harness import NEEDS_A_FILE, POINTS, REOPENED, SMALL, AdapterTest, shell


class Outputs(AdapterTest):
    def run_quietly(self, options, script):
        self.assertEqual(self.adapt(["--quiet", *options, *shell(script)], SMALL), (0, SMALL, b""))

    def text_of(self, name):
        return (self.folder / name).read_text()

    def test_new_outputs_are_removed_before_the_rerun(self):
        options = ["-c", "map", "-c", "tiles/", "-c", "never-made"]
        self.run_quietly(options, "echo x >> map; mkdir tiles; echo x >> tiles/0" + NEEDS_A_FILE)
        self.assertEqual((self.text_of("map"), self.text_of("tiles/0")), ("x\n", "x\n"))

    def test_any_output_is_removed_however_its_path_is_spelled(self):
        (self.folder / "old").mkdir()
        (self.folder / "old/map").write_text("mine")
        (self.folder / "here").symlink_to(".")
        folders = ["", "./", "old/../", "here//", f"{self.folder}/"]
        makers = ["touch", "mkdir", "mkfifo", "ln -s old", "ln -s old/map", "ln -s ..", "ln -s nowhere"]
        for folder, ending, make in itertools.product(folders, ["", "/", "//"], makers):
            with self.subTest(folder=folder, ending=ending, make=make):
                (self.folder / "new").unlink(missing_ok=True)
                script = f'[ -f "$1" ] || exec {make} new; ls | grep -x new; cat "$1"'
                self.run_quietly(["-c", f"{folder}new{ending}"], script)
                self.assertEqual(self.text_of("old/map"), "mine")

    def test_an_output_in_a_missing_folder_is_refused(self):
        code, output, errors = self.adapt(["-c", "out/map", *shell("mkdir out")], b"")
        self.assertEqual((code, output), (2, b""))
        self.assertIn(b"no folder", errors)
        self.assertFalse((self.folder / "attempts").exists())

    def test_a_path_that_is_led_into_another_folder(self):
        (self.folder / "map").write_text("mine")
        (self.folder / "empty").mkdir()
        (self.folder / "out").symlink_to("empty")
        self.run_quietly(["-c", "out/map"], "ln -sfT . out" + NEEDS_A_FILE)
        self.assertEqual(self.text_of("map"), "mine")

    def test_an_accepted_attempt_keeps_its_outputs(self):
        self.run_quietly(["-c", "map"], 'echo x >> map; cat "$1"')
        self.assertEqual(self.text_of("map"), "x\n")

    def test_other_files_are_left_alone(self):
        self.run_quietly([], "echo x >> log" + NEEDS_A_FILE)
        self.assertEqual(self.text_of("log"), "x\nx\n")

    def test_what_was_already_there_is_never_removed(self):
        (self.folder / "old").mkdir()
        (self.folder / "old/map").write_text("mine")
        (self.folder / "dangling").symlink_to("nowhere")
        self.run_quietly(["-c", "old", "-c", "old/map", "-c", "dangling"], ":" + NEEDS_A_FILE)
        self.assertEqual(self.text_of("old/map"), "mine")
        self.assertTrue((self.folder / "dangling").is_symlink())

    def test_what_was_already_there_keeps_both_attempts_additions(self):
        (self.folder / "log").write_text("mine\n")
        script = 'echo a >> log; echo b >> map; paste "$1" "$1" > /dev/null; cat log map'
        self.expect(["-c", "log", "-c", "map", *shell(script)], POINTS, b"mine\na\na\nb\n", REOPENED)

    def test_a_slash_does_not_make_a_taken_name_look_free(self):
        (self.folder / "map").write_text("mine")
        (self.folder / "dangling").symlink_to("nowhere")
        script = '[ -f "$1" ] || { mkdir new nowhere; mv map new; mv new map; touch nowhere/x; }'
        self.run_quietly(["-c", "map/", "-c", "dangling/"], script + NEEDS_A_FILE)
        self.assertEqual((self.text_of("map/map"), self.text_of("dangling/x")), ("mine", ""))

    def test_the_working_folder_is_never_removed(self):
        (self.folder / "old").mkdir()
        (self.folder / "old/map").write_text("mine")
        for path in [".", "old/.", "old/..", "old/../old", str(self.folder)]:
            self.run_quietly(["-c", path], ":" + NEEDS_A_FILE)
            self.assertEqual(self.text_of("old/map"), "mine")

    def test_an_output_can_be_named_twice(self):
        self.run_quietly(["-c", "map", "-c", "./map"], "echo x >> map" + NEEDS_A_FILE)
        self.assertEqual(self.text_of("map"), "x\n")

    def test_a_failed_rerun_keeps_its_outputs(self):
        result = self.adapt(["-q", "-c", "map", *shell("echo x >> map; exit 3")], SMALL)
        self.assertEqual((result, self.text_of("map")), ((3, b"", b""), "x\n"))

    def test_an_interrupted_attempt_keeps_its_outputs(self):
        adapter = self.start(["-c", "map", *shell("echo x >> map; touch ready; sleep 300")])
        self.wait_for_file("ready")
        adapter.terminate()
        adapter.wait()
        self.finish(adapter)
        self.assertEqual(self.text_of("map"), "x\n")

    def test_a_new_link_is_removed_and_not_what_it_leads_to(self):
        (self.folder / "old").mkdir()
        (self.folder / "old/map").write_text("mine")
        self.run_quietly(["-c", "latest"], "ln -sT old latest" + NEEDS_A_FILE)
        self.assertEqual(self.text_of("old/map"), "mine")

    def test_a_path_with_a_slash_where_the_command_makes_a_link(self):
        (self.folder / "old").mkdir()
        self.run_quietly(["-c", "latest/"], "ln -sT old latest" + NEEDS_A_FILE)

    def test_a_path_that_comes_to_lead_to_an_old_file(self):
        (self.folder / "map").write_text("mine")
        for path, script in [("out/../map", "mkdir -p out"), ("here/map", "ln -sfT . here")]:
            self.adapt(["-c", path, *shell(script + NEEDS_A_FILE)], SMALL)
            self.assertEqual(self.text_of("map"), "mine")


unittest.main()
