#!/usr/bin/env python3
"""What's older than the command is never deleted, wherever the command puts it. What's new is."""

import itertools
import os
import random
import subprocess
import unittest

from harness import (
    OLDER, SMALL, AdapterTest, kept_notice, obey_permissions, python, shell, wait_for_file_clock,
)

# Each kind of thing that can be called `mine`.
KINDS = [
    "echo x > mine",
    "echo x > mine; chmod 0 mine",
    "echo x > mine; touch -d 2100-01-01 mine",
    "echo x > mine; touch -d 2001-01-01 mine",
    "mkdir mine",
    "mkdir mine; echo x > mine/map; chmod 300 mine",
    "ln -s nowhere mine",
    'ln -s "$PWD/scratch" mine',
    "mkfifo mine",
]

# Each way for `mine` to end up at or inside `out`, and where it then is.
PLACES = [
    ("mv mine out", ""),
    ("mkdir out; touch out/a out/z; mv mine out", "/mine"),
    ("mkdir -p out/a/b out/z; mv mine out/a/b/.x", "/a/b/.x"),
    ("mkdir -p out/a; mv mine out/a; chmod 0 out/a; chmod 400 out", "/a/mine"),
    ("odd=out/$(printf '\\377\\n x'); mkdir -p \"$odd\"; mv mine \"$odd\"", "/\udcff\n x/mine"),
]


def first_attempt(script):
    """A command that runs `script` and is rejected. Its rerun checks that `out` is free."""
    return shell(f'[ -p "$1" ] && {{ {script}; exit; }}; ls | grep -x out; cat "$1"')


def identity(path):
    found = os.lstat(path)
    return found.st_ino, found.st_mode, found.st_size, found.st_mtime_ns


class OlderFiles(AdapterTest):
    def setUp(self):
        super().setUp()
        self.need_creation_times()

    def start(self, arguments, **options):
        return super().start(["--quiet", *arguments], preexec_fn=obey_permissions, **options)

    def sh(self, script):
        return subprocess.run(script, shell=True, cwd=self.folder, check=True, capture_output=True).stdout

    def outputs(self):
        return sorted(path.name for path in self.folder.glob("out*"))

    def clear(self):
        # chmod follows a link that it's given by name, so it's only given the test's own folder.
        self.sh("chmod -R u+rwx . && rm -rf mine out*")

    def test_anything_old_is_set_aside_wherever_it_is_put(self):
        for kind, (move, place) in itertools.product(KINDS, PLACES):
            with self.subTest(kind=kind, move=move):
                self.clear()
                self.sh(kind)
                before = identity(self.folder / "mine")
                result = self.adapt(["-c", "out/", *first_attempt(move)], SMALL)
                self.assertEqual(result, (0, SMALL, kept_notice("./out", OLDER, "./out.kept")))
                self.assertEqual(identity(self.folder / f"out.kept{place}"), before)

    def test_anything_new_is_removed_wherever_it_is_put(self):
        for kind, (move, _) in itertools.product(KINDS, PLACES):
            with self.subTest(kind=kind, move=move):
                self.clear()
                result = self.adapt(["-c", "out/", *first_attempt(f"{kind}; {move}")], SMALL)
                self.assertEqual((result, self.outputs()), ((0, SMALL, b""), []))

    def test_a_hard_link_to_an_old_file_is_old(self):
        self.sh("echo x > mine")
        self.adapt(["-c", "out", *first_attempt("ln mine out")], SMALL)
        self.assertEqual(self.outputs(), ["out.kept"])

    def test_the_pipe_is_not_old(self):
        result = self.adapt(["-c", "out", *shell('cat "$1"; ln "$1" out')], SMALL)
        self.assertEqual((result, self.outputs()), ((0, SMALL, b""), ["out"]))
        self.assertTrue((self.folder / "out").is_file())
        self.assertEqual((self.folder / "out").read_bytes(), SMALL)

    def test_files_from_just_before_and_just_after_the_start(self):
        """A file system's clock ticks less often than it takes to start the command."""
        for _ in range(100):
            self.clear()
            (self.folder / "mine").touch()
            self.adapt(["-c", "out1", "-c", "out2", *first_attempt(": > out1; mv mine out2")], SMALL)
            self.assertEqual(self.outputs(), ["out2.kept"])

    def test_deeper_than_a_path_can_name(self):
        descend = "top = os.getcwd()\nfor name in ['out'] + ['d' * 200] * 50: os.mkdir(name); os.chdir(name)\n"
        for last, outputs in [("open('x', 'w')", []), ("os.rename(top + '/mine', 'x')", ["out.kept"])]:
            self.sh("touch mine")
            script = "os.path.isfile(path) and sys.exit()\n" + descend + last
            self.assertEqual(self.adapt(["-c", "out", *python(script)], SMALL)[0], 0)
            self.assertEqual(self.outputs(), outputs)
        self.clear()

    def test_the_first_free_name_is_taken_and_nothing_is_overwritten(self):
        names = ["out.kept"] + [f"out.kept.{number}" for number in range(2, 7)]
        rng = random.Random(1)
        for _ in range(30):
            self.clear()
            taken = [name for name in names[:-1] if rng.random() < 0.7]
            for name in [*taken, "mine"]:
                self.sh(rng.choice(KINDS).replace("mine", name))
            before = {name: identity(self.folder / name) for name in taken}
            free = next(name for name in names if name not in taken)
            before[free] = identity(self.folder / "mine")
            result = self.adapt(["-c", "out", *first_attempt("mv mine out")], SMALL)
            self.assertEqual(result, (0, SMALL, kept_notice("./out", OLDER, f"./{free}")))
            self.assertEqual({name: identity(self.folder / name) for name in self.outputs()}, before)

    def test_what_cannot_be_renamed_is_left(self):
        for path, lock in [("out/map", "chmod 555 out"), ("out/" + "m" * 255, ":")]:
            self.clear()
            self.sh("mkdir out; echo x > mine")
            result = self.adapt(["-c", path, *first_attempt(f"mv mine {path}; {lock}")], SMALL)
            self.assertEqual((result[:2], self.attempts()), ((125, b""), ["pipe"]))
            self.assertEqual((self.folder / path).read_text(), "x\n")

    def test_anything_old_that_is_moved_beside_the_input_or_over_it(self):
        stages = [("pipe", 'cat "$1"; MOVE'), ("file", '[ -p "$1" ] || { cat "$1"; MOVE; }')]
        for kind, (stage, script), ending in itertools.product(KINDS, stages, ["", ".prj"]):
            with self.subTest(kind=kind, stage=stage, ending=ending):
                self.clear()
                self.sh(kind)
                before = identity(self.folder / "mine")
                wait_for_file_clock()
                move = f'[ ! -e mine -a ! -L mine ] || {{ rm -f "$1{ending}"; mv mine "$1{ending}"; }}'
                move = "trap '' TERM; " + move  # It may be stopped as soon as it has removed the pipe.
                result = self.adapt(shell(script.replace("MOVE", move)), SMALL)
                notice, kept = self.take_kept_folder(OLDER)
                self.assertEqual(result, (0, SMALL, notice))

                # No pipe or copy is left with it.
                mine = kept / f"{stage}/input{ending}"
                self.assertEqual(list(kept.glob("*/*")), [mine])
                self.assertEqual(identity(mine), before)

    def test_an_interruption_keeps_what_was_moved_beside_the_input(self):
        self.sh("echo x > mine")
        wait_for_file_clock()
        adapter = self.start(shell('mv mine "$1.prj"; touch ready; sleep 300'))
        self.wait_for_file("ready")
        adapter.terminate()
        adapter.wait()
        errors = self.finish(adapter)[2]
        notice, kept = self.take_kept_folder(OLDER)
        self.assertEqual(errors, notice)
        self.assertEqual((kept / "pipe/input.prj").read_text(), "x\n")

    def test_a_link_beside_the_input_keeps_nothing(self):
        self.sh("echo x > mine")
        wait_for_file_clock()
        script = 'ln mine "$1.hard"; ln -s "$PWD/mine" "$1.soft"; cat "$1"'
        self.assertEqual(self.adapt(shell(script), SMALL), (0, SMALL, b""))


class EverydayScripts(AdapterTest):
    """These run as a user would run them, with no option or restraint that they don't name."""

    def test_a_file_of_mine_that_is_moved_into_an_output(self):
        (self.folder / "legend").write_text("mine\n")
        script = """
            mkdir -p out/keys; if test -e legend; then mv legend out/keys; fi
            paste "$1" "$1" > out/map; cat out/map out.kept/keys/legend; ls out/keys
        """
        code, output, errors = self.adapt(["-q", "-c", "out", *shell(script)], b"10\n20\n")
        self.assertEqual((code, output), (0, b"10\t10\n20\t20\nmine\n"))
        self.assertIn(b"out.kept", errors)

    def test_a_file_of_mine_that_becomes_the_backup(self):
        (self.folder / "map").write_text("mine\n")
        (self.folder / "map.bak.kept").write_text("older\n")
        script = """
            if test -e map; then mv map map.bak; fi
            paste "$1" "$1"; cat map.bak.kept map.bak.kept.2
        """
        code, output, errors = self.adapt(["-c", "map.bak", *shell(script)], b"10\n20\n")
        self.assertEqual((code, output), (0, b"10\t10\n20\t20\nolder\nmine\n"))
        self.assertIn(b"map.bak.kept.2", errors)

    def test_an_output_that_only_looks_old_is_removed(self):
        (self.folder / "legend").write_text("mine\n")
        script = """
            mkdir out || exit 9; touch -d 2001-01-01 out/tile; ln -s ../legend out/key
            paste "$1" "$1" > out/map; ls -d out*; cat legend
        """
        code, output, errors = self.adapt(["-c", "out", *shell(script)], b"10\n20\n")
        self.assertEqual((code, output), (0, b"out\nmine\n"))
        self.assertIn(b"rerunning", errors)


unittest.main()
