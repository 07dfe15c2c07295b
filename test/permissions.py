#!/usr/bin/env python3
"""Commands that take away their user's permissions. Root wouldn't notice, so these run without its
rights. After each test, the harness checks that no file is left."""

import signal
import stat
import unittest

from harness import NEEDS_A_FILE, SMALL, AdapterTest, obey_permissions, python, shell, wait_for_file_clock

# Each of these locks something in or above the input's folder.
LOCKS = [
    "mkdir $1.d; touch $1.d/x; chmod 555 $1.d",
    "mkdir -p $1.d/a/b; touch $1.d/a/b/x; chmod 0 $1.d/a/b; chmod 400 $1.d/a; chmod 100 $1.d",
    "odd=$1$(printf '\\377\\n x'); mkdir \"$odd\"; touch \"$odd/x\"; chmod 0 \"$odd\"",
    "chmod 500 ${1%/*}",
    "chmod 500 ${1%/*/*}",
]


class Permissions(AdapterTest):
    def start(self, arguments, **options):
        return super().start(["--quiet", *arguments], preexec_fn=obey_permissions, **options)

    def mode_of(self, name):
        return stat.S_IMODE((self.folder / name).stat().st_mode)

    def test_modes_do_bind_here(self):
        script = 'cat "$1"; mkdir -m 555 locked; touch locked/x 2> /dev/null'
        self.assertEqual(self.adapt(shell(script), SMALL), (1, SMALL, b""))

    def test_locked_folders_are_removed_after_streaming(self):
        for lock in LOCKS:
            self.assertEqual(self.adapt(shell(lock + '; cat "$1"'), SMALL), (0, SMALL, b""))

    def test_locked_folders_are_removed_after_a_rerun(self):
        for lock in LOCKS:
            self.assertEqual(self.adapt(shell(lock + NEEDS_A_FILE), SMALL), (0, SMALL, b""))

    def test_locked_folders_are_removed_after_a_signal(self):
        for lock in LOCKS:
            adapter = self.start(shell(lock + "; touch ready; sleep 300"))
            self.wait_for_file("ready")
            adapter.terminate()
            adapter.wait()
            self.assertEqual(self.finish(adapter), (-signal.SIGTERM, b"", b""))
            (self.folder / "ready").unlink()

    def test_a_locked_folder_that_is_deeper_than_a_path_can_name(self):
        script = "os.chdir(os.path.dirname(path))\nprint(open(path).read(), end='')\n"
        script += "for _ in range(50): os.mkdir('d' * 200); os.chmod('.', 0o500); os.chdir('d' * 200)"
        self.assertEqual(self.adapt(python(script), SMALL), (0, SMALL, b""))

    def test_a_command_that_makes_its_input_read_only(self):
        for script, output, attempts in [
            ('chmod 444 "$1"; cat "$1"', SMALL, ["pipe"]),
            ('cat "$1"; chmod 444 "$1"; sleep 0.1', SMALL, ["pipe"]),
            ('cat "$1"; chmod 444 "$1"; cat "$1"', SMALL + SMALL, ["pipe", "file"]),
        ]:
            self.assertEqual(self.adapt(shell(script), SMALL), (0, output, b""))
            self.assertEqual(self.attempts(), attempts)

    def test_nothing_is_unlocked_through_a_link(self):
        (self.folder / "old").mkdir()
        (self.folder / "old/map").write_text("mine")
        (self.folder / "old/map").chmod(0o444)
        (self.folder / "old").chmod(0o555)
        wait_for_file_clock()  # Otherwise the map could be taken for a result.
        script = "mkdir $1.d; ln -s $PWD/old $1.d/soft; ln old/map $1.d/hard; chmod 555 $1.d; cat $1"
        self.assertEqual(self.adapt(shell(script), SMALL), (0, SMALL, b""))
        self.assertEqual((self.mode_of("old"), self.mode_of("old/map")), (0o555, 0o444))
        self.assertEqual((self.folder / "old/map").read_text(), "mine")
        (self.folder / "old").chmod(0o755)

    def test_a_locked_output_is_removed_before_the_rerun(self):
        script = "mkdir tiles tiles/0; echo x >> tiles/0/0; [ -f $1 ] || chmod 555 tiles/0 tiles"
        result = self.adapt(["-c", "tiles", *shell(script + NEEDS_A_FILE)], SMALL)
        self.assertEqual(result, (0, SMALL, b""))
        self.assertEqual((self.folder / "tiles/0/0").read_text(), "x\n")

    def test_the_folder_that_an_output_is_in_is_not_unlocked(self):
        (self.folder / "out").mkdir()
        code, output, errors = self.adapt(["-c", "out/map", *shell("touch out/map; chmod 555 out")], b"")
        self.assertEqual((code, output, self.mode_of("out")), (125, b"", 0o555))
        self.assertIn(b"denied", errors)
        (self.folder / "out").chmod(0o755)


unittest.main()
