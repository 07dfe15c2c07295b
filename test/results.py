#!/usr/bin/env python3
"""What the accepted attempt writes beside its input is kept. Nothing else there is."""

import gzip
import itertools
import os
import random
import signal
import subprocess
import unittest

from harness import (
    OLDER, POINTS, RESULT, SMALL, AdapterTest, obey_permissions, python, shell, wait_for_file_clock,
)

# Things that a command can do in its input's folder, and the files that each leaves there.
WORK = {
    "echo x > a": {"a": b"x\n"},
    "echo x > .b; touch -d 2001-01-01 .b; chmod 400 .b": {".b": b"x\n"},
    "echo x > c; ln c c2": {"c": b"x\n", "c2": b"x\n"},
    "mkdir -p d/file; echo x > d/file/input; chmod 0 d/file; chmod 400 d": {"d/file/input": b"x\n"},
    "e=$(printf '\\377\\n e'); mkdir \"$e\"; echo x > \"$e/$e\"": {"\udcff\n e/\udcff\n e": b"x\n"},
    'echo "$DATA" > same': {"same": SMALL},
    "touch empty": {"empty": b""},
    "mkdir -p hollow/a": {},
    "mkfifo fifo": {"fifo": None},
    "ln -s /etc/passwd link": {"link": None},
    "echo x > brief; rm brief": {},
}

# The same for what it can do to the input first. A new file may get a removed one's inode number.
EDITS = {
    ":": {},
    "rm input": {},
    "echo x >> input": {},
    "sed -i s/e/E/ input": {},
    "mv input input.old": {},
    "mv input input.old; echo x > input": {},
    "mkdir old; ln input old/1; ln input old/2; chmod 500 old": {},
    "rm input; echo x > next": {"next": b"x\n"},
    "rm input; mkdir input; echo x > input/a": {"input/a": b"x\n"},
}

# Leaves something of each kind beside the input, and in the folders around it.
LITTER = "; ".join(WORK) + "; echo x > ../litter; echo x > ../file/litter; chmod 500 . ../file"


def beside_input(script):
    return shell('DATA=$(cat "$1"); TOP=$PWD; cd "${1%/*}"\n' + script)


def files_in(folder):
    """The contents of each ordinary file below `folder`, and None for anything else but a folder."""
    found = [path for path in folder.rglob("*") if not path.is_dir()]
    is_ordinary = lambda path: path.is_file() and not path.is_symlink()
    return {str(path.relative_to(folder)): path.read_bytes() if is_ordinary(path) else None for path in found}


class Results(AdapterTest):
    def start(self, arguments, **options):
        return super().start(arguments, preexec_fn=obey_permissions, **options)

    def test_a_compressor_that_replaces_its_input(self):
        result = self.adapt(["-q", "gzip", "{}"], SMALL)
        notice, kept = self.take_kept_folder(RESULT)
        files = files_in(kept)
        self.assertEqual((result, list(files)), ((0, b"", notice), ["file/input.gz"]))
        self.assertEqual(gzip.decompress(files["file/input.gz"]), SMALL)

    def test_a_command_that_streams_into_a_folder_and_fails(self):
        script = """if test -p "$1"; then echo pipe; fi
            mkdir "$1.tiles"; sort -r "$1" > "$1.tiles/a"; cat "$1.tiles/a"; exit 3"""
        result = self.adapt(["sh", "-c", script, "sh", "{}"], POINTS)
        notice, kept = self.take_kept_folder(RESULT)
        self.assertEqual(result, (3, b"pipe\n30\n20\n10\n", notice))
        self.assertEqual(files_in(kept), {"pipe/input.tiles/a": b"30\n20\n10\n"})

    def check_drawn_work(self, attempt, flags, before, files_before, rng):
        steps = rng.sample(list(WORK), rng.randint(0, 3))
        script = "; ".join([before, *steps, rng.choice([":", "chmod 500 .", "chmod 500 .."]), "exit 3"])
        left = {**files_before, **{name: data for step in steps for name, data in WORK[step].items()}}
        with self.subTest(flags=flags, script=script):
            result = self.adapt(["-q", *flags, *beside_input(script)], SMALL)
            notice, kept = self.take_kept_folder(RESULT) if any(self.scratch.iterdir()) else (b"", None)
            expected = {f"{attempt}/{name}": data for name, data in left.items()}
            self.assertEqual(kept and files_in(kept), expected if any(left.values()) else None)
            self.assertEqual((result, self.attempts()[-1]), ((3, b"", notice), attempt))

    def test_any_work_of_a_command_that_streams(self):
        rng = random.Random(1)
        for flags in [[], ["--ignore-seeks"], ["--max-copy", "0"]] * 15:
            self.check_drawn_work("pipe", flags, ":", {}, rng)

    def test_any_work_of_a_command_that_has_a_file(self):
        rng = random.Random(2)
        for edit, flags in itertools.product(EDITS, [[], ["--file"]] * 5):
            self.check_drawn_work("file", flags, f"[ -f input ] || {{ {LITTER}; exec cat input; }}; {edit}", EDITS[edit], rng)

    def test_the_input_is_known_however_its_name_is_spelled(self):
        folders = ["scratch", "./scratch/", "scratch//", "scratch/./", "scratch/../scratch", f"{self.scratch}/."]
        for folder, suffix in itertools.product(folders, [b"", b".", b" \xff\n"]):
            with self.subTest(folder=folder, suffix=suffix):
                command = ["-q", "-s", suffix, *shell('[ -f "$1" ] && sed -i "" "$1" && cat "$1"')]
                result = self.adapt(command, SMALL, env={**os.environ, "TMPDIR": folder})
                self.assertEqual((result, os.listdir(self.scratch)), ((0, SMALL, b""), []))

    def test_a_result_whose_folder_was_renamed(self):
        result = self.adapt(["-f", *beside_input("echo x > a; mv ../file ../done")], SMALL)
        notice, kept = self.take_kept_folder(RESULT)
        self.assertEqual((result[2], files_in(kept)), (notice, {"done/a": b"x\n"}))

    def test_a_result_that_is_deeper_than_a_path_can_name(self):
        script = "os.chdir(os.path.dirname(path))\nfor _ in range(50): os.mkdir('d' * 200); os.chdir('d' * 200)\n"
        self.assertIn(b".kept", self.adapt(python(script + "open('x', 'w').write(open(path).read())"), SMALL)[2])
        [kept] = self.scratch.iterdir()
        self.assertEqual(subprocess.check_output(["find", kept, "!", "-type", "d", "-printf", "%f"]), b"x")
        subprocess.run(["rm", "-r", kept], check=True)

    def test_a_result_that_cannot_be_set_aside_is_reported(self):
        code, _, errors = self.adapt(beside_input('echo x > a; chmod 500 "$TMPDIR"'), SMALL)
        self.scratch.chmod(0o700)
        subprocess.run(["rm", "-r", *self.scratch.iterdir()], check=True)
        self.assertEqual(code, 0)
        self.assertIn(b"has a result of the command, which is lost", errors)

    def test_a_rejected_attempt_keeps_nothing_even_without_a_rerun(self):
        self.assertEqual(self.adapt(["--max-copy", "0", *beside_input(LITTER + "; cat input")], SMALL)[0], 125)

    def test_an_interrupted_attempt_keeps_nothing(self):
        for flags in [[], ["--file"]]:
            script = LITTER + "; trap 'exit 0' TERM; sleep 300 & touch \"$TOP/ready\"; wait"
            adapter = self.start([*flags, *beside_input(script)], stdin=subprocess.DEVNULL)
            self.wait_for_file("ready")
            adapter.terminate()
            self.assertEqual(self.finish(adapter), (-signal.SIGTERM, b"", b""))
            (self.folder / "ready").unlink()

    def test_a_file_of_mine_does_not_save_the_rest_of_a_rejected_attempt(self):
        self.need_creation_times()
        script = f'[ -f input ] || {{ mv "$TOP/mine" .; {LITTER}; exec cat input; }}; echo x > a'
        for cap, results in [("1K", {"file/a": b"x\n"}), ("0", {})]:
            (self.folder / "mine").write_bytes(b"mine")
            wait_for_file_clock()
            self.adapt(["--max-copy", cap, *beside_input(script)], SMALL)
            _, kept = self.take_kept_folder(OLDER)
            self.assertEqual(files_in(kept), {"pipe/mine": b"mine", **results})


unittest.main()
