#!/usr/bin/env python3
"""A second open of the pipe causes a rerun, whatever name it goes through."""

import itertools
import random
import unittest

from harness import POINTS, AdapterTest, has_fanotify, python, refuse

TWICE = b"10\t10\n20\t20\n30\t30\n"
FLAGS = [[], ["--ignore-seeks"]]

# Ways to give the input the name `other`, and to take that away again.
LINKS = [
    (f"other = {name}; os.link(path, other)", "os.remove(other)")
    for name in ["'other'", "path + '.other'", "os.path.dirname(path) + '/../input'"]
]
ALIASES = [
    ("other = 'other'; os.symlink(path, other)", "os.remove(other)"),
    ("other = f'/proc/self/fd/{os.open(path, os.O_PATH)}'", ""),
]
MOVES = [
    ("other = 'other'; os.rename(path, other)", "os.rename(other, path)"),
    ("other = 'other'; os.link(path, other); os.remove(path)", "os.link(other, path); os.remove(other)"),
    ("other = 'other/input'; os.rename(path[:-6], 'other')", "os.rename('other', path[:-6])"),
]
ADAPTERS_NAME = ("import glob; [other, *_] = glob.glob(path[:-10] + 'own/*') + [path]", "")

# Other work, whose events could hide those of the steps above. It's all over within a millisecond.
NOISE = ["", "os.fchmod(index, 0o600)", "os.close(os.open(f'/proc/self/fd/{index}', os.O_RDONLY))"]
ON_THE_INPUT = "os.path.exists(path) and os.chmod(path, 0o644)"
SCRIPT = """
index = os.open(path + '.index', os.O_CREAT)
{}
{make}
files = [os.open(name, os.O_RDONLY) for name in [{names}]]
print([len(os.read(file, 99)) for file in files])
for file in files: os.close(file)
{}
{undo}
"""


class SecondOpens(AdapterTest):
    def check_each(self, ways, orders, noises, **options):
        rng = random.Random(1)
        for (make, undo), names, flags in itertools.product(ways, orders, FLAGS):
            script = SCRIPT.format(*rng.choices(noises, k=2), make=make, names=names, undo=undo)
            with self.subTest(script=script, flags=flags):
                result = self.adapt(["-q", "-c", "other", *flags, *python(script)], POINTS, **options)
                self.assertEqual((result, self.attempts()), ((0, b"[9, 9]\n", b""), ["pipe", "file"]))

    def test_any_two_names_with_inotify_alone(self):
        options = {"preexec_fn": lambda: refuse("fanotify_init")}
        self.check_each(LINKS + ALIASES, ["other, other", "path, other", "other, path"], NOISE, **options)
        self.check_each(LINKS + ALIASES + MOVES, ["other, other"], [ON_THE_INPUT], **options)
        self.check_each(MOVES, ["other, other"], NOISE, **options)

    @unittest.skipUnless(has_fanotify(), "inotify alone can miss these, as README.md says")
    def test_any_two_names_whatever_else_is_done_to_the_input(self):
        orders = ["other, other", "path, other", "other, path"]
        self.check_each([*LINKS, *ALIASES, ADAPTERS_NAME], orders, [ON_THE_INPUT])

    def test_a_name_that_is_gone_again_by_the_end(self):
        scripts = [
            'ln "$1" dem.xyz; paste dem.xyz dem.xyz; rm dem.xyz',
            'mv "$1" dem.xyz; paste dem.xyz dem.xyz; mv dem.xyz "$1"',
            'd="$1.work"; mkdir "$d"; ln "$1" "$d/dem"; paste "$d/dem" "$d/dem"; rm -r "$d"',
            'd="$1.work"; mkdir "$d"; mv "$1" "$d/dem"; paste "$d/dem" "$d/dem"; mv "$d/dem" "$1"; rmdir "$d"',
        ]
        for script, flags, _ in itertools.product(scripts, FLAGS, range(5)):
            with self.subTest(script=script, flags=flags):
                code, output, errors = self.adapt([*flags, "-c", "dem.xyz", "sh", "-c", script, "sh", "{}"], POINTS)
                self.assertEqual((code, output), (0, TWICE))
                self.assertIn(b"rerunning", errors)


unittest.main()
