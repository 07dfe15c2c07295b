#!/usr/bin/env python3
"""Whatever a command does to its input's name, what it keeps is the data and not an empty pipe."""

import itertools
import shutil
import unittest

from harness import LARGE, MOVED, POINTS, SMALL, AdapterTest, obey_permissions, shell

# Each of these keeps its input as $OUT/input.
KEEPS = [
    "mv $1 $OUT",
    "ln -f $1 $OUT",
    "ln -f $1 $OUT; rm $1",
    "mv $1 $OUT; ln $OUT/input $1",
    "mv $1 $OUT; ln -s $OUT/input $1",
    "mv $1 $OUT; mkfifo $1",
    "mv $1 $OUT; touch $1; ln -f $OUT/input $OUT/twin",
    "rm -r $OUT; mv ${1%/*} $OUT",
    "rm -r $OUT; mv ${1%/*} $OUT; ln -s $OUT ${1%/*}",
    "ln -f $1 $OUT; chmod 0 ${1%/*}",
]

# These keep nothing, but can't be told from those that do.
DISTURBS = ["rm $1", "rm -r ${1%/*}", "echo x > $1.new; mv $1.new $1", "mv $1 $1.old", "ln $1 $1.old"]

# These are undone, but the input may have been opened again meanwhile.
UNDOES = ["mv $1 $OUT; mv $OUT/input $1", "ln $1 $OUT; rm $OUT/input", "mv ${1%/*} $OUT/d; mv $OUT/d ${1%/*}"]

# These leave the input where it was.
LEAVES = [
    "ln -s $1 $OUT",
    "touch -c $1; touch $1.index",
    "chmod 0 ${1%/*}",
    "chmod 600 $1; touch $1.index; ln $1.index $1.2; mv $1.2 $OUT; touch -c $1",
]

# The name can change at any point, once the input is open.
ORDERS = [
    "exec 3< $1; ACT; cat <&3",
    "cat $1; ACT",
    "cat $1; (sleep 0.05; ACT) &",
]


class Names(AdapterTest):
    def check_each(self, actions, errors, attempts, is_kept=False):
        out = self.folder / "out"
        for action, order, data in itertools.product(actions, ORDERS, [b"", LARGE]):
            with self.subTest(action=action, order=order, size=len(data)):
                shutil.rmtree(out, ignore_errors=True)
                out.mkdir()
                command = shell("IFS=; OUT=$PWD/out; " + order.replace("ACT", action))
                result = self.adapt(command, data, preexec_fn=obey_permissions)
                self.assertEqual((result[0], result[1] == data, result[2]), (0, True, errors))
                self.assertEqual(self.attempts(), attempts)
                if is_kept:
                    self.assertTrue((out / "input").is_file() and (out / "input").read_bytes() == data)

    def test_what_is_kept_has_every_byte(self):
        self.check_each(KEEPS, MOVED, ["pipe", "file"], is_kept=True)

    def test_any_other_change_of_name_is_rerun_too(self):
        self.check_each(DISTURBS + UNDOES, MOVED, ["pipe", "file"])

    def test_an_input_that_is_left_in_place_is_streamed(self):
        self.check_each(LEAVES, b"", ["pipe"])

    def test_so_is_one_that_is_read_through_a_symbolic_link(self):
        script = 'chmod 600 "$1"; ln -s "$1" link; cat link; kill -9 $$'
        self.expect(shell(script), POINTS, POINTS, code=137)

    def test_another_reason_comes_first(self):
        for script, reason in [
            ("head -c 1 $1", b"without reading"),
            ("cat $1 $1", b"again"),
            ("cat $1; [ -f $1 ] || echo cannot seek >&2", b"complained"),
        ]:
            errors = self.adapt(shell("ln $1 $1.old; " + script), SMALL)[2]
            self.assertIn(reason, errors)


unittest.main()
