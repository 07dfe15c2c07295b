#!/usr/bin/env python3
"""A second open of the pipe causes a rerun, whatever name it goes through."""

import itertools
import unittest

from harness import AdapterTest

POINTS = b"10\n20\n30\n"
TWICE = b"10\t10\n20\t20\n30\t30\n"
FLAGS = [[], ["--ignore-seeks"]]


class SecondOpens(AdapterTest):
    def test_a_name_that_is_gone_again_by_the_end(self):
        scripts = [
            'ln "$1" dem.xyz; paste dem.xyz dem.xyz; rm dem.xyz',
            'mv "$1" dem.xyz; paste dem.xyz dem.xyz; mv dem.xyz "$1"',
            'd="$1.work"; mkdir "$d"; ln "$1" "$d/dem"; paste "$d/dem" "$d/dem"; rm -r "$d"',
            'd="$1.work"; mkdir "$d"; mv "$1" "$d/dem"; paste "$d/dem" "$d/dem"; mv "$d/dem" "$1"; rmdir "$d"',
        ]
        for script, flags, _ in itertools.product(scripts, FLAGS, range(5)):
            with self.subTest(script=script, flags=flags):
                code, output, errors = self.adapt([*flags, "-c", "dem.xyz", "sh", "-c", script, "sh", "{}"], POINTS)
                self.assertEqual((code, output), (0, TWICE))
                self.assertIn(b"rerunning", errors)


unittest.main()
