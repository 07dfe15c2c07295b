#!/usr/bin/env python3
"""What the accepted attempt writes beside its input is kept. Nothing else there is."""

import gzip
import unittest

from harness import SMALL, AdapterTest


def files_in(folder):
    """The contents of each ordinary file below `folder`, and None for anything else but a folder."""
    found = [path for path in folder.rglob("*") if not path.is_dir()]
    is_ordinary = lambda path: path.is_file() and not path.is_symlink()
    return {str(path.relative_to(folder)): path.read_bytes() if is_ordinary(path) else None for path in found}


class Results(AdapterTest):
    def take_kept(self):
        """Moves what the adapter set aside out of $TMPDIR, and returns its notice and its files."""
        [kept] = self.scratch.iterdir()
        self.assertEqual(kept.suffix, ".kept")
        notice = f'pipe-it-anyway: "{kept.with_suffix("")}" has a result of the command; moved it to "{kept}"\n'
        return notice.encode(), files_in(kept.rename(self.folder / kept.name))

    def test_a_compressor_that_replaces_its_input(self):
        result = self.adapt(["-q", "gzip", "{}"], SMALL)
        notice, files = self.take_kept()
        self.assertEqual((result, list(files)), ((0, b"", notice), ["file/input.gz"]))
        self.assertEqual(gzip.decompress(files["file/input.gz"]), SMALL)

    def test_a_command_that_streams_into_a_folder_and_fails(self):
        script = """if test -p "$1"; then echo pipe; fi
            mkdir "$1.tiles"; sort -r "$1" > "$1.tiles/a"; cat "$1.tiles/a"; exit 3"""
        result = self.adapt(["sh", "-c", script, "sh", "{}"], b"10\n20\n30\n")
        notice, files = self.take_kept()
        self.assertEqual(result, (3, b"pipe\n30\n20\n10\n", notice))
        self.assertEqual(files, {"pipe/input.tiles/a": b"30\n20\n10\n"})


unittest.main()
