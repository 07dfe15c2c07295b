#!/usr/bin/env python3
"""Being watched changes nothing for a command, and a file is used where it can't be watched."""

import itertools
import os
import resource
import signal
import subprocess
import time
import unittest

from harness import LARGE, SMALL, AdapterTest, python, refuse, restore_signals, shell

UNWATCHED = b"pipe-it-anyway: the system can't watch for seeks; running with a file\n"

# Says whether a process is traced, may gain privileges and is filtered.
RESTRAINTS = "grep -E '^(TracerPid|NoNewPrivs|Seccomp):' /proc/self/status"


class Watching(AdapterTest):
    def test_only_a_first_attempt_that_is_watched_is_restrained(self):
        free = subprocess.check_output(RESTRAINTS, shell=True)
        streams = shell(f'cat "$1"; {RESTRAINTS}')
        self.assertNotIn(b"TracerPid:\t0", self.adapt(streams, b"")[1])
        for flags in [["--ignore-seeks"], ["--file"], ["--ignore-seeks", "--file"]]:
            self.assertEqual(self.adapt(flags + streams, b""), (0, free, b""))
            self.assertEqual(self.attempts(), ["file" if "--file" in flags else "pipe"])
        self.assertEqual(self.adapt(["-q", *shell(RESTRAINTS)], SMALL), (0, free, b""))

    def test_the_command_starts_as_it_would_unwatched(self):
        def be_unusual():
            restore_signals()
            for number in [signal.SIGHUP, signal.SIGPIPE, signal.SIGCHLD]:
                signal.signal(number, signal.SIG_IGN)
            resource.setrlimit(resource.RLIMIT_NOFILE, (500, 900))
            os.umask(0o027)

        script = """
            cat "$1"; env; cat /proc/$$/limits /proc/$$/comm; ls /proc/self/fd; readlink /proc/$$/fd/0
            grep -E '^(Umask|SigBlk|Cap)' /proc/self/status; cut -d '' -f 1 /proc/$$/cmdline
            grep SigIgn /proc/self/status | tail -c 9  # Signal 33 is the C library's own.
            [ "$(cut -d ' ' -f 5 /proc/$$/stat)" = $$ ]
        """
        for prepare in [restore_signals, be_unusual]:
            unwatched = self.adapt(["--ignore-seeks", *shell(script)], SMALL, preexec_fn=prepare)
            self.assertEqual(self.adapt(shell(script), SMALL, preexec_fn=prepare), unwatched)
            self.assertEqual((unwatched[0], unwatched[2], self.attempts()), (0, b"", ["pipe"]))

    def test_a_command_that_cannot_start_fails_as_it_would_unwatched(self):
        for name, text in [("no_first_line", "cat $1\n"), ("no_interpreter", "#!/no/such\n")]:
            (self.folder / name).write_text(text)
            (self.folder / name).chmod(0o755)
        (self.folder / "loop").symlink_to("loop")
        programs = ["./no_first_line", "./no_interpreter", "./no_interpreter/x", "./loop", "/", "", "x" * 300]
        for program in programs:
            with self.subTest(program=program):
                unwatched = self.adapt(["--ignore-seeks", program, "{}"], SMALL)
                self.assertEqual(self.adapt([program, "{}"], SMALL), unwatched)
                self.assertIn(unwatched[0], [125, 126, 127])

    def test_a_paused_command_stays_paused_until_it_is_continued(self):
        script = """
import signal
if not (child := os.fork()):
    os.kill(os.getpid(), signal.SIGSTOP)
    os._exit(7)
assert os.WIFSTOPPED(os.waitpid(child, os.WUNTRACED)[1])
time.sleep(0.3)
assert os.waitpid(child, os.WNOHANG) == (0, 0)
os.kill(child, signal.SIGCONT)
print(open(path).read(), os.waitstatus_to_exitcode(os.waitpid(child, 0)[1]))
"""
        self.assertEqual(self.adapt(python(script), b"data"), (0, b"data 7\n", b""))

    def test_a_system_that_refuses_gets_one_run_with_a_file(self):
        for name, flags in itertools.product(["ptrace", "seccomp"], [[], ["-q"]]):
            result = self.adapt(flags + shell('cat "$1"; exit 3'), LARGE, preexec_fn=lambda: refuse(name))
            self.assertEqual((result, self.attempts()), ((3, LARGE, b"" if flags else UNWATCHED), ["file"]))

    def test_a_system_that_refuses_still_streams_if_seeks_are_ignored(self):
        for name in ["ptrace", "seccomp"]:
            result = self.adapt(["--ignore-seeks", *shell('cat "$1"')], LARGE, preexec_fn=lambda: refuse(name))
            self.assertEqual((result, self.attempts()), ((0, LARGE, b""), ["pipe"]))

    def test_a_name_that_is_not_text(self):
        result = self.adapt(["-q", "-s", b" \xff", *shell('perl -e "<STDIN>; seek STDIN, 0, 0" < "$1"')], b"")
        self.assertEqual((result, self.attempts()), ((0, b"", b""), ["pipe", "file"]))
        result = self.adapt(["-s", b" \xff", *shell('cat "$1"')], SMALL)
        self.assertEqual((result, self.attempts()), ((0, SMALL, b""), ["pipe"]))

    def test_an_interrupted_command_may_seek_as_it_cleans_up(self):
        script = """trap 'perl -e "seek(STDIN, 0, 0) and mkdir q(cleaned)" < attempts; exit' TERM
            sleep 300 & touch ready; wait"""
        adapter = self.start(shell(script), stdin=subprocess.DEVNULL, start_new_session=True)
        self.wait_for_file("ready")
        os.killpg(adapter.pid, signal.SIGINT)
        self.assertEqual(self.finish(adapter), (-signal.SIGINT, b"", b""))
        self.assertTrue((self.folder / "cleaned").exists())

    def test_a_signal_at_any_moment_of_the_start_leaves_nothing(self):
        for step in range(60):
            adapter = self.start(shell("sleep 300"), stdin=subprocess.DEVNULL)
            time.sleep(step / 2000)
            adapter.terminate()
            self.assertEqual((self.finish(adapter), self.processes()), ((-signal.SIGTERM, b"", b""), []))


unittest.main()
