#!/usr/bin/env python3
"""What a command leaves running is waited for while it has either output stream, and is otherwise
killed. That holds in each attempt, wherever the adapter's own streams go."""

import itertools
import os
import subprocess
import unittest

from harness import KILLED, PATIENCE, PROGRAM, SMALL, AdapterTest, shell, without_the_right_to_trace

# How a command comes to be accepted in each attempt.
ATTEMPTS = {
    "pipe": 'cat "$1" > /dev/null',
    "file": '[ -f "$1" ] || exit',
}

# Where the adapter's output and errors go.
STREAMS = [("pipe", "pipe"), ("file", "file"), ("tty", "tty"), ("null", "null"), ("null", "pipe"), ("pipe", "null")]

# Each of these keeps a stream for longer than the second of grace, and then makes `done`.
WORK = "sleep 2; touch done"
WORKERS = [
    f"({WORK}) 2> /dev/null &",
    f"({WORK}) > /dev/null &",
    f"({WORK}) 7>&1 > /dev/null 2>&1 &",
    f"({WORK}) >> /dev/stderr 2> /dev/null &",
    f"setsid sh -c '{WORK}' &",
    # Its parent has let go.
    f"(({WORK}) & exec > /dev/null 2>&1; wait) &",
    # It has let go, but a process that hasn't is waiting for it.
    f"(({WORK}) > /dev/null 2>&1; :) &",
    # It lets go, and needs less than the one more second.
    "(sleep 1.5; exec > /dev/null 2>&1; sleep 0.1; touch done) &",
    # The work keeps passing to a new process.
    "hop() { sleep 0.01; if [ $1 = 0 ]; then touch done; else hop $(($1 - 1)) & fi; }; hop 150 &",
    # The shell keeps moving the stream to another descriptor and back.
    "(sleep 2 > /dev/null && touch done & while [ ! -e done ]; do : > /dev/null; done) 2>&- &",
    # Its first thread has ended.
    """python3 -Sc 'import ctypes, os, threading
threading.Timer(2, lambda: (open("done", "w"), os._exit(0))).start()
ctypes.CDLL(None).pthread_exit(0)' &""",
    # /proc won't show its descriptors.
    """python3 -Sc 'import ctypes, time
ctypes.CDLL(None).prctl(4, 0, 0, 0, 0); time.sleep(2); open("done", "w")' &""",
    # The command itself is never a leftover.
    f"exec > /dev/null 2>&1; {WORK}",
]

DAEMONS = [
    "sleep 300 > /dev/null 2>&1 &",
    "sleep 300 >&- 2>&- &",
    "setsid sleep 300 <> /dev/null >&0 2>&0 &",
    "(trap '' TERM; while :; do sleep 0.01; done) > /dev/null 2>&1 &",
    # It has a child that has ended, and that nobody has waited for.
    "(true & exec sleep 300) > /dev/null 2>&1 &",
]


class Leftovers(AdapterTest):
    def run_with(self, attempt, streams, script):
        """Returns the exit code, the errors if they went to a pipe, and whether `done` was made."""
        folder = self.new_folder()
        master, terminal = os.openpty()
        with open(folder / "log", "wb") as log:
            places = {"pipe": subprocess.PIPE, "file": log, "tty": terminal, "null": subprocess.DEVNULL}
            adapter = self.start(
                ["-q", *shell(f"{ATTEMPTS[attempt]}\n{script}\nexit 3")],
                cwd=folder,
                stdout=places[streams[0]],
                stderr=places[streams[1]],
                preexec_fn=without_the_right_to_trace,
            )
            code, _, errors = self.finish(adapter, SMALL)
        os.close(master)
        os.close(terminal)
        self.assertEqual(self.attempts(folder)[-1], attempt)
        return code, errors, (folder / "done").exists()

    def check_each(self, scripts, errors, is_done):
        def check(attempt, streams, script):
            expected = (3, errors if streams[1] == "pipe" else None, is_done)
            self.assertEqual(self.run_with(attempt, streams, script), expected)

        self.check_in_parallel(check, itertools.product(ATTEMPTS, STREAMS, scripts), at_once=24)

    def test_a_process_that_has_a_stream_is_waited_for(self):
        self.check_each(WORKERS, b"", is_done=True)

    def test_a_process_that_has_let_go_is_killed(self):
        self.check_each(DAEMONS, KILLED, is_done=False)

    def test_a_daemon_beside_slow_work(self):
        self.check_each([DAEMONS[0] + WORKERS[0]], KILLED, is_done=True)

    def test_a_daemon_is_killed_and_reported(self):
        for daemon in ["sleep 60", "setsid sleep 300"]:
            result = self.adapt(shell(f'cat "$1"; {daemon} > /dev/null 2>&1 &'), SMALL)
            self.assertEqual(result, (0, SMALL, KILLED))

    def test_a_slow_process_substitution_is_waited_for(self):
        script = 'if test -p "$1"; then echo pipe; fi; tee >(sleep 2; wc -l) < "$1" > /dev/null'
        self.assertEqual(self.adapt(["bash", "-c", script, "sh", "{}"], SMALL), (0, b"pipe\n2\n", b""))

    def test_the_reruns_background_work_is_waited_for(self):
        script = 'paste "$1" "$1"; (sleep 2; wc -l < "$1"; exit 7) &'
        code, output, errors = self.adapt(shell(script), b"10\n20\n")
        self.assertEqual((code, output), (0, b"10\t10\n20\t20\n2\n"))
        self.assertIn(b"rerunning", errors)

    def test_the_first_attempt_is_judged_once_its_work_is_over(self):
        result = self.adapt(shell('(sleep 2; cat "$1"; echo late >&2; exit 7) &'), SMALL)
        self.assertEqual((result, self.attempts()), ((0, SMALL, b"late\n"), ["pipe"]))

    def test_evidence_stops_the_work_that_is_waited_for(self):
        for evidence in ["echo Illegal seek >&2", 'cat "$1"', 'echo x > "$1"']:
            script = f'cat "$1"; [ -f "$1" ] && exit; setsid sleep 300 & (sleep 1.5; {evidence}) &'
            result = self.adapt(["-q", *shell(script)], SMALL)
            self.assertEqual((result, self.attempts()), ((0, SMALL, b""), ["pipe", "file"]))

    def test_a_signal_stops_the_work_that_is_waited_for(self):
        for attempt in ATTEMPTS.values():
            script = attempt + "; setsid sleep 300 & (sleep 1.5; touch ready; sleep 300) &"
            adapter = self.start(["-q", *shell(script)], stdin=subprocess.DEVNULL)
            self.wait_until(lambda: (self.folder / "ready").exists() or adapter.poll() is not None)
            adapter.terminate()
            self.assertEqual((self.finish(adapter), self.processes()), ((-15, b"", b""), []))
            (self.folder / "ready").unlink()

    def test_only_the_commands_own_processes_are_waited_for(self):
        """The shell's `>(cat)` is the adapter's child, has its errors, and ends only after it."""
        line = 'exec "$0" "$@" > >(cat)'
        command = ["bash", "-c", line, PROGRAM, "-q", *shell(f'{ATTEMPTS["file"]}; echo x; {DAEMONS[0]}')]
        result = subprocess.run(command, cwd=self.folder, input=SMALL, capture_output=True, timeout=PATIENCE)
        self.assertEqual((result.returncode, result.stdout, result.stderr), (0, b"x\n", KILLED))

    def test_the_rerun_still_writes_straight_to_a_terminal_or_a_file(self):
        script = ATTEMPTS["file"] + "; [ -t 1 ] && [ -f /dev/stderr ]"
        master, terminal = os.openpty()
        with open(master), open(terminal), open(self.folder / "log", "wb") as log:
            self.assertEqual(self.adapt(shell(script), SMALL, stdout=terminal, stderr=log)[0], 0)

    def test_a_closed_output_is_not_taken_for_nowhere(self):
        script = f'{ATTEMPTS["file"]}; {DAEMONS[0]} cat "$1" 2> /dev/null'
        result = self.adapt(["-q", *shell(script)], SMALL, preexec_fn=lambda: os.close(1))
        self.assertEqual(result, (1, b"", KILLED))

    def test_much_output_to_nowhere(self):
        script = ATTEMPTS["file"] + "; head -c 10000000 /dev/zero | tee /dev/stderr"
        nowhere = {"stdout": subprocess.DEVNULL, "stderr": subprocess.DEVNULL}
        self.assertEqual(self.adapt(shell(script), SMALL, **nowhere)[0], 0)


unittest.main()
