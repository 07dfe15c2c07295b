"""Runs the built adapter, and checks after each test that it left no file or process behind."""

import ctypes
import errno
import os
import platform
import random
import reprlib
import resource
import signal
import struct
import subprocess
import tempfile
import time
import unittest
from concurrent.futures import ThreadPoolExecutor
from pathlib import Path

PROGRAM = os.environ["PROGRAM"]
PATIENCE = 40  # Seconds. Only a hang should reach this, even on a slow machine.
STOP_SIGNALS = [signal.Signals["SIG" + name] for name in "INT TERM HUP QUIT XCPU USR1 USR2".split()]
CALLS = {
    "x86_64": {"fanotify_init": 300, "kill": 62, "ptrace": 101, "seccomp": 317},
    "aarch64": {"fanotify_init": 262, "kill": 129, "ptrace": 117, "seccomp": 277},
}

SMALL = b"elevation 1\nelevation 2\n"  # This fits in a pipe's buffer.
LARGE = random.Random(1).randbytes(3_000_017)  # This doesn't.
POINTS = b"10\n20\n30\n"

# A script that ends with this reads nothing from a pipe, and so is rerun.
NEEDS_A_FILE = '; [ -f "$1" ] && cat "$1"'


def rerun_notice(reason):
    return f"pipe-it-anyway: {reason}; rerunning with a file\n".encode()


EARLY = rerun_notice("the command quit without reading all of the input")
COMPLAINED = rerun_notice("the command complained about seeking")
SEEKED = rerun_notice("the command tried to seek in the pipe")
REOPENED = rerun_notice("the command opened the pipe again")
WANTS_TO_WRITE = rerun_notice("the command opened the pipe for writing")
MOVED = rerun_notice("the command moved or linked its input")
LOST = rerun_notice("the system lost track of how the pipe was used")
KILLED = b"pipe-it-anyway: killed processes that the command left running\n"

# What a path can have that gets it set aside.
OLDER = "something older than the command"
RESULT = "a result of the command"


def kept_notice(path, valuable, kept):
    return f"pipe-it-anyway: {path} has {valuable}; moved it to {kept}\n".encode()


def shell(script):
    """A command that has the file name in $1. It notes the kind of each file that it's given."""
    note = 'if [ -p "$1" ]; then echo pipe; else echo file; fi >> attempts\n'
    return ["sh", "-c", note + script, "sh", "{}"]


def python(script):
    """Like `shell`, with the file name in `path`."""
    prelude = "import os, sys, time\npath = sys.argv[1]\n"
    return shell('exec python3 -c "$2" "$1"') + [prelude + script]


def restore_signals():
    """A test that's run in the background or under nohup inherits these as ignored."""
    for number in STOP_SIGNALS:
        signal.signal(number, signal.SIG_DFL)
    resource.setrlimit(resource.RLIMIT_CORE, (0, 0))  # SIGQUIT and SIGXCPU would dump core.


def obey_permissions():
    """Gives up root's right to ignore a file's mode, so that modes bind as they do for any user."""
    restore_signals()
    if os.geteuid() == 0:
        drop_from_bounding_set, dac_override, dac_read_search, fowner = 24, 1, 2, 3
        for capability in [dac_override, dac_read_search, fowner]:
            assert ctypes.CDLL(None).prctl(drop_from_bounding_set, capability, 0, 0, 0) == 0


def without_the_right_to_trace():
    """Root could otherwise see the descriptors of every process."""
    restore_signals()
    drop_from_bounding_set, sys_ptrace = 24, 19
    if os.geteuid() == 0:
        assert ctypes.CDLL(None).prctl(drop_from_bounding_set, sys_ptrace, 0, 0, 0) == 0


def refuse(name):
    """Makes one system call fail from here on, as a container may."""
    restore_signals()
    number = CALLS[platform.machine()][name]
    steps = [(0x20, 0, 0, 0), (0x15, 0, 1, number), (6, 0, 0, 0x50000 | errno.EPERM), (6, 0, 0, 0x7FFF0000)]
    code = ctypes.create_string_buffer(b"".join(struct.pack("HBBI", *step) for step in steps))
    libc, no_new_privileges, set_seccomp = ctypes.CDLL(None), 38, 22
    assert libc.prctl(no_new_privileges, 1, 0, 0, 0) == 0
    assert libc.prctl(set_seccomp, 2, struct.pack("HP", len(steps), ctypes.addressof(code)), 0, 0) == 0


def limit_files(size):
    """Returns a `preexec_fn` under which no write can make a file larger, however briefly."""

    def prepare():
        restore_signals()
        resource.setrlimit(resource.RLIMIT_FSIZE, (size, size))

    return prepare


def peak_memory_kb(process):
    with open(f"/proc/{process.pid}/status") as status:
        return next(int(line.split()[1]) for line in status if line.startswith("VmHWM"))


def wait_for_file_clock():
    """A file that's made in the same tick of that clock as another doesn't show as older."""
    time.sleep(0.03)


def describe(case):
    """A case as it's shown when it fails, without the middle of a large input."""
    brief = reprlib.Repr()
    brief.maxstring = 400
    return brief.repr(case)


def has_fanotify():
    report_fid = 0x200
    descriptor = ctypes.CDLL(None).fanotify_init(report_fid, os.O_RDONLY)
    if descriptor >= 0:
        os.close(descriptor)
    return descriptor >= 0


class AdapterTest(unittest.TestCase):
    def setUp(self):
        self.folder = Path(tempfile.mkdtemp(dir=os.getcwd()))
        self.scratch = self.folder / "scratch"
        self.scratch.mkdir()

    def tearDown(self):
        survivors = self.processes()
        for pid in survivors:
            os.kill(pid, signal.SIGKILL)
        self.assertEqual(survivors, [])
        self.assertEqual(os.listdir(self.scratch), [])

    def processes(self):
        """The running processes that this test started, which all have its TMPDIR."""
        variable = b"TMPDIR=" + bytes(self.scratch)
        found = []
        for pid in filter(str.isdigit, os.listdir("/proc")):
            try:
                if variable in Path(f"/proc/{pid}/environ").read_bytes().split(b"\0"):
                    found.append(int(pid))
            except OSError:
                pass  # It has exited, or is another user's.
        return found

    def start(self, arguments, launcher=(), **options):
        defaults = {
            "stdin": subprocess.PIPE,
            "stdout": subprocess.PIPE,
            "stderr": subprocess.PIPE,
            "bufsize": 0,
            "preexec_fn": restore_signals,
            "cwd": self.folder,
            "env": {**os.environ, "TMPDIR": str(self.scratch), "LC_ALL": "C"},
        }
        return subprocess.Popen([*launcher, PROGRAM, *arguments], **{**defaults, **options})

    def finish(self, adapter, data=None):
        """Sends the last of the input, and returns the exit code, the output and the errors."""
        output, errors = adapter.communicate(data, timeout=PATIENCE)
        return adapter.returncode, output, errors

    def adapt(self, arguments, data, **options):
        (self.folder / "attempts").unlink(missing_ok=True)
        return self.finish(self.start(arguments, **options), data)

    def attempts(self, folder=None):
        return ((folder or self.folder) / "attempts").read_text().split()

    def expect(self, command, data, output, notice=b"", code=0, **options):
        """Checks that a `shell` or `python` command streams, or else is rerun with this notice."""
        self.assertEqual(self.adapt(command, data, **options), (code, output, notice))
        self.assertEqual(self.attempts(), ["pipe", "file"] if notice else ["pipe"])

    def wait_until(self, condition):
        deadline = time.monotonic() + PATIENCE
        while not condition():
            self.assertLess(time.monotonic(), deadline)
            time.sleep(0.01)

    def wait_for_file(self, name):
        self.wait_until((self.folder / name).exists)

    def new_folder(self):
        """A working folder for a case that runs beside others."""
        return Path(tempfile.mkdtemp(dir=self.folder))

    def check_in_parallel(self, check, cases, at_once):
        """Calls `check(*case)` for each of the cases, and reports each as a subtest."""
        with ThreadPoolExecutor(at_once) as pool:
            runs = [(case, pool.submit(check, *case)) for case in cases]
        for case, run in runs:
            with self.subTest(case=describe(case)):
                run.result()

    def compile(self, source, program):
        """Builds one of the C files in test/ as `program`, in the working folder."""
        flags = ["-O2", "-static", "-pthread", "-o", self.folder / program]
        subprocess.run(["cc", *flags, Path(__file__).with_name(source)], check=True)

    def need_creation_times(self):
        if subprocess.check_output(["stat", "-c", "%W", self.folder]) == b"0\n":
            self.skipTest("this file system has no creation times")

    def take_kept_folder(self, valuable):
        """Moves the folder that the adapter set aside out of $TMPDIR. Returns the notice that it
        should have given, and where the folder is now."""
        [kept] = self.scratch.iterdir()
        self.assertEqual(kept.suffix, ".kept")
        notice = kept_notice(f'"{kept.with_suffix("")}"', valuable, f'"{kept}"')  # Its ~ gets it quoted.
        return notice, kept.rename(self.folder / kept.name)
