"""What the Python scripts here share. Each runs in an empty folder, and names its shelf s."""
import os
import subprocess
import tempfile
import time
from contextlib import suppress
from pathlib import Path

PROGRAM = os.environ["PROGRAM"]
PATIENCE = 30  # Seconds. Whatever takes longer than this is taken to be stuck.

_started = []


def shelf(*arguments, folder="."):
    """Runs a command that has to succeed, and returns its output."""
    command = [PROGRAM, "s", *arguments]
    return subprocess.check_output(command, cwd=folder, text=True, timeout=PATIENCE)


def start(*arguments, scratch=None, **options):
    """Starts a command in the background. The options are those of Popen."""
    # A killed command leaves its scratch folder behind, so that goes in this script's folder.
    env = {**os.environ, "TMPDIR": scratch or os.getcwd()}
    process = subprocess.Popen([PROGRAM, "s", *arguments], env=env, **options)
    _started.append(process)
    return process


def kill_started():
    for process in _started:
        process.kill()
        process.wait()


def wait_until(condition):
    deadline = time.monotonic() + PATIENCE
    while not condition():
        assert time.monotonic() < deadline, "it didn't happen in time"
        time.sleep(0.02)


class TesterFolder:
    """A new folder for trying `claim`. It has a shelf of one input, the given shell script as
    `tester`, and `scratch` for `claim` to use as its temporary folder."""

    def __init__(self, script):
        self.folder = Path(tempfile.mkdtemp(dir=".")).resolve()
        self.scratch = self.folder / "scratch"
        self.scratch.mkdir()
        (self.folder / "tester").write_text(script)
        shelf("init", folder=self.folder)
        shelf("offer", "--run", "echo a", "tester", folder=self.folder)

    def is_held(self):
        return "nobody is exploring" not in shelf("status", folder=self.folder)

    def processes(self):
        """Returns the name and state of the tester's processes, known by their variables."""
        marks = {b"SHELF_PARENT=1", b"TMPDIR=" + bytes(self.scratch)}
        found = []
        for pid in filter(str.isdigit, os.listdir("/proc")):
            with suppress(OSError):
                if marks <= set(Path(f"/proc/{pid}/environ").read_bytes().split(b"\0")):
                    _, name, state = Path(f"/proc/{pid}/stat").read_text().split()[:3]
                    found.append((name.strip("()"), state))
        return found
