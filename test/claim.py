#!/usr/bin/env python3
"""Runs real testers under `claim`, and checks how they end."""
import os
import subprocess
import tempfile
from pathlib import Path

PROGRAM = os.environ["PROGRAM"]
PATIENCE = 30  # Seconds.
LEFT_RUNNING = "shelf: the tester left a process running, which was killed\n"


class Claim:
    """Runs a shell script as the tester, in a new folder that has a shelf of its own."""

    def __init__(self, script):
        self.folder = Path(tempfile.mkdtemp(dir=".")).resolve()
        (self.folder / "scratch").mkdir()
        (self.folder / "tester").write_text(script)
        self.shelf("init")
        self.shelf("offer", "--run", "echo a", "tester")
        self.process = subprocess.Popen(
            [PROGRAM, "s", "claim", "--tester", "sh tester"],
            cwd=self.folder,
            env={**os.environ, "TMPDIR": str(self.folder / "scratch")},
            stdout=subprocess.PIPE,
            stderr=subprocess.PIPE,
            text=True,
            start_new_session=True,
        )

    def shelf(self, *arguments):
        command = [PROGRAM, "s", *arguments]
        return subprocess.check_output(command, cwd=self.folder, text=True, timeout=PATIENCE)

    def finish(self):
        """Returns the exit code, the output and the errors."""
        output, errors = self.process.communicate(timeout=PATIENCE)
        return self.process.returncode, output, errors


def expect(found, expected):
    assert found == expected, f"expected {expected!r}, but got {found!r}"


expect(Claim("sleep 5 & exit 7").finish(), (7, "", LEFT_RUNNING))
expect(Claim("sleep 5 & kill -9 $$").finish(), (137, "", LEFT_RUNNING))
