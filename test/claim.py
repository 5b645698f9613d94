#!/usr/bin/env python3
"""Runs real testers under `claim`, and checks how they end."""
import fcntl
import os
import shlex
import signal
import subprocess
import time
from concurrent.futures import ThreadPoolExecutor
from itertools import product

from helpers import PATIENCE, TesterFolder, start, wait_until

LEFT_RUNNING = "shelf: the tester left a process running, which was killed\n"

# The runtime prints this in a development build, such as `stet test` makes, and in no other.
DEVELOPMENT_NOTE = (
    "Exec: a child started with group: :tree exited, and the processes that it left running were "
    "killed. They may have had more output to write. (said once an hour)\n"
)


class Claim(TesterFolder):
    """Runs a shell script as the tester, with no terminal."""

    def __init__(self, script):
        super().__init__(script)
        self.process = start(
            *["claim", "--tester", "sh tester"],
            cwd=self.folder,
            scratch=str(self.scratch),
            stdout=subprocess.PIPE,
            stderr=subprocess.PIPE,
            text=True,
            start_new_session=True,
        )

    def wait_for(self, name):
        """Waits until the tester has made this file."""
        wait_until(lambda: (self.folder / name).exists())

    def finish(self):
        """Returns the exit code, the output and the errors, and checks that nothing is left."""
        output, errors = self.process.communicate(timeout=PATIENCE)
        expect(self.processes(), [])
        expect(os.listdir(self.scratch), [])
        assert not self.is_held()
        return self.process.returncode, output, errors.replace(DEVELOPMENT_NOTE, "")


def expect(found, expected):
    assert found == expected, f"expected {expected!r}, but got {found!r}"


expect(Claim("sleep 5 & exit 7").finish(), (7, "", LEFT_RUNNING))
expect(Claim("sleep 5 & kill -9 $$").finish(), (137, "", LEFT_RUNNING))

# However a tester ends, and whatever it leaves running, its code is passed on. Only 0 isn't.
ENDINGS = {"exit 0": 0, "exit 1": 1, "exit 127": 127, "exit 255": 255, "kill -TERM $$": 143}
LEFTOVERS = ["", "sleep 60 &", "(sleep 60 > /dev/null 2>&1 &)", "setsid sleep 60 &"]
for ending, code in ENDINGS.items():
    for leftover in LEFTOVERS:
        result = Claim(f"{leftover}\necho ran\n{ending}").finish()
        expect(result, (code or 1, "ran\n", LEFT_RUNNING) if leftover else (code, "ran\n", ""))

# The file is made once there's a `sleep` to get the signal.
claim = Claim("trap 'sleep 2; echo saved; exit' TERM; sh -c ': > ready; exec sleep 30' & wait")
claim.wait_for("ready")
claim.process.terminate()
expect(claim.finish(), (-signal.SIGTERM, "saved\n", ""))

# Each of these starts `work` in a different way. All but the first end at once when signaled.
LAUNCHES = ["exec work", "work & wait", "(work &); sleep 60", "setsid work & wait"]
SAVING = "trap 'sleep 2; echo saved; exit' TERM; sh -c ': > ready; exec sleep 60' & wait"
STUBBORN = "trap '' INT TERM HUP; : > ready; sleep 60"
CROWDED = "for n in $(seq 200); do setsid sleep 60 & done; " + STUBBORN  # It's slow to kill.


def start_work(launch, work):
    claim = Claim(f"export WORK={shlex.quote(work)}\n" + launch.replace("work", 'sh -c "$WORK"'))
    claim.wait_for("ready")
    return claim


def wait_for_release(claim):
    """Checks that the tester's processes are gone at the very moment that its claim ends."""
    with open(claim.folder / "s/claims/1") as held:
        fcntl.flock(held, fcntl.LOCK_SH)
        expect(claim.processes(), [])


def stop(launch, work, sent):
    claim = start_work(launch, work)
    began = time.monotonic()
    claim.process.send_signal(sent)
    wait_for_release(claim)
    expect(claim.finish(), (-sent, "saved\n" if work == SAVING else "", ""))
    taken = time.monotonic() - began
    assert taken >= (2 if work == SAVING else 5), f"{launch}, {work}, {sent}: it took {taken} s"


def kill(launch, kill_with):
    claim = start_work(launch, CROWDED)
    kill_with(claim.process.pid, signal.SIGKILL)
    wait_for_release(claim)
    claim.process.communicate(timeout=PATIENCE)


SIGNALS = [signal.SIGINT, signal.SIGTERM, signal.SIGHUP]
for sent in SIGNALS:
    signal.signal(sent, signal.SIG_DFL)  # One that's ignored here would be ignored by `claim`.
with ThreadPoolExecutor(8) as pool:
    list(pool.map(lambda case: stop(*case), product(LAUNCHES, [SAVING, STUBBORN], SIGNALS)))
for case in product(LAUNCHES, [os.kill, os.killpg]):
    kill(*case)
