#!/usr/bin/env python3
"""Keeps changing the simulator, and rechecks while testers go on and another recheck is killed."""
import os
import random
import re
import signal
import subprocess
import time
from pathlib import Path

from helpers import kill_started, shelf, start

TIME_TO_END = 60  # Seconds.
CAPTURED = {"stdout": subprocess.PIPE, "stderr": subprocess.PIPE, "text": True}
os.environ["LC_ALL"] = "C"  # So the simulator's ranges of letters are those of ASCII.


def checkpoints():
    """Returns each checkpoint's first input, its holder and whether it's stale."""
    rows = [row.split() for row in shelf("checkpoints").splitlines()[1:]]
    return {row[5]: (int(row[2]), int(row[3]), row[4] == "stale") for row in rows}


def files(folder):
    return {file.name: file.read_bytes() for file in Path("s", folder).glob("[0-9]*")}


def change_simulator(pattern):
    # It reaches each letter that matches, and fails if there are none.
    simulator = f"grep -ao {pattern}"
    before, records = checkpoints(), files("records")
    options = ["--run", simulator, "--turn", "10", "--for", "2m"]
    testers = [start("explore", *options, **CAPTURED) for _ in range(3)]
    victim, *rechecks = [start("recheck", "--run", simulator, **CAPTURED) for _ in range(3)]
    time.sleep(random.uniform(0, 0.3))
    victim.kill()
    while any(recheck.poll() is None for recheck in rechecks):
        shelf("check")  # It mustn't mistake a step that's under way for damage.

    for recheck in rechecks:
        output, errors = recheck.communicate(timeout=TIME_TO_END)
        failed = re.findall(r"^input (\d+): the command failed", output, re.MULTILINE)
        assert errors == "" and recheck.returncode == (1 if failed else 0), errors
        assert all(Path(f"s/failures/input-{number}").exists() for number in failed)

    time.sleep(0.2)
    for tester in testers:
        tester.terminate()
        errors = tester.communicate(timeout=TIME_TO_END)[1]
        assert tester.returncode == -signal.SIGTERM, errors

    shelf("claim", "--tester", "true")  # Any writer clears away what the kill left.
    after = checkpoints()
    inputs = {int(name): data for name, data in files("inputs").items()}
    assert records.items() <= files("records").items(), "a record was rewritten"
    assert all(after[name][0] == first for name, (first, _, _) in before.items()), "a credit moved"
    assert set(inputs) == {holder for _, holder, _ in after.values()}

    smallest = {}
    for number in sorted(inputs, key=lambda number: (len(inputs[number]), number)):
        for name in re.findall(pattern.encode(), inputs[number]):
            smallest.setdefault(name.decode(), number)
    assert smallest == {name: holder for name, (_, holder, stale) in after.items() if not stale}
    shelf("check", "--run", simulator)


shelf("init")
Path("seed").write_text("the quick brown fox jumps over the lazy dog")
shelf("offer", "--run", "grep -ao [a-m]", "seed")
try:
    for letters in ["b-m", "h-t", "n-zA-F", "b-fn-p", "A-Zb-c", "b-z", "x-zM-Z"]:
        change_simulator(f"[a{letters}]")  # So some input always reaches something.
finally:
    kill_started()

print(shelf("status"), end="")
