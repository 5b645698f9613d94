#!/usr/bin/env python3
"""Runs real testers on one shelf while killing some, and checks the rules from the outside."""
import fcntl
import json
import random
import signal
import subprocess
import time
from hashlib import sha256
from pathlib import Path

from helpers import shelf, start

SIMULATOR = "cat"  # So an input is its own list of checkpoints, and there's always a new one.
SECONDS = 11


def start_tester():
    options = ["--run", SIMULATOR, "--turn", "10", "--for", "60s"]
    return start("explore", *options, stdout=subprocess.DEVNULL)


def reached(data):
    names = (line.strip(b" \t\r\f") for line in data.split(b"\n"))
    return {name.decode() for name in names if name}


def collection():
    with open("s/shelf.lock") as lock:
        fcntl.flock(lock, fcntl.LOCK_SH)
        files = [file for file in Path("s/inputs").iterdir() if file.name.isdigit()]
        # A killed tester may have saved an input, and not yet the record that admits it.
        admitted = [file for file in files if Path(f"s/records/{file.name}.json").exists()]
        return {int(file.name): file.read_bytes() for file in admitted}


def smallest_sizes(inputs):
    sizes = {}
    for data in inputs.values():
        for name in reached(data):
            sizes[name] = min(sizes.get(name, len(data)), len(data))
    return sizes


shelf("init")
Path("seed").write_text("".join(f"{word}\n\n\n" for word in "abcdefghijkl"))
shelf("offer", "--run", SIMULATOR, "seed")

testers = [start_tester() for _ in range(6)]
try:
    sizes, history, deadline = {}, {}, time.monotonic() + SECONDS
    while time.monotonic() < deadline:
        time.sleep(0.1)
        victim = testers.pop(random.randrange(len(testers)))
        assert victim.poll() is None, "a tester gave up"
        victim.kill()
        victim.wait()
        testers.append(start_tester())

        before, sizes = sizes, smallest_sizes(collection())
        for name, size in before.items():
            assert name in sizes and sizes[name] <= size, f"{name!r} was lost or grew"

        # Readers take no lock, and mustn't mistake a step that's under way for damage.
        shelf("check")
        shelf("status")
        for file in Path("s/records").glob("[0-9]*.json"):
            if file not in history:
                history[file] = file.read_bytes()
finally:
    for tester in testers:
        tester.terminate()
    codes = [tester.wait() for tester in testers]

assert all(code == -signal.SIGTERM for code in codes), codes
assert "nobody is exploring" in shelf("status")
shelf("offer", "--run", SIMULATOR, "seed")  # Any writer clears away what the kills left.
assert all(file.read_bytes() == saved for file, saved in history.items()), "a record was rewritten"

# Replay the records by the spec's words.
records = sorted(Path("s/records").glob("[0-9]*.json"))
checksums = [f"{sha256(file.read_bytes()).hexdigest()}  records/{file.name}" for file in records]
assert Path("s/records.sha256").read_text().splitlines() == checksums
first, holder, size_of = {}, {}, {}
for number, file in enumerate(records, 1):
    record = json.loads(file.read_text())
    assert int(file.stem) == number and record["gained"]
    assert number == 1 or record["input"]["parent"] < number
    size_of[number] = record["input"]["size"]
    for name in record["gained"]:
        assert name not in holder or size_of[number] < size_of[holder[name]]
        first.setdefault(name, number)
        holder[name] = number

inputs = collection()
assert set(inputs) == set(holder.values()) and len(inputs) < len(records)
assert smallest_sizes(inputs) == {name: size_of[number] for name, number in holder.items()}
assert all(name in reached(inputs[number]) for name, number in holder.items())

rows = [row.split() for row in shelf("checkpoints").split("\n")[1:-1]]
listed = sorted((int(row[2]), int(row[3])) for row in rows)
assert listed == sorted((first[name], holder[name]) for name in holder)
print(f"{len(records)} admitted, {len(inputs)} kept, {len(holder)} checkpoints")
