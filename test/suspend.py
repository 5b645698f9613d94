#!/usr/bin/env python3
"""Suspends real testers at random moments, and checks what the others can do meanwhile."""
import fcntl
import os
import random
import select
import signal
import subprocess
import time
from pathlib import Path

from helpers import PATIENCE, kill_started, shelf, start

WAITING = b"shelf: waiting for the shelf's lock, which a suspended tester may have\n"
GAVE_UP = b"shelf: gave up waiting for the shelf's lock\n"
NOT_COUNTED = b"shelf: the latest runs weren't counted, since the shelf's lock was busy\n"


def suspend(process):
    process.send_signal(signal.SIGSTOP)
    assert os.WIFSTOPPED(os.waitpid(process.pid, os.WUNTRACED)[1]), "a tester gave up"


def is_shelf_locked():
    with open("s/shelf.lock") as lock:
        try:
            fcntl.flock(lock, fcntl.LOCK_SH | fcntl.LOCK_NB)
            return False
        except BlockingIOError:
            return True


def suspend_with_lock(tester):
    """Suspends the tester until that catches it with the lock, and tries the readers each time."""
    for _ in range(1000):
        time.sleep(random.uniform(0, 0.02))
        suspend(tester)
        for reader in ["status", "checkpoints", "history", "check"]:
            shelf(reader)
        if is_shelf_locked():
            return
        tester.send_signal(signal.SIGCONT)
    raise AssertionError("the tester was never caught with the lock")


def offer_behind(tester, name):
    """Starts an offer of a new checkpoint, which has to wait for the suspended tester."""
    suspend_with_lock(tester)
    Path(name).write_text(name)
    offer = start("offer", "--run", "cat", name, stdout=subprocess.PIPE, stderr=subprocess.PIPE)
    time.sleep(0.3)
    assert offer.poll() is None and name not in shelf("checkpoints")
    return offer


def expect_admitted(offer):
    assert b"admitted" in offer.communicate(timeout=PATIENCE)[0] and offer.returncode == 0


shelf("init")
try:
    options = ["--run", "cat", "--turn", "2", "--for", "5m"]
    tester = start("explore", *options, stdout=subprocess.DEVNULL)
    for _ in range(10):
        suspend_with_lock(tester)
        tester.send_signal(signal.SIGCONT)

    offer = offer_behind(tester, "after-resuming")
    tester.send_signal(signal.SIGCONT)
    expect_admitted(offer)

    offer = offer_behind(tester, "after-killing")
    began = time.monotonic()
    hurried = start("explore", "--run", "cat", "--for", "2s", stderr=subprocess.PIPE)
    assert select.select([offer.stderr], [], [], PATIENCE)[0], "the offer waited in silence"
    assert offer.stderr.readline() == WAITING
    assert hurried.communicate(timeout=PATIENCE)[1] == WAITING + GAVE_UP and hurried.returncode == 1
    assert time.monotonic() - began >= 10 and is_shelf_locked() and offer.poll() is None
    tester.kill()
    expect_admitted(offer)
    assert "nobody is exploring" in shelf("status")
    shelf("check", "--run", "cat")

    # An explorer that's stopped while the lock is held ends in time, and leaves nothing behind.
    os.mkdir("scratch")
    simulator = "sh -c 'echo >> runs; echo a'"
    options = ["--run", simulator, "--turn", "1000000"]
    stopped = start("explore", *options, scratch="scratch", stderr=subprocess.PIPE)
    while not Path("runs").exists() or Path("runs").stat().st_size < 10:
        time.sleep(0.05)
    with open("s/shelf.lock") as lock:
        fcntl.flock(lock, fcntl.LOCK_EX)
        stopped.terminate()
        assert stopped.communicate(timeout=PATIENCE)[1] == NOT_COUNTED
    assert stopped.returncode == -signal.SIGTERM and os.listdir("scratch") == []
finally:
    kill_started()
