#!/usr/bin/env python3
"""Types `claim` at a shell with job control, on a real terminal."""
import os
import select
import signal
import time
from concurrent.futures import ProcessPoolExecutor
from multiprocessing import get_context

from helpers import PATIENCE, TesterFolder, wait_until

PROMPT = "prompt> "
CLAIM = '"$PROGRAM" s claim --tester "sh tester"'


class Terminal(TesterFolder):
    """Has an interactive shell in the tester's folder."""

    def __init__(self, script):
        super().__init__(script)
        self.unread = ""
        self.shell, self.keyboard = os.forkpty()
        if self.shell == 0:
            for sent in [signal.SIGINT, signal.SIGQUIT, signal.SIGHUP, signal.SIGPIPE]:
                signal.signal(sent, signal.SIG_DFL)
            os.chdir(self.folder)
            scratch = str(self.scratch)
            env = {**os.environ, "PS1": PROMPT, "ENV": "", "TERM": "xterm", "TMPDIR": scratch}
            os.execvpe("sh", ["sh", "-i"], env)
        self.expect(PROMPT)

    def __enter__(self):
        return self

    def __exit__(self, *_):
        os.kill(self.shell, signal.SIGKILL)
        os.waitpid(self.shell, 0)
        os.close(self.keyboard)

    def type(self, keys):
        os.write(self.keyboard, keys.encode())

    def expect(self, text):
        """Waits for the text to be shown, and returns what came before it."""
        while text not in self.unread:
            is_ready = select.select([self.keyboard], [], [], PATIENCE)[0]
            assert is_ready, f"expected {text!r}, but got {self.unread!r}"
            self.unread += os.read(self.keyboard, 4096).decode(errors="replace")
        before, self.unread = self.unread.split(text, 1)
        return before

    def expect_exit(self, code):
        """Waits for the shell's prompt, and checks the last command's exit code."""
        shown = self.expect(PROMPT)
        self.type("echo code=$?\n")
        answer = self.expect(PROMPT)
        assert f"code={code}\r" in answer, f"expected {code}, but got {shown + answer!r}"
        return shown

    def expect_nothing_left(self):
        wait_until(lambda: not self.is_held())
        assert self.processes() == [] and os.listdir(self.scratch) == []


PROMPTING = 'echo "name?"; read answer < /dev/tty; echo "got $answer"; exit 7'
ASKS = "read answer < /dev/tty; "
SCREEN = """python3 -c '
import curses
def ask(screen):
    screen.addstr("name?")
    return screen.getstr().decode()
print("got", curses.wrapper(ask))' < /dev/tty; exit 7"""
IN_FOREGROUND = "python3 -c 'import os; exit(os.tcgetpgrp(1) != os.getpgrp())'"

# The ways to run `claim` in the foreground. Each gives its exit code.
IN_SCRIPT = f"sh -c '{CLAIM}; exit $?'"
PIPED = f"{{ {CLAIM}; echo $? > code; }} | cat; (exit $(cat code))"
JOBS = [CLAIM, f"{CLAIM} > /dev/tty 2> /dev/null < /dev/null", IN_SCRIPT, PIPED]


def answer(script, job):
    with Terminal(script) as terminal:
        terminal.type(job + "\n")
        terminal.expect("name?")
        terminal.type("ann\n")
        terminal.expect("got ann")
        terminal.expect_exit(7)
        terminal.expect_nothing_left()


def finish(script, job, code, shown):
    """With tostop, nothing can be shown except by whoever has the terminal."""
    with Terminal(script) as terminal:
        terminal.type(f"stty tostop; {job}\n")
        assert shown in terminal.expect_exit(code)
        terminal.expect_nothing_left()


def start(terminal, job):
    """Starts a tester that runs `sleep`, and answers it if it asks."""
    terminal.type(job + "\n")
    if ASKS in (terminal.folder / "tester").read_text():
        terminal.type("ann\n")
    wait_until(lambda: ("sleep", "S") in terminal.processes())


def pause(script, job):
    with Terminal(script) as terminal:
        start(terminal, job)
        for resume in ["fg\n", "bg; fg\n", "fg\n"]:
            terminal.type("\x1a")
            terminal.expect(PROMPT)
            wait_until(lambda: ("sleep", "T") in terminal.processes())
            assert terminal.is_held()
            terminal.type(resume)
            wait_until(lambda: ("sleep", "S") in terminal.processes())
            wait_until(lambda: os.tcgetpgrp(terminal.keyboard) != terminal.shell)
            time.sleep(0.5)  # The shell's SIGCONT would cancel a Ctrl-Z that came before it.
        terminal.type("\x03")
        terminal.expect_nothing_left()


def stop_itself(arguments):
    """A screen that reads Ctrl-Z as a key does this."""
    with Terminal(f"kill {arguments}; {PROMPTING}") as terminal:
        terminal.type(CLAIM + "\n")
        terminal.expect_exit(148)
        terminal.type("fg\nann\n")
        terminal.expect("got ann")
        terminal.expect_exit(7)


def pause_at_prompt():
    """In the background, the job stops again for the terminal, as it does by hand."""
    with Terminal(PROMPTING) as terminal:
        terminal.type(CLAIM + "\n")
        terminal.expect("name?")
        terminal.type("\x1a")
        terminal.expect_exit(148)
        terminal.type("bg; until jobs > jobs; grep -q Stopped jobs; do sleep 0.1; done\n")
        terminal.expect_exit(0)
        terminal.type("fg\nann\n")
        terminal.expect("got ann")
        terminal.expect_exit(7)


def terminate_while_paused(script):
    """This is what bash does for `kill %1`."""
    with Terminal(f"trap 'sleep 1; : > saved; exit' TERM; {script}") as terminal:
        terminal.type(CLAIM + "\n")
        terminal.expect("name?")
        terminal.type("\x1a")
        terminal.expect_exit(148)
        terminal.type("kill %1; kill -CONT %1\n")
        terminal.expect_nothing_left()
        assert (terminal.folder / "saved").exists()


def interrupt(asks, job, is_stubborn):
    """The shell that starts the work ends at once, and a script around `claim` doesn't go on."""
    trap = "" if is_stubborn else "sleep 2; echo >> saved; exit"
    work = f"trap '{trap}' INT TERM; sleep 60"
    with Terminal(asks + "env --default-signal=INT sh work & wait") as terminal:
        (terminal.folder / "work").write_text(work)
        start(terminal, job.replace("exit $?", "touch went-on"))
        began = time.monotonic()
        terminal.type("\x03")
        terminal.expect_nothing_left()
        assert time.monotonic() - began >= (5 if is_stubborn else 2)
        assert is_stubborn or (terminal.folder / "saved").read_text() == "\n"
        assert not (terminal.folder / "went-on").exists()
        terminal.type("echo still $((1 + 1))\n")
        terminal.expect("still 2")


def end_abruptly(how):
    with Terminal(ASKS + "trap '' HUP TERM; setsid sleep 60 & sleep 60") as terminal:
        start(terminal, f"sh -c 'echo $$ > pid; exec {CLAIM}'")
        claim = int((terminal.folder / "pid").read_text())
        if how == "hang up":
            os.kill(terminal.shell, signal.SIGKILL)
        else:
            os.killpg(claim, how)
        wait_until(lambda: not terminal.is_held())
        assert terminal.processes() == []


def share_with_script():
    """A script keeps the terminal unless the tester asks for it, and then gets it back."""
    reader = "read line; echo \"read $line\""
    with Terminal("sleep 60") as terminal:
        start(terminal, f"sh -c '{CLAIM} & {reader}; kill $!; wait'")
        terminal.type("bo\n")
        terminal.expect("read bo")
        terminal.expect_nothing_left()
    with Terminal(PROMPTING) as terminal:
        terminal.type(f"sh -c '{CLAIM}; {reader}'\n")
        terminal.expect("name?")
        terminal.type("ann\nbo\n")
        terminal.expect("got ann")
        terminal.expect("read bo")


def refuse(job):
    """Here `claim` can't be given the terminal, and can't stop as a job of its own."""
    with Terminal("sleep 1; " + PROMPTING) as terminal:
        terminal.type(job + "\n")
        terminal.expect("shelf: the tester needs the terminal, so run claim in the foreground")
        terminal.expect_nothing_left()


PAUSED = ["sleep 60", ASKS + "sleep 60", "exec timeout 60 sleep 60"]
CASES = [
    *[(answer, script, job) for script in [PROMPTING, SCREEN] for job in JOBS[:3]],
    (answer, PROMPTING, PIPED),
    (finish, IN_FOREGROUND, CLAIM, 0, ""),
    *[
        (finish, script, job, code, shown)
        for job in [CLAIM, IN_SCRIPT]
        for script, code, shown in [
            ("echo hello; (sleep 0 &); sleep 0.5", 0, "hello"),
            ("sleep 60 & echo hello", 1, "left a process running"),
            ("sleep 60 & kill -9 $$", 137, "left a process running"),
        ]
    ],
    (finish, "", CLAIM.replace("sh tester", "./absent"), 1, "can't run"),
    *[(pause, script, job) for script in PAUSED for job in [CLAIM, IN_SCRIPT]],
    (pause_at_prompt,),
    *[(terminate_while_paused, script) for script in [PROMPTING, "sleep 60 & echo 'name?'; wait"]],
    *[
        (interrupt, asks, job, is_stubborn)
        for asks in ["", ASKS]
        for job in [CLAIM, IN_SCRIPT]
        for is_stubborn in [False, True]
    ],
    *[(stop_itself, command) for command in ["-STOP $$", "-STOP 0", "-TSTP $$", "-TSTP 0"]],
    *[(end_abruptly, how) for how in [signal.SIGKILL, signal.SIGTERM, "hang up"]],
    (share_with_script,),
    *[(refuse, job) for job in [f"{IN_SCRIPT} &", f"({CLAIM} &)"]],
]


def try_case(index):
    check, *arguments = CASES[index]
    try:
        check(*arguments)
    except AssertionError as failure:
        raise AssertionError(f"{check.__name__}{arguments}: {failure}") from failure


with ProcessPoolExecutor(6, get_context("fork")) as pool:
    list(pool.map(try_case, range(len(CASES))))
