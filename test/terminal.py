#!/usr/bin/env python3
"""Types `claim` at a shell with job control, on a real terminal."""
import os
import select
import signal
import subprocess
import tempfile
from pathlib import Path

PROGRAM = os.environ["PROGRAM"]
PATIENCE = 30  # Seconds.
PROMPT = "prompt> "
CLAIM = '"$PROGRAM" s claim --tester "sh tester"'


class Terminal:
    """Has an interactive shell, in a new folder with a shelf and the given script as `tester`."""

    def __init__(self, script):
        self.folder = Path(tempfile.mkdtemp(dir=".")).resolve()
        (self.folder / "scratch").mkdir()
        (self.folder / "tester").write_text(script)
        self.shelf("init")
        self.shelf("offer", "--run", "echo a", "tester")
        self.unread = ""
        self.shell, self.keyboard = os.forkpty()
        if self.shell == 0:
            for sent in [signal.SIGINT, signal.SIGQUIT, signal.SIGHUP, signal.SIGPIPE]:
                signal.signal(sent, signal.SIG_DFL)
            os.chdir(self.folder)
            scratch = str(self.folder / "scratch")
            env = {**os.environ, "PS1": PROMPT, "ENV": "", "TERM": "xterm", "TMPDIR": scratch}
            os.execvpe("sh", ["sh", "-i"], env)
        self.expect(PROMPT)

    def __enter__(self):
        return self

    def __exit__(self, *_):
        os.kill(self.shell, signal.SIGKILL)
        os.waitpid(self.shell, 0)
        os.close(self.keyboard)

    def shelf(self, *arguments):
        command = [PROGRAM, "s", *arguments]
        return subprocess.check_output(command, cwd=self.folder, text=True, timeout=PATIENCE)

    def type(self, keys):
        os.write(self.keyboard, keys.encode())

    def expect(self, text):
        """Waits for the text to be shown, and returns what came before it."""
        while text not in self.unread:
            is_ready = select.select([self.keyboard], [], [], PATIENCE)[0]
            assert is_ready, f"expected {text!r}, but got {self.unread!r}"
            self.unread += os.read(self.keyboard, 4096).decode(errors="replace")
        before, self.unread = self.unread.split(text, 1)
        return before

    def expect_exit(self, code):
        """Waits for the shell's prompt, and checks the last command's exit code."""
        shown = self.expect(PROMPT)
        self.type("echo code=$?\n")
        answer = self.expect(PROMPT)
        assert f"code={code}\r" in answer, f"expected {code}, but got {shown + answer!r}"
        return shown


PROMPTING = 'echo "name?"; read answer < /dev/tty; echo "got $answer"; exit 7'

with Terminal(PROMPTING) as terminal:
    terminal.type(CLAIM + "\n")
    terminal.expect("name?")
    terminal.type("ann\n")
    terminal.expect("got ann")
    terminal.expect_exit(7)

with Terminal("echo hello") as terminal:
    terminal.type(f"stty tostop; {CLAIM}\n")
    terminal.expect("hello")
    terminal.expect_exit(0)
