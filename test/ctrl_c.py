#!/usr/bin/env python3
"""Interrupts the built program at a real terminal, both while it waits and while it works."""
import contextlib
import fcntl
import os
import re
import select
import signal
import subprocess
import tempfile
import termios
import time

PROGRAM = os.environ["PROGRAM"]


class Game:
    """A random game at a terminal of its own, which shows just what the game prints."""

    def __init__(self, days, stdin=None):
        def take_terminal():
            signal.signal(signal.SIGINT, signal.SIG_DFL)
            fcntl.ioctl(1, termios.TIOCSCTTY, 0)

        self.days, self.printed = days, ""
        self.keyboard, self.terminal = os.openpty()
        modes = termios.tcgetattr(self.terminal)
        modes[1] &= ~termios.OPOST
        modes[3] = modes[3] & ~termios.ECHO | termios.NOFLSH
        termios.tcsetattr(self.terminal, termios.TCSANOW, modes)
        self.process = subprocess.Popen(
            [PROGRAM, "--days", str(days)], stdin=stdin or self.terminal, stdout=self.terminal,
            stderr=self.terminal, start_new_session=True, preexec_fn=take_terminal)

    def __enter__(self):
        return self

    def __exit__(self, *_):
        self.process.kill()

    def type(self, keys):
        os.write(self.keyboard, keys.encode())

    def listen(self):
        assert select.select([self.keyboard], [], [], 30)[0], f"nothing came after: {self.printed}"
        self.printed += os.read(self.keyboard, 65536).decode()

    def wait_for_prompts(self, count):
        while count_prompts(self.printed) < count:
            self.listen()

    def check_ending(self, lines, seconds):
        """It ends by the signal, and prints what these lines and a quit would for its seed."""
        began = time.monotonic()
        os.close(self.terminal)
        with contextlib.suppress(OSError):  # That's how a terminal says that the game has gone.
            while True:
                self.listen()
        assert self.process.wait(30) == -signal.SIGINT, self.process.returncode
        assert time.monotonic() - began < seconds

        seed = re.search(r"use --seed (\d+)", self.printed)
        assert seed, f"no seed was told: {self.printed[-200:]}"
        typed = "".join(f"{line}\n" for line in [*lines(), "quit"])
        assert self.printed == subprocess.check_output(
            [PROGRAM, "--days", str(self.days), "--seed", seed[1]], input=typed, text=True, timeout=60)


def count_prompts(printed):
    return len(re.findall(r"What now\?\n|Type next for day \d+\.\n", printed))


for days, lines in [(1, []), (1, ["ask p", "try"]), (5, []), (5, ["submit m"]), (5, ["submit m", "next"])]:
    print("at the prompt after", lines, "of", days, "days")
    with Game(days) as game:
        game.type("".join(f"{line}\n" for line in lines))
        game.wait_for_prompts(len(lines) + 1)
        game.type("submit s\x03")
        game.check_ending(lambda: lines, seconds=1)

# The whole term would take several seconds. The answer in hand may take one before the game ends.
print("with a whole term's lines waiting")
term = ["submit m", "next"] * 30
with tempfile.TemporaryFile("w+") as script:
    print(*term, sep="\n", file=script, flush=True)
    script.seek(0)
    for stdin in [script, subprocess.PIPE]:
        with Game(30, stdin) as game:
            if game.process.stdin:
                os.write(game.process.stdin.fileno(), "\n".join(term).encode())
            game.wait_for_prompts(3)
            game.type("\x03")
            game.check_ending(lambda: term[:count_prompts(game.printed) - 1], seconds=2)
            assert "You slip away" in game.printed

# With the terminal held up, the game can't finish its answer until after the Ctrl-C.
for days, line in [(1, "submit m"), (1, "quit"), (2, "submit m"), (1, "try")]:
    print("during the answer to", line, "of", days, "days")
    with Game(days) as game:
        game.wait_for_prompts(1)
        termios.tcflow(game.terminal, termios.TCOOFF)
        game.type(f"{line}\n")
        time.sleep(1)
        game.process.send_signal(signal.SIGINT)
        termios.tcflow(game.terminal, termios.TCOON)
        game.check_ending(lambda: [line], seconds=2)

print("when nothing can be printed")
with Game(1) as game:
    game.wait_for_prompts(1)
    termios.tcflow(game.terminal, termios.TCOOFF)
    game.process.send_signal(signal.SIGINT)
    assert game.process.wait(4) == -signal.SIGINT
