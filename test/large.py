#!/usr/bin/env python3
"""Edits, reorders, marks and exports drafts far larger than real ones, in the built program."""
import fcntl
import os
import pty
import re
import select
import struct
import termios
import time

PATIENCE_SECONDS = 120
ROWS, COLUMNS = 24, 80


def draft(count, citation_of):
    claims = ["1. A [clamp] with a [part 1]."]
    for n in range(2, count + 1):
        claims.append(
            f"{n}. The [clamp] of {citation_of(n)}, wherein a [part {n}] and a [pin {n}] hold"
            f" the [part 1], the [pin {n}] passing through the [part {n}]."
        )
    return "\n\n".join(claims) + "\n"


class Screen:
    """What the program has drawn. It sends only the cells that change, so the bytes of a word that
    is on the screen may never have come together. Every character here is one cell wide."""

    END_OF_FRAME = b"\x1b[?2026l"

    def __init__(self):
        self.cells = [[" "] * COLUMNS for _ in range(ROWS)]
        self.row = self.column = 0
        self.unfinished = b""

    def text(self):
        return "\n".join("".join(row) for row in self.cells)

    def push(self, output):
        frames, _, self.unfinished = (self.unfinished + output).rpartition(self.END_OF_FRAME)
        for code, char in re.findall(r"\x1b\[([?\d;]*[A-Za-z])|(.)", frames.decode(), re.DOTALL):
            if char.isprintable() and not code:
                self.cells[self.row][self.column] = char
                self.column += 1
            elif code.endswith("H"):
                self.row, self.column = (int(n) - 1 for n in code[:-1].split(";"))
            elif code == "2K":
                self.cells[self.row] = [" "] * COLUMNS
            elif code == "2J":
                self.cells = [[" "] * COLUMNS for _ in range(ROWS)]
            else:  # Styles and modes change no text.
                assert code.endswith(("m", "h", "l")), f"can't draw {code or char!r}"


class Editor:
    """The built program, on a terminal of its own, with these contents in large.txt."""

    def __init__(self, contents):
        with open("large.txt", "w") as file:
            file.write(contents)
        self.screen = Screen()
        self.pid, self.terminal = pty.fork()
        if self.pid == 0:
            fcntl.ioctl(0, termios.TIOCSWINSZ, struct.pack("HHHH", ROWS, COLUMNS, 0, 0))
            os.execve(os.environ["PROGRAM"], ["claims", "large.txt"], {"TERM": "xterm"})

    def press(self, keys):
        os.write(self.terminal, keys.encode())

    def wait_for(self, text):
        started = time.monotonic()
        while text not in self.screen.text():
            has_output = select.select([self.terminal], [], [], PATIENCE_SECONDS)[0]
            assert has_output, f"no {text!r} on the screen:\n{self.screen.text()}"
            self.screen.push(os.read(self.terminal, 1 << 16))
        return time.monotonic() - started

    def export_and_quit(self):
        self.press("e")
        self.wait_for("Exported")
        self.press("q")
        try:
            while os.read(self.terminal, 1 << 16):
                pass
        except OSError:  # The program has closed the terminal.
            pass
        assert os.waitpid(self.pid, 0)[1] == 0
        with open("claim-tree.txt") as file:
            return file.read()


def check(name, count, citation_of, gaps_after_move):
    editor = Editor(draft(count, citation_of))
    editor.wait_for(f"{count:,} claims, no gaps")
    typed = " the [lost]"
    editor.press(f"\x1b[F\r{typed}\r")
    seconds = editor.wait_for("'the lost'")
    editor.press("-")
    editor.wait_for(f"Gaps in claim {count - 1} ")
    exported = editor.export_and_quit()
    assert exported.count("'the lost' hasn't been introduced") == 1
    assert exported.startswith(f"{count:,} claims, {gaps_after_move}.")
    print(f"{name}: {seconds / len(typed) * 1000:.0f} ms for each key")


def check_marking(name, count, phrases):
    """Sets aside the last 100 phrases of a draft, whose claims each have that many unmarked."""
    def claim(n, aside):
        pins = [f"[-pin {i}]" if i >= phrases - aside else f"pin {i}" for i in range(phrases)]
        return f"{n}. A [clamp], the " + ", the ".join(pins) + ".\n"

    editor = Editor("\n".join(claim(n, 0) for n in range(1, count + 1)))
    editor.wait_for(f"{count * phrases:,} gaps")
    keys = "\t" * (phrases - 100) + "-" * 100
    editor.press(f"\x1b[Fm{keys}")
    seconds = editor.wait_for("Nothing more")
    exported = editor.export_and_quit()
    assert exported.count("isn't marked") == count * phrases - 100
    assert exported.count(f"Claim {count}: pin ") == 100
    with open("large.txt") as file:
        assert file.read().endswith(claim(count, 100))
    print(f"{name}: {seconds / len(keys) * 1000:.0f} ms for each key")


def check_doubts(count):
    """Tries a move under a citation that's followed by this many numbers, and as many lengths."""
    numbers = range(2, count + 2)
    later = "".join(f"; {n}; 1/{n} inch" for n in numbers)
    editor = Editor(f"1. A [clamp].\n\n2. The [clamp] of claim 1{later}.\n")
    seconds = editor.wait_for("2 claims, 1 gap")
    editor.press("+")
    editor.wait_for("First")
    exported = " ".join(editor.export_and_quit().split())
    assert f"Is {', '.join(map(str, numbers[:-1]))} or {numbers[-1]} a parent?" in exported
    print(f"{count:,} numbers in doubt: {seconds * 1000:.0f} ms to open")


check("1,000 claims in a tree", 1000, lambda n: f"claim {n // 2}", "1 gap")
check("300 claims in one chain", 300, lambda n: f"claim {n - 1}", "2 gaps")
check("100 claims, each on all those before", 100, lambda n: f"claim 1 to {n - 1}", "2 gaps")
check("40 claims of any preceding claim", 40, lambda n: "any preceding claim", "2 gaps")
check("100 claims of any preceding claim", 100, lambda n: "any preceding claim", "2 gaps")
check_marking("100 claims of 100 unmarked phrases", 100, 100)
check_marking("one claim of 1,000 unmarked phrases", 1, 1000)
check_doubts(10_000)
