#!/usr/bin/env python3
"""Edits, reorders, marks and exports drafts far larger than real ones, in the built program."""
import fcntl
import os
import pty
import select
import struct
import termios
import time

PATIENCE_SECONDS = 120


def draft(count, citation_of):
    claims = ["1. A [clamp] with a [part 1]."]
    for n in range(2, count + 1):
        claims.append(
            f"{n}. The [clamp] of {citation_of(n)}, wherein a [part {n}] and a [pin {n}] hold"
            f" the [part 1], the [pin {n}] passing through the [part {n}]."
        )
    return "\n\n".join(claims) + "\n"


def wait_for(terminal, text):
    started, seen = time.monotonic(), b""
    while text.encode() not in seen:
        assert select.select([terminal], [], [], PATIENCE_SECONDS)[0], f"no {text!r} on the screen"
        seen += os.read(terminal, 1 << 16)
    return time.monotonic() - started


def start(contents):
    with open("large.txt", "w") as file:
        file.write(contents)
    pid, terminal = pty.fork()
    if pid == 0:
        fcntl.ioctl(0, termios.TIOCSWINSZ, struct.pack("HHHH", 24, 80, 0, 0))
        os.execve(os.environ["PROGRAM"], ["claims", "large.txt"], {"TERM": "xterm"})
    return pid, terminal


def export_and_quit(pid, terminal):
    os.write(terminal, b"e")
    wait_for(terminal, "Exported")
    os.write(terminal, b"q")
    try:
        while os.read(terminal, 1 << 16):
            pass
    except OSError:  # The program has closed the terminal.
        pass
    assert os.waitpid(pid, 0)[1] == 0
    with open("claim-tree.txt") as file:
        return file.read()


def check(name, count, citation_of, gaps_after_move):
    pid, terminal = start(draft(count, citation_of))
    wait_for(terminal, f"{count:,} claims, no gaps")
    typed = " the [lost]"
    os.write(terminal, f"\x1b[F\r{typed}\r".encode())
    seconds = wait_for(terminal, "'the lost'")
    os.write(terminal, b"-")
    wait_for(terminal, f"Gaps in claim {count - 1} ")
    exported = export_and_quit(pid, terminal)
    assert exported.count("'the lost' hasn't been introduced") == 1
    assert exported.startswith(f"{count:,} claims, {gaps_after_move}.")
    print(f"{name}: {seconds / len(typed) * 1000:.0f} ms for each key")


def check_marking(name, count, phrases):
    """Sets aside the last 100 phrases of a draft, whose claims each have that many unmarked."""
    def claim(n, aside):
        pins = [f"[-pin {i}]" if i >= phrases - aside else f"pin {i}" for i in range(phrases)]
        return f"{n}. A [clamp], the " + ", the ".join(pins) + ".\n"

    pid, terminal = start("\n".join(claim(n, 0) for n in range(1, count + 1)))
    wait_for(terminal, f"{count * phrases:,} gaps")
    keys = "\t" * (phrases - 100) + "-" * 100
    os.write(terminal, f"\x1b[Fm{keys}".encode())
    seconds = wait_for(terminal, "Nothing more")
    exported = export_and_quit(pid, terminal)
    assert exported.count("isn't marked") == count * phrases - 100
    assert exported.count(f"Claim {count}: pin ") == 100
    with open("large.txt") as file:
        assert file.read().endswith(claim(count, 100))
    print(f"{name}: {seconds / len(keys) * 1000:.0f} ms for each key")


def check_doubts(count):
    """Tries a move under a citation that's followed by this many numbers, and as many lengths."""
    numbers = range(2, count + 2)
    later = "".join(f"; {n}; 1/{n} inch" for n in numbers)
    pid, terminal = start(f"1. A [clamp].\n\n2. The [clamp] of claim 1{later}.\n")
    seconds = wait_for(terminal, "2 claims, 1 gap")
    os.write(terminal, b"+")
    wait_for(terminal, "First")
    exported = " ".join(export_and_quit(pid, terminal).split())
    assert f"Is {', '.join(map(str, numbers[:-1]))} or {numbers[-1]} a parent?" in exported
    print(f"{count:,} numbers in doubt: {seconds * 1000:.0f} ms to open")


check("1,000 claims in a tree", 1000, lambda n: f"claim {n // 2}", "1 gap")
check("300 claims in one chain", 300, lambda n: f"claim {n - 1}", "2 gaps")
check("100 claims, each on all those before", 100, lambda n: f"claim 1 to {n - 1}", "2 gaps")
check("40 claims of any preceding claim", 40, lambda n: "any preceding claim", "2 gaps")
check("100 claims of any preceding claim", 100, lambda n: "any preceding claim", "2 gaps")
check_marking("100 claims of 100 unmarked phrases", 100, 100)
check_marking("one claim of 1,000 unmarked phrases", 1, 1000)
check_doubts(10_000)
