#!/usr/bin/env python3
"""Pastes whole movements into the built program, with a very large orchestra, and opens an entry.

In the first, every instrument can take the opening or the ending but not both, so each of them pairs
with all of the other kind, at every rest. In the others, everyone needs breaths throughout.
"""
import fcntl
import os
import pty
import select
import struct
import termios
import time

INSTRUMENTS = 100
BARS = 2500
SECONDS_ALLOWED = 60

with open("orchestra.txt", "w") as file:
    for number in range(INSTRUMENTS):
        lacks = "F" if number % 2 else "C"
        file.write(f"[Flute {number}]\nrange: C3-C8\nmissing: {lacks}\nawkward: A (half hole)\n")
        file.write("speed: 10 per second\nleap: 12 semitones\nbreath: 10 seconds\nplayers: 2\n")

phrase = "b3 " + "1_ 2_ 5 6 0 | " * BARS + "b7"

pid, terminal = pty.fork()
if pid == 0:
    fcntl.ioctl(0, termios.TIOCSWINSZ, struct.pack("HHHH", 24, 80, 0, 0))
    os.execve(os.environ["PROGRAM"], ["whoplays", "orchestra.txt"], {"TERM": "xterm"})
os.set_blocking(terminal, False)


def type_and_wait(keys, text):
    """Types the keys, and then Ctrl-L so that the whole screen is drawn, until it shows the text."""
    started, unsent, output = time.monotonic(), keys.encode() + b"\x0c" * bool(keys), b""
    while text.encode() not in output:
        assert time.monotonic() - started < SECONDS_ALLOWED, f"no {text!r} in {output[-2000:]}"
        readable, writable, _ = select.select([terminal], [terminal] if unsent else [], [], 1)
        if readable:
            output += os.read(terminal, 1 << 16)
        if writable:
            unsent = unsent[os.write(terminal, unsent[:1024]) :]
    print(f"{time.monotonic() - started:.2f} s until {text!r}")


try:
    type_and_wait("", f"{INSTRUMENTS} instruments")
    type_and_wait(f"\x1b[200~{phrase}\x1b[201~", f"{(INSTRUMENTS // 2) ** 2:,} pairs")
    type_and_wait("\r", f"of {BARS}")
    type_and_wait("\x1b[C", f"plays notes 1–{2 * BARS + 5}")

    # Ctrl-R goes back to the list, and Ctrl-U clears the phrase.
    type_and_wait("\x12\x15", "Type a phrase")

    # Each bar lasts 2.25 s, so a breath lasts for four of them.
    bars = "1_ 2_ 5 6 | " * (BARS // 2)
    type_and_wait(f"\x1b[200~{bars}{bars}\x1b[201~", f"would list {INSTRUMENTS} more")
    type_and_wait("\x14", f"+{BARS // 4 - 1} breaths")
    type_and_wait("\r", "+v")

    # A breath lasts for 13 beats, so each is chosen a beat after a bar line. It can move back only
    # because the next one does.
    type_and_wait("\x12\x15", "Type a phrase")
    long_bars = 4 * BARS // 13 - 1
    moving = "6 " * 12 + ("| " + "6 " * 13) * long_bars
    type_and_wait(f"\x1b[200~{moving}\x1b[201~", f"+{long_bars} breaths")
    type_and_wait("\r", "+v")
    type_and_wait("\x1b[F", f"{12 + 13 * (long_bars - 1)}.")

    # Nobody can make the leap in the middle, so everyone pairs with everyone.
    type_and_wait("\x12\x15", "Type a phrase")
    type_and_wait(f"\x1b[200~{bars} 0 1'' 1' {bars}\x1b[201~", f"{INSTRUMENTS**2:,} pairs")
    type_and_wait("\r", "+v")

    # Without added breaths the list is empty, so all of those pairs are counted for the hint.
    type_and_wait("\x14", f"would list {INSTRUMENTS**2:,} pairs")
finally:
    os.kill(pid, 9)
    _, _, usage = os.wait4(pid, 0)
    print(f"{usage.ru_maxrss // 1024} MB")
