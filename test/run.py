#!/usr/bin/env python3
"""Plays the built program, $PROGRAM, on a pseudo-terminal, and then carries on from its save."""
import fcntl
import json
import os
import pty
import select
import struct
import subprocess
import termios


def play(columns, rows, first_words, keys):
    """Waits for the first words, types the keys, and expects a clean end."""
    keyboard, terminal = pty.openpty()
    fcntl.ioctl(terminal, termios.TIOCSWINSZ, struct.pack("4H", rows, columns, 0, 0))
    modes = termios.tcgetattr(terminal)
    program = subprocess.Popen(
        [os.environ["PROGRAM"], "--saves", "saves"],
        stdin=terminal,
        stdout=terminal,
        env={**os.environ, "TERM": "xterm-256color"},
    )
    try:
        output = b""
        while first_words not in output:
            assert select.select([keyboard], [], [], 30)[0], output
            output += os.read(keyboard, 65536)

        os.write(keyboard, keys)
        while program.poll() is None:
            if select.select([keyboard], [], [], 0.1)[0]:
                output += os.read(keyboard, 65536)
    finally:
        program.kill()

    assert program.wait() == 0
    assert b"panic" not in output
    assert termios.tcgetattr(terminal) == modes, "the terminal wasn't put back"
    with open("saves/campaign.json") as file:
        return json.load(file)


year = b" " * 12 + b"\r"
saved = play(80, 24, b"Terraces", b"\r>>>\tp2" + year + b" q")
assert (len(saved["past"]), saved["month"], saved["shares"]) == (1, 1, [4, 5]), saved
assert saved["past"][0]["farms"][0]["plan"]["calendar"] == "middle", saved

# The second sitting is on a huge screen, and visits every map and page.
saved = play(500, 150, b"February", year + b"mmmmm[[]]h\rr\r?\rg\r q")
assert (len(saved["past"]), saved["month"]) == (2, 1), saved

# The third is on a screen that's too small, which says so and plays on.
saved = play(60, 18, b"Needs 80 by 24", b" q")
assert (len(saved["past"]), saved["month"]) == (2, 2), saved

# The fourth gives March its own share, and the fifth only looks ahead, on the huge screen.
planned = play(80, 24, b"March", b"w<<q")
assert planned["own_shares"] == [[None] * 2 + [6] + [None] * 9, [None] * 12], planned
assert play(500, 150, b"Mar's", b"f yw y\r\tppq") == planned

# The sixth plays on to December, and takes back all that it can, which is just its own months.
assert play(500, 150, b"March", b" " * 9 + b"u" * 11 + b"q") == planned
