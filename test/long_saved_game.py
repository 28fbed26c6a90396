#!/usr/bin/env python3
"""Opens games of three million rounds, in one sitting and in as many sittings as rounds. Each has to
open in seconds, and in about the memory of a short game."""
import os
import random
import subprocess
import time

from machine import peak_kilobytes

ROUNDS = 3_000_000


def resume(lines):
    """Plays one more round of a saved game. Returns the peak memory until then, and the output."""
    with open("game.txt", "w") as file:
        file.write(f"penny game, seed 1\n{lines}\n")
    start = time.monotonic()
    with subprocess.Popen([os.environ["PROGRAM"], "--game", "game.txt"], encoding="utf-8",
                          stdin=subprocess.PIPE, stdout=subprocess.PIPE) as game:
        print("H", file=game.stdin, flush=True)
        first = game.stdout.readline()
        seconds = time.monotonic() - start
        peak = peak_kilobytes(game)
        report = game.communicate()[0]
    print(f"{seconds:.1f} s and {peak} kB before {first}", end="")
    assert game.returncode == 0
    assert seconds < 30  # It takes a third of a second on a quiet machine.
    return peak, first + report


moves = random.Random(1).choices("HT", k=ROUNDS)

# This is long enough to have touched all of the table.
short_peak, _ = resume("\n".join(moves[:20_000]))
one_peak, one = resume("".join(moves))
many_peak, many = resume("\n".join(moves))
assert max(one_peak, many_peak) - short_peak < 1024  # The moves alone would take 3 MB.
assert one.startswith("round 3000001: ") and one.split("Sitting")[0] == many.split("Sitting")[0]
assert "\nSittings 1 to 2,999,997: it guessed " in many and "\nSitting 3,000,001: it guessed " in many
