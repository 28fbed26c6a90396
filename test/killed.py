#!/usr/bin/env python3
"""Kills runs at random moments while moves pour in. The next run has to open the file at once, and
every round that was printed has to be in the replay."""
import os
import random
import subprocess
import time

PROGRAM = os.environ["PROGRAM"]

dice, shown = random.Random(1), []
with open("moves", "w") as file:
    file.write("".join(move + " " * 40 for move in dice.choices("HT", k=30_000)))
for _ in range(30):
    with open("moves") as moves, open("output", "w") as output:
        game = subprocess.Popen([PROGRAM, "--game", "game.txt", "--seed", "1"], stdin=moves, stdout=output)
    time.sleep(dice.random() * 0.04)
    game.kill()
    assert game.wait() in (0, -9)
    with open("output", errors="replace") as output:
        shown += [line for line in output if line.startswith("round ") and line.endswith("\n")]

    last = subprocess.run([PROGRAM, "--game", "game.txt", "--seed", "1"], input="H", encoding="utf-8",
                          stdout=subprocess.PIPE, check=True)
    shown.append(last.stdout.splitlines(True)[0])

replayed = subprocess.run([PROGRAM, "replay", "game.txt"], encoding="utf-8", stdout=subprocess.PIPE, check=True)
assert set(shown) <= set(replayed.stdout.splitlines(True))
print(f"all {len(shown):,} rounds that were shown were kept")
