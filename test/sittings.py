#!/usr/bin/env python3
"""Plays games in sittings. Each has to have the rounds and habits of the unbroken game, and every
figure about a sitting is recounted from the rounds that were printed."""
import os
import random
import re
import subprocess
from itertools import accumulate

from reports import check, check_sittings


def penny(*arguments, moves=""):
    """Returns the lines of the rounds, and the report."""
    output = subprocess.run([os.environ["PROGRAM"], *arguments], input="".join(moves), encoding="utf-8",
                            stdout=subprocess.PIPE, check=True).stdout
    rounds, report = output.split("\n\n", 1)
    return rounds.split("\n"), report


def moves_in(sizes, dice):
    """Returns the moves of a player with two habits, whose strength changes with each sitting."""
    lag, is_opposite, cue = dice.randint(1, 32), dice.random() < 0.5, dice.choices("HT", k=dice.randint(1, 3))
    moves = []
    for size in sizes:
        echoes, cued = dice.choice([0, 0.3, 0.8]), dice.choice([0, 0.5, 1])
        for _ in range(size):
            if moves[-len(cue):] == cue and dice.random() < cued:
                moves.append("H" if cue[-1] == "T" else "T")
            elif len(moves) >= lag and dice.random() < echoes:
                moves.append("H" if (moves[-lag] == "H") != is_opposite else "T")
            else:
                moves.append(dice.choice("HT"))
    return moves


seen = set()
for seed in range(100):
    dice, name = random.Random(seed), f"{seed}.txt"
    sizes = [dice.randint(1, dice.choice([3, 40, 400, 10_000])) for _ in range(dice.randint(1, 8))]
    moves, ends, rounds = moves_in(sizes, dice), list(accumulate(sizes)), []
    for start, end in zip([0] + ends, ends):
        new_rounds, report = penny("--game", name, "--seed", str(seed), moves=moves[start:end])
        rounds += new_rounds

    assert penny("replay", name) == (rounds, report)
    habits = re.sub(r"^(Sitting.*\n)+\n|^   (Earlier|Latest sitting): .*\n", "", report, flags=re.M)
    assert penny("--seed", str(seed), moves=moves) == (rounds, habits)

    wins = [line.endswith("win") for line in rounds]
    check(moves, wins, report)
    check_sittings(moves, wins, ends, report)
    seen.update(re.findall("fading|growing|no chances|Sittings|same side as|opposite side|After|closest", report))
assert len(seen) == 8, seen
