#!/usr/bin/env python3
"""Plays games through a pipe, reads each sentence of the report as a person would, and recounts
its figures from the rounds that were printed."""
import os
import random
import re
import subprocess

from reports import check


def play(player, rounds, seed):
    """Returns the moves, the player's wins and the report. Each move waits for the last result."""
    process = subprocess.Popen([os.environ["PROGRAM"], "--seed", str(seed)], text=True, encoding="utf-8",
                               stdin=subprocess.PIPE, stdout=subprocess.PIPE)
    dice, moves, wins = random.Random(seed), [], []
    for number in range(1, rounds + 1):
        move = player(dice, moves, wins) if number > 12 else dice.choice("HT")
        print(move, file=process.stdin, flush=True)
        line = process.stdout.readline()
        guess, result = re.fullmatch(rf"round {number}: reader (.), you {move}, you (\w+)\n", line).groups()
        assert result == ("lose" if guess == move else "win")
        moves.append(move)
        wins.append(guess != move)
    process.stdin.close()
    report = process.stdout.read()
    assert process.wait() == 0
    return moves, wins, report


def quirky_player(seed):
    """Returns a player who leans a random way after each state of some recent rounds."""
    chooser, leanings = random.Random(seed), {}
    sees = chooser.sample(["side", "win", "switch"], chooser.randint(1, 2))
    depth, thinks_in_switches = chooser.randint(1, 4), chooser.random() < 0.5

    def player(dice, moves, wins):
        state = tuple({"side": moves[-ago], "win": wins[-ago], "switch": moves[-ago] != moves[-ago - 1]}[seen]
                      for seen in sees for ago in range(1, depth + 1))
        is_yes = dice.random() < leanings.setdefault(state, chooser.choice([0.05, 0.5, 0.95]))
        return "H" if is_yes != (thinks_in_switches and moves[-1] == "H") else "T"
    return player


checked = set()
for seed in range(120):
    checked.update(check(*play(quirky_player(seed), [40, 200, 2500][seed % 3], seed)))
print(f"recounted {len(checked)} different habits")
assert len(checked) >= 50
