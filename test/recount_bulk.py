#!/usr/bin/env python3
"""Sends games that overfill the table through a pipe, all at once, and recounts every figure of their
reports from the rounds that were printed."""
import io
import os
import random
import subprocess

from reports import check


def play_in_bulk(moves, seed):
    """Returns the moves, the player's wins and the report, which --quiet has to print too."""
    def output(*options):
        return subprocess.run([os.environ["PROGRAM"], "play", "--seed", str(seed), *options], input="".join(moves),
                              encoding="utf-8", stdout=subprocess.PIPE, check=True).stdout

    lines, wins = io.StringIO(output()), []
    for number, move in enumerate(moves, 1):
        line, other = lines.readline(), "T" if move == "H" else "H"
        wins.append(line == f"round {number}: reader {other}, you {move}, you win\n")
        assert wins[-1] or line == f"round {number}: reader {move}, you {move}, you lose\n", line
    report = lines.read()
    assert report == "\n" + output("--quiet")
    return moves, wins, report


def moves_of(player, rounds, seed):
    """Returns the moves of a player who doesn't wait for the results."""
    dice = random.Random(seed)
    moves = dice.choices("HT", k=32)
    while len(moves) < rounds:
        moves.append(player(dice, moves))
    return moves


def gambler(dice, moves):
    chance_of_heads = {"HHH": 0.3, "TTT": 0.7, "HTH": 0.6}.get("".join(moves[-3:]), 0.5)
    return "H" if dice.random() < chance_of_heads else "T"


def echoing_gambler(dice, moves):
    return moves[-29] if dice.random() < 0.3 else gambler(dice, moves)


def contrary_gambler(dice, moves):
    return {"H": "T", "T": "H"}[moves[-32]] if dice.random() < 0.3 else gambler(dice, moves)


def repeater(dice, moves):
    """Plays each stretch twice. That crowds the table so much that cached counts are recalled."""
    return moves[-1000] if len(moves) % 2000 >= 1000 else gambler(dice, moves)


# The table has a million entries, and a round that's new takes nearly two of them.
for player, rounds in [(gambler, 1_000_003), (echoing_gambler, 1_000_000), (contrary_gambler, 700_000),
                       (repeater, 2_000_000)]:
    habits = check(*play_in_bulk(moves_of(player, rounds, 1), 1))
    print(f"recounted {habits} in {rounds:,} rounds")
    assert sum(cue != "" for cue, _ in habits) >= 2
    assert (("", "played the same side as 29 rounds before") in habits) == (player is echoing_gambler)
    assert (("", "played the opposite side to 32 rounds before") in habits) == (player is contrary_gambler)
