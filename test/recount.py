#!/usr/bin/env python3
"""Plays games through a pipe, reads each sentence of the report as a person would, and recounts
its figures from the rounds that were printed."""
import os
import random
import re
import subprocess
from fractions import Fraction

NUMBERS = {"two": 2, "three": 3, "four": 4, "five": 5}
SINGULAR = {"wins": "a win", "losses": "a loss", "switches": "a switch"}


def play(player, rounds, seed):
    """Returns the moves, the player's wins and the report. Each move waits for the last result."""
    process = subprocess.Popen([os.environ["PROGRAM"], "--seed", str(seed)], text=True, encoding="utf-8",
                               stdin=subprocess.PIPE, stdout=subprocess.PIPE)
    dice, moves, wins = random.Random(seed), [], []
    for number in range(1, rounds + 1):
        move = player(dice, moves, wins) if number > 12 else dice.choice("HT")
        print(move, file=process.stdin, flush=True)
        line = process.stdout.readline()
        guess, result = re.fullmatch(rf"round {number}: reader (.), you {move}, you (\w+)\n", line).groups()
        assert result == ("lose" if guess == move else "win")
        moves.append(move)
        wins.append(guess != move)
    process.stdin.close()
    report = process.stdout.read()
    assert process.wait() == 0
    return moves, wins, report


def cue_phrases(cue):
    """Splits a cue into a phrase for each round."""
    if running := re.fullmatch(r"the same side (\w+) times running", cue):
        return ["a repeat"] * (NUMBERS[running[1]] - 1)
    if row := re.fullmatch(r"(\w+) (\w+) in a row", cue):
        return [SINGULAR.get(row[2], row[2])] * NUMBERS[row[1]]
    return re.split(", | and then ", cue)


def fits(phrase, moves, wins, at):
    return at >= 0 and all({
        "a": True, "with": True,
        "heads": moves[at] == "H", "tails": moves[at] == "T",
        "win": wins[at], "winning": wins[at], "loss": not wins[at], "losing": not wins[at],
        "repeat": at > 0 and moves[at] == moves[at - 1],
        "switch": at > 0 and moves[at] != moves[at - 1],
    }[word] for word in phrase.split())


def recount(cue, action, moves, wins):
    """Returns the rounds in which the habit applied, and those in which it was followed."""
    phrases = cue_phrases(cue) if cue else []
    if echo := re.fullmatch(r"played the same side as (\d+) rounds before", action):
        first, follows = int(echo[1]), lambda at: moves[at] == moves[at - first]
    else:
        first, follows = {
            "played heads": (0, lambda at: moves[at] == "H"),
            "played tails": (0, lambda at: moves[at] == "T"),
            "kept the same side": (1, lambda at: moves[at] == moves[at - 1]),
            "switched sides": (1, lambda at: moves[at] != moves[at - 1]),
        }[action]
    chances = [at for at in range(first, len(moves))
               if all(fits(phrase, moves, wins, at - len(phrases) + i) for i, phrase in enumerate(phrases))]
    return chances, [at for at in chances if follows(at)]


def share(part, whole, noun):
    places = 0 if whole < 1000 else 1
    rounded = int(Fraction(100 * 10**places * part, whole) + Fraction(1, 2)) / 10**places
    return f"{part:,} of {whole:,} {noun}s ({rounded:.{places}f}%)"


def check(moves, wins, report):
    """Returns the sentences that it checked."""
    assert f"The reader guessed {share(wins.count(False), len(wins), 'round')}." in report, report
    habits = re.findall(r"^\d\. (?:Overall|After (.*)), you (.*)\.\n +\S+ (.*)\n +(.*)$", report, re.M)
    assert len(habits) == report.count("coming"), report
    for cue, action, quoted, caught in habits:
        chances, followed = recount(cue, action, moves, wins)
        assert quoted == share(len(followed), len(chances), "time"), report
        assert caught == f"The reader saw {sum(not wins[at] for at in followed):,} of those coming.", report
    return [habit[:2] for habit in habits]


def quirky_player(seed):
    """Returns a player who leans a random way after each state of some recent rounds."""
    chooser, leanings = random.Random(seed), {}
    sees = chooser.sample(["side", "win", "switch"], chooser.randint(1, 2))
    depth, thinks_in_switches = chooser.randint(1, 4), chooser.random() < 0.5

    def player(dice, moves, wins):
        state = tuple({"side": moves[-ago], "win": wins[-ago], "switch": moves[-ago] != moves[-ago - 1]}[seen]
                      for seen in sees for ago in range(1, depth + 1))
        is_yes = dice.random() < leanings.setdefault(state, chooser.choice([0.05, 0.5, 0.95]))
        return "H" if is_yes != (thinks_in_switches and moves[-1] == "H") else "T"
    return player


checked = set()
for seed in range(120):
    checked.update(check(*play(quirky_player(seed), [40, 200, 2500][seed % 3], seed)))
print(f"recounted {len(checked)} different habits")
assert len(checked) >= 50
