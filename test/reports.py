"""Reads each sentence of a report as a person would, and recounts its figures from the game."""
import re
from fractions import Fraction

NUMBERS = {"two": 2, "three": 3, "four": 4, "five": 5}
SINGULAR = {"wins": "a win", "losses": "a loss", "switches": "a switch"}


def cue_phrases(cue):
    """Splits a cue into a phrase for each round."""
    if running := re.fullmatch(r"the same side (\w+) times running", cue):
        return ["a repeat"] * (NUMBERS[running[1]] - 1)
    if row := re.fullmatch(r"(\w+) (\w+) in a row", cue):
        return [SINGULAR.get(row[2], row[2])] * NUMBERS[row[1]]
    return re.split(", | and then ", cue)


def meaning(word, moves, wins):
    """Returns a test of whether a word of a cue is true of a round."""
    return {
        "heads": lambda at: moves[at] == "H",
        "tails": lambda at: moves[at] == "T",
        "win": lambda at: wins[at],
        "winning": lambda at: wins[at],
        "loss": lambda at: not wins[at],
        "losing": lambda at: not wins[at],
        "repeat": lambda at: at > 0 and moves[at] == moves[at - 1],
        "switch": lambda at: at > 0 and moves[at] != moves[at - 1],
    }[word]


def recount(cue, action, moves, wins):
    """Returns the rounds in which the habit applied, and those in which it was followed."""
    phrases = cue_phrases(cue) if cue else []
    if echo := re.fullmatch(r"played the same side as (\d+) rounds before", action):
        first, follows = int(echo[1]), lambda at: moves[at] == moves[at - first]
    elif echo := re.fullmatch(r"played the opposite side to (\d+) rounds before", action):
        first, follows = int(echo[1]), lambda at: moves[at] != moves[at - first]
    else:
        first, follows = {
            "played heads": (0, lambda at: moves[at] == "H"),
            "played tails": (0, lambda at: moves[at] == "T"),
            "kept the same side": (1, lambda at: moves[at] == moves[at - 1]),
            "switched sides": (1, lambda at: moves[at] != moves[at - 1]),
        }[action]
    chances = range(max(first, len(phrases)), len(moves))
    for ago, phrase in enumerate(reversed(phrases), 1):
        for word in set(phrase.split()) - {"a", "with"}:
            fits = meaning(word, moves, wins)
            chances = [at for at in chances if fits(at - ago)]
    return chances, [at for at in chances if follows(at)]


def share(part, whole, noun):
    places = 0 if whole < 1000 else 1
    rounded = int(Fraction(100 * 10**places * part, whole) + Fraction(1, 2)) / 10**places
    return f"{part:,} of {whole:,} {noun}{'' if whole == 1 else 's'} ({rounded:.{places}f}%)"


def check(moves, wins, report):
    """Returns the sentences that it checked."""
    assert f"The reader guessed {share(wins.count(False), len(wins), 'round')}." in report, report
    habits = re.findall(r"^\d\. (?:Overall|After (.*)), you (.*)\.\n +\S+ (.*)\n +(.*)$", report, re.M)
    assert len(habits) == report.count("coming"), report
    for cue, action, quoted, caught in habits:
        chances, followed = recount(cue, action, moves, wins)
        assert quoted == share(len(followed), len(chances), "time"), report
        assert caught == f"The reader saw {sum(not wins[at] for at in followed):,} of those coming.", report
    return [habit[:2] for habit in habits]


def check_sittings(moves, wins, ends, report):
    """`ends` has the number of rounds that had been played at the end of each sitting."""
    if len(ends) == 1:
        assert not re.search("Sitting|Earlier|Latest", report), report
        return
    spans = [(f"Sitting {at + 1}", start, end) for at, (start, end) in enumerate(zip([0] + ends, ends))]
    if len(spans) > 5:
        spans[:-4] = [(f"Sittings 1 to {len(spans) - 4}", 0, ends[-5])]
    assert report.split("\n\n")[1].split("\n") == [
        f"{name}: it guessed {share(wins[start:end].count(False), end - start, 'round')}"
        for name, start, end in spans], report

    habits = re.findall(r"^\d\. (?:Overall|After (.*)), you (.*)\.\n.*\n.*\n(.*)\n(.*)$", report, re.M)
    assert len(habits) == report.count("coming"), report
    for cue, action, earlier, latest in habits:
        chances, followed = recount(cue, action, moves, wins)
        a, m = (sum(at < ends[-2] for at in rounds) for rounds in (followed, chances))
        b, n = (sum(at >= ends[-2] for at in rounds) for rounds in (followed, chances))
        is_clear = min(m, n) >= 10 and (a * n - b * m)**2 * (m + n) > 4 * m * n * (a + b) * (m + n - a - b)
        remark = "" if not is_clear else ", so it's fading" if b / n < a / m else ", so it's growing"
        assert earlier == f"   Earlier: {share(a, m, 'time') if m else 'no chances'}", report
        assert latest == f"   Latest sitting: {share(b, n, 'time') if n else 'no chances'}{remark}", report
