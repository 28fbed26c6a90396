#!/usr/bin/env python3
"""Plays games that are too long for the plain reader in the tests. Their output has to be, byte for
byte, what the program printed before it was tuned."""
import hashlib
import os
import random
import subprocess


def in_lines(moves):
    return b"".join(moves[at:at + 80] + b"\n" for at in range(0, len(moves), 80))


def switcher(rounds):
    dice, side, moves = random.Random(1), 0, bytearray()
    for _ in range(rounds):
        side ^= dice.random() < 0.6
        moves.append(b"HT"[side])
    return in_lines(moves)


def repeater(rounds):
    """Plays each stretch twice, so that the table fills up with entries that were used twice."""
    dice = random.Random(2)
    return b"".join(2 * bytes(b"HT"[dice.random() < 0.5] for _ in range(1000)) for _ in range(rounds // 2000))


switches = switcher(2_000_000)
games = [
    ("bots --rounds 3000000 --seed 1", b"", "a4d1032d66b6dda1"),
    ("bots sulky --rounds 5000000 --seed 1", b"", "6dd11c15d14178a6"),
    ("bots shifty --rounds 1000001 --seed 2", b"", "bbed90969b43bfd7"),
    ("bots echo --rounds 6000000 --seed 3", b"", "90b09938e046d05f"),
    ("bots moody --rounds 700000 --seed 4", b"", "0f339da73223a133"),
    ("play --quiet --seed 1", switches, "7c8c61316b67b488"),
    ("play --seed 1", switches, "4b90b848617a2138"),
    ("play --seed 5", repeater(2_000_000), "4a0208b71c7b7183"),
]
for arguments, moves, expected in games:
    output = subprocess.run([os.environ["PROGRAM"], *arguments.split()], input=moves,
                            stdout=subprocess.PIPE, check=True).stdout
    digest = hashlib.sha256(output).hexdigest()[:16]
    assert digest == expected, f"{arguments} gave {digest}, and ended with:\n{output[-1000:].decode()}"
