#!/usr/bin/env python3
"""Plays games that are too long for the plain reader in the tests. Their output has to be, byte for
byte, what the program printed before it was tuned."""
import hashlib
import os
import random
import subprocess
import threading


def in_lines(moves):
    return b"".join(moves[at:at + 80] + b"\n" for at in range(0, len(moves), 80))


def switcher(rounds):
    dice, side, moves = random.Random(1), 0, bytearray()
    for _ in range(rounds):
        side ^= dice.random() < 0.6
        moves.append(b"HT"[side])
    return in_lines(moves)


def repeater(rounds):
    """Plays each stretch twice, so that the table fills up with entries that were used twice."""
    dice = random.Random(2)
    return b"".join(2 * bytes(b"HT"[dice.random() < 0.5] for _ in range(1000)) for _ in range(rounds // 2000))


def run(arguments, moves):
    """Returns a digest of the output, which can be hundreds of megabytes."""
    process = subprocess.Popen([os.environ["PROGRAM"], *arguments.split()],
                               stdin=subprocess.PIPE, stdout=subprocess.PIPE)
    writer = threading.Thread(target=lambda: (process.stdin.write(moves), process.stdin.close()))
    writer.start()
    digest = hashlib.sha256()
    while piece := process.stdout.read(1 << 16):
        digest.update(piece)
    writer.join()
    assert process.wait() == 0, arguments
    return digest.hexdigest()[:16]


switches = switcher(10_000_000)
games = [
    ("bots --rounds 3000000 --seed 1", b"", "a4d1032d66b6dda1"),
    ("bots sulky --rounds 5000000 --seed 1", b"", "6dd11c15d14178a6"),
    ("bots shifty --rounds 1000001 --seed 2", b"", "bbed90969b43bfd7"),
    ("bots echo --rounds 6000000 --seed 3", b"", "90b09938e046d05f"),
    ("bots moody --rounds 700000 --seed 4", b"", "0f339da73223a133"),
    ("play --quiet --seed 1", switches, "7ce59973c21c9837"),
    ("play --seed 1", switches, "6a431badc874a944"),
    ("play --seed 5", repeater(2_000_000), "4a0208b71c7b7183"),
]
for arguments, moves, expected in games:
    assert run(arguments, moves) == expected, f"the output of {arguments} has changed"
