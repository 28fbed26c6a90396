#!/usr/bin/env python3
"""Finds the table in the memory of a running game. Its slots have to lie 64 bytes apart, each at the
start of a cache line. Stet has no way to ask for that or to see an address, so it's up to the
allocator, and only the built program can show it."""
import os
import re
import struct
import subprocess

from machine import skip

CACHE_LINE = 64
LENGTHS = [0, 1, 2, 3, 4, 5, 6, 8, 12, 16, 24, 32]


def scramble(bits):
    for _ in range(2):
        bits = (bits ^ bits >> 32) * 0x9E3779B97F4A7C15 % 2**64
    return bits ^ bits >> 32


def slot_after_heads(length):
    """Returns the number and the bytes of the slot in which a view of sides counts a first move."""
    hashed = scramble(scramble(length + 1))
    checks, counts = [0] * 16, [0] * 16
    checks[hashed % 16], counts[hashed % 16] = hashed % 2**16, 0x100
    return hashed >> 48, struct.pack("=32H", *checks, *counts)


def writable_memory(process):
    """Returns the address and the bytes of each region that's in use."""
    with open(f"/proc/{process.pid}/smaps") as maps, open(f"/proc/{process.pid}/mem", "rb", 0) as memory:
        spans = [(int(start, 16), int(end, 16))
                 for start, end, used in re.findall(r"^(\w+)-(\w+) rw.*?^Rss: +(\d+)", maps.read(), re.M | re.S)
                 if int(used) > 0]
        # The runtime reserves far more than a game uses.
        return [(start, os.pread(memory.fileno(), min(end - start, 64 << 20), start)) for start, end in spans]


def places_of(contents, regions):
    """Searches without the zeros at either end, which would match nearly everywhere."""
    zeros = len(contents) - len(contents.lstrip(b"\0"))
    return [start + found.start() - zeros
            for start, held in regions for found in re.finditer(re.escape(contents.strip(b"\0")), held)
            if held.startswith(contents, found.start() - zeros)]


with subprocess.Popen([os.environ["PROGRAM"], "--seed", "1"], stdin=subprocess.PIPE, stdout=subprocess.PIPE) as game:
    game.stdin.write(b"H")
    game.stdin.flush()
    assert game.stdout.readline().startswith(b"round 1: ")
    try:
        regions = writable_memory(game)
    except (FileNotFoundError, PermissionError):
        skip("the game's memory can't be read from /proc")
    game.communicate()

table_starts = set()
for number, contents in map(slot_after_heads, LENGTHS):
    places = places_of(contents, regions)
    assert len(places) == 1, f"slot {number} was found in {len(places)} places"
    table_starts.add(places[0] - CACHE_LINE * number)
assert len(table_starts) == 1, "the slots aren't 64 bytes apart"
offset = table_starts.pop() % CACHE_LINE
assert offset == 0, f"each slot starts {offset} bytes into a cache line"
