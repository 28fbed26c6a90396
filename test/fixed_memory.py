#!/usr/bin/env python3
"""Pipes in five million moves, which fill the table many times over. The memory mustn't grow, and
the figures of the one planted habit have to be exact."""
import os
import random
import subprocess
import time

from machine import peak_kilobytes

# This is more than a pipe holds, so the game has begun by the time that the first batch is written.
BATCH = 1_250_000

dice = random.Random(1)
batches = [bytes(dice.choices(b"HT", [55, 45], k=BATCH)) for _ in range(4)]
process = subprocess.Popen([os.environ["PROGRAM"], "play", "--quiet", "--seed", "1"],
                           stdin=subprocess.PIPE, stdout=subprocess.PIPE)
start, peaks = time.monotonic(), []
for batch in batches:
    process.stdin.write(batch)
    process.stdin.flush()
    peaks.append(peak_kilobytes(process))
report = process.communicate()[0].decode()
seconds = time.monotonic() - start
print(f"{report}\n{seconds:.1f} s, and from {peaks[0]} kB to {peaks[-1]} kB")

heads = sum(batch.count(b"H") for batch in batches)
assert process.returncode == 0
assert "1. Overall, you played heads." in report and f" {heads:,} of 5,000,000 times" in report
assert peaks[-1] - peaks[0] < 256  # Even a bit for each round would be more.
assert seconds < 30  # It takes a third of a second on a quiet machine.
