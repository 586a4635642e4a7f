#!/usr/bin/env python3
"""With a quota of 4 GiB, 256 workers save 16 steps of 2 GiB, and the pieces stay under 5 GiB."""
import os
import pathlib
import random
import sys
import threading
import time

sys.dont_write_bytecode = True
sys.path.insert(0, str(pathlib.Path(__file__).resolve().parent.parent / "test"))
from harness import Server, connect, in_parallel

WORKERS, PIECES, STEPS = 256, 4, 16
PIECE_SIZE = 2 << 20
BITS = memoryview(random.randbytes(2 * PIECE_SIZE))
all_sent = threading.Barrier(WORKERS, timeout=120)


def piece(step, worker, number):
    start = (step * WORKERS + worker) * PIECES + number
    return BITS[start : start + PIECE_SIZE]


def save(worker):
    ann = connect("ann")
    for step in range(1, STEPS + 1):
        ann.ask(f"BEGIN job 1 {step} 524288x512 8 general {WORKERS}x1 64x64")
        for number in range(PIECES):
            ann.put(f"job 1 {step} {worker},0 {number}", piece(step, worker, number))
        all_sent.wait()


def read_back(worker):
    bodies = connect("ann").load(f"job 1 {STEPS}", (WORKERS, 1), (64, 64), (worker, 0))
    assert list(bodies) == [piece(STEPS, worker, number) for number in range(PIECES)]


def disk_use(pieces):
    """The newest are counted first, so space that moves to them meanwhile isn't counted twice."""
    total = 0
    for name in sorted(os.listdir(pieces), key=int, reverse=True):
        try:
            total += len(os.listdir(pieces / name)) * (PIECE_SIZE + 4_096)
        except FileNotFoundError:
            pass
    return total


with Server("--quota-gib", "4") as server:
    began, peak = time.monotonic(), 0
    job = threading.Thread(target=in_parallel, args=(WORKERS, save), daemon=True)
    job.start()
    while job.is_alive():
        peak = max(peak, disk_use(server.pieces))
        job.join(0.05)
    print(f"saving took {time.monotonic() - began:.0f} s, and at most {peak / 2**30:.2f} GiB")
    assert peak <= 5 << 30
    in_parallel(WORKERS, read_back)
