#!/usr/bin/env python3
"""However many files are waiting to be removed, and in however many checkpoints, a step that's
given up later goes within 5 s. Sending so many pieces would take minutes, so they're made here."""
import os
import random
import sys
import time

sys.dont_write_bytecode = True
from harness import Server, check_small_step_goes, connect, wait_until

FILES = 150_000


def save_set(server, name, count):
    """Returns the folders of its matrices."""
    earlier = server.folders()
    ann = connect("ann")
    members = " ".join(f"{label} 1x1 1 general 1x1 1x1" for label in range(count))
    ann.ask(f"BEGINSET {name} 1 1 {members}")
    for label in range(count):
        ann.put(f"{name}/{label} 1 1 0,0 0", b"x")
    return server.folders() - earlier


def check(set_sizes):
    print("sets of", set_sizes)
    with Server() as server:
        folders = []
        for name, size in enumerate(set_sizes):
            folders += save_set(server, name, size)
        for folder in folders:
            for number in range(FILES // len(folders)):
                (folder / str(number)).write_bytes(b"x")
        os.sync()  # A file that has no blocks yet is much quicker to remove.

        for name in range(len(set_sizes)):
            connect("ann").ask(f"DROP {name}")
        time.sleep(random.uniform(2, 2.5))
        for step in range(3):
            check_small_step_goes(server, step)
        wait_until(300, lambda: not server.folders(), "the large ones are still there")


check([1])
check([random.randint(17, 64) for _ in range(random.randint(1, 3))])
