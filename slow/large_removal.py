#!/usr/bin/env python3
"""While 262,144 pieces are being removed, another owner's abandoned step goes within 5 s."""
import pathlib
import sys
import time

sys.dont_write_bytecode = True
sys.path.insert(0, str(pathlib.Path(__file__).resolve().parent.parent / "test"))
from harness import Server, check_small_step_goes, connect, in_parallel, wait_until

SIDE = int(sys.argv[1]) if len(sys.argv) > 1 else 512
WORKERS = 64


def save_rows(first):
    ann = connect("ann")
    for row in range(first, SIDE, WORKERS):
        for column in range(SIDE):
            ann.put(f"big 1 1 {row},{column} 0", b"x")


with Server() as server:
    connect("ann").ask(f"BEGIN big 1 1 {SIDE}x{SIDE} 1 general {SIDE}x{SIDE} 1x1")
    in_parallel(WORKERS, save_rows)
    connect("ann").ask("DROP big")
    time.sleep(2.5)
    check_small_step_goes(server, 2)
    took = wait_until(1_800, lambda: not server.folders(), "the large one is still there")
    print(f"the large one went {took:.0f} s later")
