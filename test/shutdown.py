#!/usr/bin/env python3
"""A shutdown confirms the PUTs that are waiting for another owner's removal. No scene can show
that, since removing a file takes no simulated time."""
import select
import sys
import time

sys.dont_write_bytecode = True
from harness import Server, connect
from worker import put_line

WORKERS = 16
BODY = bytes(512 * 64)


def drop_many_files(server, count):
    """Sending so many pieces would be slow, so their files are made here. They're empty, so a
    piece that's waiting for space has to wait for all of them."""
    ann = connect("ann")
    ann.ask("BEGIN old 1 1 1x1 1 general 1x1 1x1")
    ann.put("old 1 1 0,0 0", b"x")
    [folder] = server.folders()
    for number in range(count):
        (folder / str(number)).touch()
    ann.ask("DROP old")


def check_shutdown(file_count):
    """Returns whether the removal took long enough for the shutdown to find most PUTs waiting."""
    with Server() as server:
        workers = [connect("bob") for _ in range(WORKERS)]
        drop_many_files(server, file_count)
        workers[0].ask(f"BEGIN new 1 1 {512 * WORKERS}x64 1 general {WORKERS}x1 512x64")
        for row, worker in enumerate(workers):
            line = put_line(f"new 1 1 {row},0 0", BODY)
            worker.socket.sendall(f"{line}\n".encode() + BODY)

        time.sleep(0.2)
        answered, _, _ = select.select([worker.socket for worker in workers], [], [], 0)
        server.shut_down()

        replies = [worker.replies.readline() for worker in workers]
        assert replies == [b"OK\n"] * WORKERS, replies
        server.start()
        assert connect("bob").ask("STATUS new 1 1") == ["sealed"]
        return len(answered) < WORKERS / 2


# The removal has to end within the 10 s that a shutdown allows, so it starts small.
assert any(check_shutdown(count) for count in [50_000, 150_000, 450_000]), "no PUT waited"
