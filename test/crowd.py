#!/usr/bin/env python3
"""Runs the built server with few file descriptors or little memory, and connects more workers than
fit. The rest are told so, and all those that are let in can save at the same moment."""
import collections
import sys

sys.dont_write_bytecode = True
from harness import Server, connect
from worker import Refused, put_line

MOST_WORKERS = 900


def connect_until_full():
    workers = []
    for _ in range(MOST_WORKERS):
        try:
            workers.append(connect("ann"))
        except Refused as refusal:
            assert refusal.args == ("full",)
            return workers
    raise AssertionError("the server never filled up")


def save_at_once(workers, columns):
    """Each worker holds back its last byte until all of them are ready."""
    count = len(workers)
    workers[0].ask(f"BEGIN m 1 1 {count * 512}x{columns} 8 general {count}x1 64x64")
    body = bytes(512 * columns * 8)
    for row, worker in enumerate(workers):
        line = put_line(f"m 1 1 {row},0 0", body)
        worker.socket.sendall(f"{line}\n".encode() + body[:-1])
    for worker in workers:
        worker.socket.sendall(body[-1:])
    replies = collections.Counter(worker.replies.readline() for worker in workers)
    assert replies == {b"OK\n": count}, replies
    assert workers[0].ask("STATUS m 1 1") == ["sealed"]


def check_crowd(descriptors, memory, columns):
    with Server(descriptors=descriptors, memory=memory):
        workers = connect_until_full()
        assert len(workers) >= 100
        save_at_once(workers, columns)


def main():
    check_crowd(descriptors=1_024, memory="2G", columns=128)

    # 128 KB is the largest piece that's read without waiting for its memory to be reserved.
    check_crowd(descriptors=1_024, memory="96M", columns=32)


if __name__ == "__main__":
    main()
