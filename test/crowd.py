#!/usr/bin/env python3
"""Runs the built server with few file descriptors or little memory, and connects more workers than
fit. The rest are told so, and all those that are let in can save at the same moment."""
import collections
import os
import pathlib
import resource
import subprocess
import sys

sys.dont_write_bytecode = True
sys.path.insert(0, str(pathlib.Path(__file__).resolve().parent.parent / "examples"))
from worker import Connection, Refused, put_line

PORT = int(os.environ["PORT"])
TOKEN = "a-token-for-this-test-only"
MOST_WORKERS = 900


def start_server(folder, descriptors, memory):
    server = subprocess.Popen(
        [os.environ["PROGRAM"], "--listen", f"127.0.0.1:{PORT}", "--data", folder],
        env={**os.environ, "TOKENS": f"test:{TOKEN}", "STET_MEMORY": memory},
        stdout=subprocess.PIPE,
        preexec_fn=lambda: resource.setrlimit(resource.RLIMIT_NOFILE, (descriptors, descriptors)),
    )
    assert server.stdout.readline().startswith(b"listening")
    return server


def connect_until_full():
    workers = []
    for _ in range(MOST_WORKERS):
        try:
            workers.append(Connection(PORT, TOKEN))
        except Refused as refusal:
            assert refusal.args == ("full",)
            return workers
    raise AssertionError("the server never filled up")


def save_at_once(workers, columns):
    """Each worker holds back its last byte until all of them are ready."""
    count = len(workers)
    workers[0].ask(f"BEGIN m 1 1 {count * 512}x{columns} 8 general {count}x1 64x64")
    body = bytes(512 * columns * 8)
    for row, worker in enumerate(workers):
        line = put_line(f"m 1 1 {row},0 0", body)
        worker.socket.sendall(f"{line}\n".encode() + body[:-1])
    for worker in workers:
        worker.socket.sendall(body[-1:])
    replies = collections.Counter(worker.replies.readline() for worker in workers)
    assert replies == {b"OK\n": count}, replies
    assert workers[0].ask("STATUS m 1 1") == ["sealed"]


def check_crowd(folder, descriptors, memory, columns):
    server = start_server(folder, descriptors, memory)
    try:
        workers = connect_until_full()
        assert len(workers) >= 100
        save_at_once(workers, columns)
    finally:
        server.kill()
        server.wait()


def main():
    check_crowd("few-descriptors", descriptors=1_024, memory="2G", columns=128)

    # 128 KB is the largest piece that's read without waiting for its memory to be reserved.
    check_crowd("little-memory", descriptors=1_024, memory="96M", columns=32)


if __name__ == "__main__":
    main()
