#!/usr/bin/env python3
"""Runs the built server with few file descriptors, and connects more workers than fit."""
import os
import pathlib
import resource
import subprocess
import sys

sys.dont_write_bytecode = True
sys.path.insert(0, str(pathlib.Path(__file__).resolve().parent.parent / "examples"))
from worker import Connection, Refused

PORT = int(os.environ["PORT"])
TOKEN = "a-token-for-this-test-only"
MOST_WORKERS = 900


def start_server(descriptors):
    server = subprocess.Popen(
        [os.environ["PROGRAM"], "--listen", f"127.0.0.1:{PORT}", "--data", "data"],
        env={**os.environ, "TOKENS": f"test:{TOKEN}"},
        stdout=subprocess.PIPE,
        preexec_fn=lambda: resource.setrlimit(resource.RLIMIT_NOFILE, (descriptors, descriptors)),
    )
    assert server.stdout.readline().startswith(b"listening")
    return server


def connect_until_full():
    workers = []
    for _ in range(MOST_WORKERS):
        try:
            workers.append(Connection(PORT, TOKEN))
        except Refused as refusal:
            assert refusal.args == ("full",)
            return workers
    raise AssertionError("the server never filled up")


def main():
    server = start_server(descriptors=1_024)
    try:
        assert len(connect_until_full()) >= 100
    finally:
        server.kill()


if __name__ == "__main__":
    main()
