"""What the scripts about disk space share. Those in slow/ are run by hand, after `stet build`."""
import concurrent.futures
import contextlib
import os
import pathlib
import subprocess
import sys
import tempfile
import time

PROJECT = pathlib.Path(__file__).resolve().parent.parent
sys.path.insert(0, str(PROJECT / "examples"))
from worker import Connection

PROGRAM = os.environ.get("PROGRAM", PROJECT / "tmp" / "main")
PORT = int(os.environ.get("PORT", 9400))
TWO_BYTES = "1x2 1 general 1x2 1x1"


def token_of(owner):
    return f"a-token-for-this-test-only-{owner}"


def connect(owner):
    return Connection(PORT, token_of(owner))


@contextlib.contextmanager
def running_server(*flags):
    """Starts a server on a new data folder, and yields its folder of pieces."""
    tokens = ",".join(f"{owner}:{token_of(owner)}" for owner in ["ann", "bob"])
    with tempfile.TemporaryDirectory(dir=".") as data:
        command = [PROGRAM, "--listen", f"127.0.0.1:{PORT}", "--data", data, *flags]
        environment = {**os.environ, "TOKENS": tokens}
        server = subprocess.Popen(command, env=environment, stdout=subprocess.PIPE)
        try:
            assert server.stdout.readline().startswith(b"listening")
            yield pathlib.Path(data) / "pieces"
        finally:
            server.kill()
            server.wait()


def in_parallel(count, work):
    with concurrent.futures.ThreadPoolExecutor(count) as pool:
        list(pool.map(work, range(count)))


def wait_until(seconds, is_done, complaint):
    began = time.monotonic()
    while not is_done():
        assert time.monotonic() - began < seconds, complaint
        time.sleep(0.05)
    return time.monotonic() - began


def check_small_step_goes(pieces, step):
    """Bob saves a byte and gives it up."""
    earlier = set(pieces.iterdir())
    bob = connect("bob")
    bob.ask(f"BEGIN j 1 {step} {TWO_BYTES}")
    bob.put(f"j 1 {step} 0,0 0", b"a")
    [folder] = set(pieces.iterdir()) - earlier
    bob.ask(f"ABANDON j 1 {step}")
    took = wait_until(5, lambda: not folder.exists(), "the small step's file is still there")
    print(f"the small step went in {took:.1f} s")
