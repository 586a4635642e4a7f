"""What the scripts share. Those in slow/ are run by hand, after `stet build`."""
import concurrent.futures
import os
import pathlib
import resource
import subprocess
import sys
import tempfile
import time

PROJECT = pathlib.Path(__file__).resolve().parent.parent
EXAMPLES = PROJECT / "examples"
sys.path.insert(0, str(EXAMPLES))  # The scripts import the example client from there too.
from worker import Connection

PROGRAM = os.environ.get("PROGRAM", PROJECT / "tmp" / "main")
PORT = int(os.environ.get("PORT", 9400))
TWO_BYTES = "1x2 1 general 1x2 1x1"


def token_of(owner):
    return f"a-token-for-this-test-only-{owner}"


def connect(owner):
    return Connection(PORT, token_of(owner))


class Server:
    """Runs the built server on a new data folder, for as long as a `with` lasts. `descriptors` and
    `memory` limit what it may use."""

    def __init__(self, *flags, descriptors=None, memory=None):
        self.flags, self.descriptors, self.memory = flags, descriptors, memory

    def __enter__(self):
        self.scratch = tempfile.TemporaryDirectory(dir=".")
        self.data = pathlib.Path(self.scratch.name) / "data"
        self.pieces = self.data / "pieces"
        self.start()
        return self

    def __exit__(self, *_):
        self.kill()
        self.scratch.cleanup()

    def start(self):
        tokens = ",".join(f"{owner}:{token_of(owner)}" for owner in ["ann", "bob"])
        environment = {**os.environ, "TOKENS": tokens}
        if self.memory:
            environment["STET_MEMORY"] = self.memory
        self.process = subprocess.Popen(
            [PROGRAM, "--listen", f"127.0.0.1:{PORT}", "--data", self.data, *self.flags],
            env=environment,
            stdout=subprocess.PIPE,
            umask=0,  # Only the server's own modes then keep other users out of its files.
            preexec_fn=self.limit_descriptors if self.descriptors else None,
        )
        if not self.process.stdout.readline().startswith(b"listening"):
            self.kill()
            raise AssertionError("the server didn't start")

    def limit_descriptors(self):
        resource.setrlimit(resource.RLIMIT_NOFILE, (self.descriptors, self.descriptors))

    def kill(self):
        self.process.kill()
        self.process.wait()

    def shut_down(self):
        self.process.terminate()
        assert self.process.wait(30) == 0

    def folders(self):
        """The folders in `pieces`, of which each matrix has one."""
        return set(self.pieces.iterdir())


def in_parallel(count, work):
    with concurrent.futures.ThreadPoolExecutor(count) as pool:
        list(pool.map(work, range(count)))


def wait_until(seconds, is_done, complaint):
    began = time.monotonic()
    while not is_done():
        assert time.monotonic() - began < seconds, complaint
        time.sleep(0.05)
    return time.monotonic() - began


def check_small_step_goes(server, step):
    """Bob saves a byte and gives it up."""
    earlier = server.folders()
    bob = connect("bob")
    bob.ask(f"BEGIN j 1 {step} {TWO_BYTES}")
    bob.put(f"j 1 {step} 0,0 0", b"a")
    [folder] = server.folders() - earlier
    bob.ask(f"ABANDON j 1 {step}")
    took = wait_until(5, lambda: not folder.exists(), "the small step's file is still there")
    print(f"the small step went in {took:.1f} s")
