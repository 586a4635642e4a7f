#!/usr/bin/env python3
"""Runs the built server at a real size, with workers in parallel, and kills it partway through a
save. To try a larger matrix than the gate does, pass its number of rows."""
import array
import concurrent.futures
import itertools
import random
import subprocess
import sys
import time

sys.dont_write_bytecode = True
from harness import EXAMPLES, PORT, Server, connect, token_of, wait_until
from worker import Refused, pair, pieces, workers_of

N = int(sys.argv[1]) if len(sys.argv) > 1 else 4_500

# The element at (row, column) of the lower triangle is BITS[row + SKEW * column]. Those are random
# bits, so some are NaNs with payloads, and a run of elements is a slice, which Python cuts quickly.
SKEW = 37
BITS = array.array("Q", random.Random(1).randbytes(8 * (SKEW + 1) * N))

# A set has as many matrices as it can, with the longest name and labels.
SET = "s" * 128
LABELS = [f"{number:032}" for number in range(64)]


def runs(indexes):
    """Splits indexes into ranges of consecutive ones."""
    groups = itertools.groupby(enumerate(indexes), lambda each: each[1] - each[0])
    return [(run[0][1], run[-1][1] + 1) for run in (list(group) for _, group in groups)]


def piece_bytes(rows, columns, with_mirror):
    values = array.array("Q")
    row_runs = runs(rows)
    for column in columns:
        for start, end in row_runs:
            diagonal = min(max(column, start), end)
            if with_mirror:
                values += BITS[column + SKEW * start : column + SKEW * diagonal : SKEW]
            values += BITS[diagonal + SKEW * column : end + SKEW * column]
    return values.tobytes()


def save(step, grid, block, worker):
    ann = connect("ann")
    mine = pieces((N, N), grid, block, worker)
    ann.ask(f"BEGIN fock 1 {step} {N}x{N} 8 lower {pair(grid)} {pair(block)}")
    ann.save(f"fock 1 {step}", worker, lambda number: piece_bytes(*mine[number], False))


def load(step, grid, block, worker):
    bodies = connect("ann").load(f"fock 1 {step}", grid, block, worker)
    for piece, body in zip(pieces((N, N), grid, block, worker), bodies, strict=True):
        assert body == piece_bytes(*piece, True), f"worker {worker} got the wrong bytes"


def member_bytes(label, step):
    return random.Random(f"{label} {step}").randbytes(512 * 512 * (1 + int(label) % 8))


def save_member(step, label):
    """Each worker lists the set's matrices in an order of its own."""
    members = [f"{each} 512x512 {1 + int(each) % 8} general 1x1 64x64" for each in LABELS]
    random.Random(label).shuffle(members)
    ann = connect("ann")
    ann.ask(f"BEGINSET {SET} 1 {step} {' '.join(members)}")
    ann.save(f"{SET}/{label} 1 {step}", (0, 0), lambda _: member_bytes(label, step))


def check_set(step):
    ann = connect("ann")
    latest = ann.ask(f"LATEST {SET}")
    assert latest[:2] == ["1", str(step)] and latest[2::4] == LABELS
    for label in LABELS:
        bodies = ann.load(f"{SET}/{label} 1 {step}", (1, 1), (7, 7), (0, 0))
        assert list(bodies) == [member_bytes(label, step)], f"{label} got the wrong bytes"


def run_workers(pool, work, step, grid, block):
    began = time.monotonic()
    for worker in [pool.submit(work, step, grid, block, worker) for worker in workers_of(grid)]:
        worker.result()
    print(f"{work.__name__} on {pair(grid)} by {pair(block)}: {time.monotonic() - began:.1f} s")


def check_largest_piece():
    ann = connect("ann")
    body = random.randbytes(512 * 512 * 32)
    ann.ask("BEGIN wide 1 1 512x512 32 general 1x1 64x64")
    ann.save("wide 1 1", (0, 0), lambda _: body)
    assert list(ann.load("wide 1 1", (1, 1), (7, 7), (0, 0))) == [body]


def reply_to(request):
    try:
        request()
        return "OK"
    except Refused as refusal:
        return refusal.args[0]


def check_abandon_races():
    """The server's cores take ABANDON and the last piece at about the same time."""
    worker, other = connect("ann"), connect("ann")

    def abandon(checkpoint):
        time.sleep(random.uniform(0, 0.005))
        other.ask(f"ABANDON {checkpoint}")

    with concurrent.futures.ThreadPoolExecutor(1) as pool:
        for step in range(200):
            checkpoint = f"race 1 {step}"
            worker.ask(f"BEGIN {checkpoint} 1x1 1 general 1x1 1x1")
            to_abandon = pool.submit(reply_to, lambda: abandon(checkpoint))
            to_put = reply_to(lambda: worker.save(checkpoint, (0, 0), lambda _: b"a"))
            to_status = reply_to(lambda: worker.ask(f"STATUS {checkpoint}"))
            replies = to_put, to_abandon.result(), to_status
            assert replies in [("OK", "sealed", "OK"), ("unknown", "OK", "unknown")], replies


def check_demo():
    command = [sys.executable, EXAMPLES / "worker.py", str(PORT), token_of("ann")]
    output = subprocess.check_output(command, text=True)
    assert "  row 2: 20 21 22 32 42\n" in output
    assert "after fock saving 10 22\nafter orbitals sealed\n" in output
    assert "fock on restarting worker 1,0\n  row 2: 120 121 122 132\n" in output
    assert "orbitals on restarting worker 1,0\n  row 2: 220 221 222\n" in output


def check_private_files(data):
    saved = [data, *data.rglob("*")]
    assert any(path.is_file() and path.parent.parent.name == "pieces" for path in saved)
    assert [path for path in saved if path.stat().st_mode & 0o077] == []


def main():
    with Server() as server:
        with concurrent.futures.ProcessPoolExecutor(8) as pool:
            run_workers(pool, save, 6, (2, 3), (64, 64))
            list(pool.map(save_member, itertools.repeat(6), LABELS))
            list(pool.map(save_member, itertools.repeat(7), LABELS[:-1]))

            # The last worker of step 7 doesn't start, so that step can't be sealed before the kill.
            workers = workers_of((4, 4))[:-1]
            saves = [pool.submit(save, 7, (4, 4), (100, 100), worker) for worker in workers]
            saves[0].result()
            server.kill()
            concurrent.futures.wait(saves)

            server.start()
            assert connect("ann").ask("MISSING fock 1 7 0,0 0") == []
            assert connect("ann").ask("LATEST fock")[:2] == ["1", "6"]
            run_workers(pool, load, 6, (5, 1), (48, 48))

            check_set(6)
            save_member(7, LABELS[-1])
            check_set(7)

            run_workers(pool, save, 7, (4, 4), (100, 100))
            assert connect("ann").ask("LATEST fock")[:2] == ["1", "7"]
            run_workers(pool, load, 7, (11, 13), (64, 32))

            # The largest set is given up, and the server is killed before it can sweep that.
            list(pool.map(save_member, itertools.repeat(8), LABELS[:-1]))
            connect("ann").ask(f"ABANDON {SET} 1 8")
            server.kill()

            server.start()
            assert reply_to(lambda: save_member(8, LABELS[-1])) == "stale"
            in_use = 1 + len(LABELS)
            wait_until(30, lambda: len(server.folders()) == in_use, "the set is still there")
            check_set(7)

        check_abandon_races()
        check_largest_piece()
        check_demo()
        server.shut_down()
        check_private_files(server.data)


if __name__ == "__main__":
    main()
