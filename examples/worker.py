"""A worker's side of the protocol, in plain Python.

Run it to see six workers save a symmetric matrix and two restart from it, and then the same for a
set of two matrices:

    python3 examples/worker.py PORT TOKEN
"""
import dataclasses
import socket
import struct
import sys
import zlib

STRIP = 512


class Refused(Exception):
    pass


def indexes(size, block, workers, worker):
    """The rows or the columns of the matrix that a worker holds, in its local order."""
    starts = range(worker * block, size, workers * block)
    return [index for start in starts for index in range(start, min(start + block, size))]


def pieces(size, grid, block, worker):
    """A worker's pieces in the order of their numbers, each as its rows and its columns."""
    rows, columns = (indexes(*axis) for axis in zip(size, block, grid, worker))
    return [
        (rows[down : down + STRIP], columns[across : across + STRIP])
        for across in range(0, len(columns), STRIP)
        for down in range(0, len(rows), STRIP)
    ]


def pair(numbers, separator="x"):
    return f"{numbers[0]}{separator}{numbers[1]}"


def checksum(words, body):
    return zlib.crc32(body, zlib.crc32(words.encode()))


def put_line(piece, body):
    """`piece` is the words that say which one it is."""
    words = f"PUT {piece} {len(body)}"
    return f"{words} {checksum(words, body)}"


class Connection:
    def __init__(self, port, token, host="127.0.0.1"):
        self.socket = socket.create_connection((host, port))
        self.replies = self.socket.makefile("rb")
        self.ask(f"AUTH {token}")

    def ask(self, line, body=b""):
        """Returns the words that follow OK."""
        self.socket.sendall(line.encode() + b"\n" + body)
        reply = self.replies.readline().decode()
        if not reply.endswith("\n"):
            raise ConnectionError("the server closed the connection")
        status, *words = reply.split()
        if status != "OK":
            raise Refused(*words)
        return words

    def put(self, piece, body):
        self.ask(put_line(piece, body), body)

    def save(self, checkpoint, worker, read_piece):
        """Sends the pieces that the server lacks. To resume, just call it again."""
        address = f"{checkpoint} {pair(worker, ',')}"
        start = 0
        while numbers := [int(word) for word in self.ask(f"MISSING {address} {start}")]:
            for number in numbers:
                self.put(f"{address} {number}", read_piece(number))
            start = numbers[-1] + 1

    def load(self, checkpoint, grid, block, worker):
        """Yields the bytes of each of the worker's pieces."""
        address = f"{checkpoint} {pair(grid)} {pair(block)} {pair(worker, ',')}"
        _, count = self.ask(f"SHARE {address}")
        for number in range(int(count)):
            line = f"GET {address} {number}"
            size, expected = map(int, self.ask(line))
            body = self.replies.read(size)
            if len(body) != size or checksum(line, body) != expected:
                raise ConnectionError("a piece changed on the way")
            yield body


# The rest is the demonstration. Its elements are doubles.

SAVING_GRID, SAVING_BLOCK = (2, 3), (1, 1)
RESTARTING_GRID, RESTARTING_BLOCK = (2, 1), (2, 2)


def workers_of(grid):
    return [(row, column) for row in range(grid[0]) for column in range(grid[1])]


@dataclasses.dataclass
class Matrix:
    size: tuple
    symmetry: str
    first_value: int

    def words(self):
        return f"{pair(self.size)} 8 {self.symmetry} {pair(SAVING_GRID)} {pair(SAVING_BLOCK)}"

    def piece_bytes(self, worker, number):
        rows, columns = pieces(self.size, SAVING_GRID, SAVING_BLOCK, worker)[number]
        values = [
            self.first_value + 10 * row + column
            for column in columns
            for row in rows
            if self.symmetry == "general" or row >= column
        ]
        return struct.pack(f"{len(values)}d", *values)

    def save(self, server, checkpoint, worker):
        server.save(checkpoint, worker, lambda number: self.piece_bytes(worker, number))


def restart(server, checkpoint, shape, heading):
    """Prints each restarting worker's rows. `shape` is ROWSxCOLUMNS, as LATEST gives it."""
    size = tuple(map(int, shape.split("x")))
    for worker in workers_of(RESTARTING_GRID):
        [(rows, _)] = pieces(size, RESTARTING_GRID, RESTARTING_BLOCK, worker)
        [body] = server.load(checkpoint, RESTARTING_GRID, RESTARTING_BLOCK, worker)
        values = [value for (value,) in struct.iter_unpack("d", body)]
        print(heading, pair(worker, ","))
        for offset, row in enumerate(rows):
            print(f"  row {row}:", *(f"{value:2.0f}" for value in values[offset :: len(rows)]))


def demo_single(server):
    matrix = Matrix((5, 5), "lower", 0)
    server.ask(f"BEGIN demo 1 7 {matrix.words()}")
    for worker in workers_of(SAVING_GRID):
        matrix.save(server, "demo 1 7", worker)
        print("after worker", pair(worker, ","), *server.ask("STATUS demo 1 7"))

    attempt, step, shape, *_ = server.ask("LATEST demo")
    restart(server, f"demo {attempt} {step}", shape, "restarting worker")


def demo_set(server):
    matrices = {"fock": Matrix((4, 4), "lower", 100), "orbitals": Matrix((4, 3), "general", 200)}
    members = [f"{label} {matrix.words()}" for label, matrix in matrices.items()]
    server.ask(f"BEGINSET job 1 7 {' '.join(members)}")
    for label, matrix in matrices.items():
        for worker in workers_of(SAVING_GRID):
            matrix.save(server, f"job/{label} 1 7", worker)
        print("after", label, *server.ask("STATUS job 1 7"))

    # One LATEST gives the step for all of the matrices, and then four words for each.
    attempt, step, *words = server.ask("LATEST job")
    for label, shape in zip(words[0::4], words[1::4]):
        restart(server, f"job/{label} {attempt} {step}", shape, f"{label} on restarting worker")


if __name__ == "__main__":
    connection = Connection(int(sys.argv[1]), sys.argv[2])
    demo_single(connection)
    demo_set(connection)
