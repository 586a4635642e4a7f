"""A worker's side of the protocol, in plain Python.

Run it to see six workers save a symmetric matrix and two restart from it, and then the same for a
set of two matrices:

    python3 examples/worker.py PORT TOKEN
"""
import socket
import struct
import sys
import zlib

STRIP = 512


class Refused(Exception):
    pass


def indexes(size, block, workers, worker):
    """The rows or the columns of the matrix that a worker holds, in its local order."""
    starts = range(worker * block, size, workers * block)
    return [index for start in starts for index in range(start, min(start + block, size))]


def pieces(size, grid, block, worker):
    """A worker's pieces in the order of their numbers, each as its rows and its columns."""
    rows, columns = (indexes(*axis) for axis in zip(size, block, grid, worker))
    return [
        (rows[down : down + STRIP], columns[across : across + STRIP])
        for across in range(0, len(columns), STRIP)
        for down in range(0, len(rows), STRIP)
    ]


def pair(numbers, separator="x"):
    return f"{numbers[0]}{separator}{numbers[1]}"


class Connection:
    def __init__(self, port, token, host="127.0.0.1"):
        self.socket = socket.create_connection((host, port))
        self.replies = self.socket.makefile("rb")
        self.ask(f"AUTH {token}")

    def ask(self, line, body=b""):
        """Returns the words that follow OK."""
        self.socket.sendall(line.encode() + b"\n" + body)
        reply = self.replies.readline().decode()
        if not reply.endswith("\n"):
            raise ConnectionError("the server closed the connection")
        status, *words = reply.split()
        if status != "OK":
            raise Refused(*words)
        return words

    def save(self, checkpoint, worker, read_piece):
        """Sends the pieces that the server lacks. To resume, just call it again."""
        address = f"{checkpoint} {pair(worker, ',')}"
        start = 0
        while numbers := [int(word) for word in self.ask(f"MISSING {address} {start}")]:
            for number in numbers:
                body = read_piece(number)
                words = f"PUT {address} {number} {len(body)}"
                self.ask(f"{words} {zlib.crc32(body, zlib.crc32(words.encode()))}", body)
            start = numbers[-1] + 1

    def load(self, checkpoint, grid, block, worker):
        """Yields the bytes of each of the worker's pieces."""
        address = f"{checkpoint} {pair(grid)} {pair(block)} {pair(worker, ',')}"
        _, count = self.ask(f"SHARE {address}")
        for number in range(int(count)):
            line = f"GET {address} {number}"
            size, checksum = map(int, self.ask(line))
            body = self.replies.read(size)
            if len(body) != size or zlib.crc32(body, zlib.crc32(line.encode())) != checksum:
                raise ConnectionError("a piece changed on the way")
            yield body


def print_rows(rows, body):
    values = [value for (value,) in struct.iter_unpack("d", body)]
    for offset, row in enumerate(rows):
        print(f"  row {row}:", *(f"{value:2.0f}" for value in values[offset :: len(rows)]))


def demo_single(server):
    size = (5, 5)

    server.ask("BEGIN demo 1 7 5x5 8 lower 2x3 1x1")
    for worker in [(row, column) for row in range(2) for column in range(3)]:

        def read_piece(number):
            rows, columns = pieces(size, (2, 3), (1, 1), worker)[number]
            values = [10 * row + column for column in columns for row in rows if row >= column]
            return struct.pack(f"{len(values)}d", *values)

        server.save("demo 1 7", worker, read_piece)
        print("after worker", pair(worker, ","), *server.ask("STATUS demo 1 7"))

    attempt, step, *_ = server.ask("LATEST demo")
    for worker in [(0, 0), (1, 0)]:
        [(rows, _)] = pieces(size, (2, 1), (2, 2), worker)
        [body] = server.load(f"demo {attempt} {step}", (2, 1), (2, 2), worker)
        print("restarting worker", pair(worker, ","))
        print_rows(rows, body)


def demo_set(server):
    grid, block = (2, 3), (1, 1)

    # Each label's size, its symmetry, and the value of its first element.
    matrices = {"fock": ((4, 4), "lower", 100), "orbitals": ((4, 3), "general", 200)}
    members = [
        f"{label} {pair(size)} 8 {symmetry} {pair(grid)} {pair(block)}"
        for label, (size, symmetry, _) in matrices.items()
    ]
    server.ask(f"BEGINSET job 1 7 {' '.join(members)}")
    for label, (size, symmetry, first) in matrices.items():
        for worker in [(row, column) for row in range(2) for column in range(3)]:

            def read_piece(number):
                rows, columns = pieces(size, grid, block, worker)[number]
                values = [
                    first + 10 * row + column
                    for column in columns
                    for row in rows
                    if symmetry == "general" or row >= column
                ]
                return struct.pack(f"{len(values)}d", *values)

            server.save(f"job/{label} 1 7", worker, read_piece)
        print("after", label, *server.ask("STATUS job 1 7"))

    # One LATEST gives the step for all of the matrices, and then four words for each.
    attempt, step, *words = server.ask("LATEST job")
    for label, shape in zip(words[0::4], words[1::4]):
        size = tuple(map(int, shape.split("x")))
        for worker in [(0, 0), (1, 0)]:
            [(rows, _)] = pieces(size, (2, 1), (2, 2), worker)
            [body] = server.load(f"job/{label} {attempt} {step}", (2, 1), (2, 2), worker)
            print(label, "on restarting worker", pair(worker, ","))
            print_rows(rows, body)


if __name__ == "__main__":
    connection = Connection(int(sys.argv[1]), sys.argv[2])
    demo_single(connection)
    demo_set(connection)
