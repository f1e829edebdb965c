#!/usr/bin/env python3
"""Has one caller, A, stream to another, B, that reads more slowly, through the built server.

src/scenes/slow_readers.tests draws many such cases, but only real sockets have the system's buffers and resets.
"""
import concurrent.futures
import contextlib
import itertools
import socket
import threading
import time

from relay import Client, running_relay


def payload(number):
    return b"%08d" % number * 1000


def in_background(work):
    threading.Thread(target=work, daemon=True).start()


def read_slowly(client, rate):
    """Yields each line until the relay closes the connection, at `rate` bytes a second."""
    due = time.monotonic()
    for line in client.lines:
        yield line
        due += len(line) / rate
        if (early := due - time.monotonic()) > 0:
            time.sleep(early)


class Streamer(Client):
    """Sends until its call ends, and reads all of its own output at once."""

    def start(self, payloads):
        self.sent, self.data, self.ending = 0, [], None
        in_background(lambda: self.send_all(payloads))
        in_background(self.read_all)

    def send_all(self, payloads):
        with contextlib.suppress(OSError):  # The server is killed when a trial is over.
            for data in itertools.takewhile(lambda _: not self.ending, payloads):
                self.socket.sendall(b"send 1 %s\n" % data)

    def read_all(self):
        with contextlib.suppress(OSError):
            for line in self.lines:
                if line == b"ok sent 1\n":
                    self.sent += 1
                elif line.startswith(b"data 1 "):
                    self.data.append(line[7:-1])
                else:
                    self.ending = line
                    return


@contextlib.contextmanager
def stream(payloads):
    with running_relay() as relay:
        a, b = Streamer(relay, port=0, timeout=30), Client(relay, port=5, timeout=30)
        a.send("dial 5\n", "ok call 1 middle 0 moved 0")
        b.expect("incoming 1 from 0")
        a.start(payloads)
        yield a, b


def endless_stream():
    return stream(map(payload, itertools.count()))


def read_for(seconds, lines):
    end = time.monotonic() + seconds
    while time.monotonic() < end:
        yield next(lines)


def wait_until(is_done):
    end = time.monotonic() + 10
    while not is_done():
        assert time.monotonic() < end, "A is still waiting after 10 s"
        time.sleep(0.01)


def sends_and_hangs_up(rate, count):
    with endless_stream() as (a, b):
        lines, sent = read_slowly(b, rate), [b"line %d" % number for number in range(count)]
        list(read_for(3, lines))
        b.socket.sendall(b"".join(b"send 1 %s\n" % data for data in sent) + b"hangup 1\n")
        assert any(a.ending for _ in read_for(10, lines)), f"A got {len(a.data)} lines in 10 s"
        assert a.data == sent and a.ending == b"ended 1 hangup\n"


def echoes(count, size):
    sent = [payload(number)[:size] for number in range(count)]
    with stream(sent) as (a, b):
        data = (line for line in read_slowly(b, 1_000_000) if line != b"ok sent 1\n")
        for line in itertools.islice(data, count):
            b.socket.sendall(b"send" + line.removeprefix(b"data"))
        wait_until(lambda: len(a.data) == count)
        assert a.data == sent and a.ending is None


def reads_to_the_end(rate, end, last_lines):
    with endless_stream() as (a, b):
        lines = read_slowly(b, rate)
        received = list(read_for(3, lines))
        end(b.socket)
        received += lines
        wait_until(lambda: a.ending)
        assert a.ending == b"ended 1 disconnected\n"
        expected = [b"data 1 %s\n" % payload(number) for number in range(a.sent)] + last_lines
        assert received == expected, f"B got {len(received)} of {len(expected)} lines"


def closes_its_sending_side(rate):
    reads_to_the_end(rate, lambda b: b.shutdown(socket.SHUT_WR), [])


def sends_a_long_line(rate, size):
    reads_to_the_end(rate, lambda b: b.sendall(b"x" * size + b"\n"), [b"bye line_too_long\n"])


def talks_on_after_a_long_line(rate):
    """If the relay closed the connection too soon, the next of these lines would reset it."""

    def talk(b):
        with contextlib.suppress(OSError):
            while True:
                b.sendall(b"x" * 9000 + b"\n")
                time.sleep(3)

    reads_to_the_end(rate, lambda b: in_background(lambda: talk(b)), [b"bye line_too_long\n"])


TRIALS = [
    (sends_and_hangs_up, 100_000, 1000),
    (sends_and_hangs_up, 32_000, 200),
    (sends_and_hangs_up, 32_000, 10_000),
    (echoes, 5000, 8000),
    (echoes, 500_000, 0),  # Each reply is longer than the line that was echoed.
    (closes_its_sending_side, 100_000),
    (closes_its_sending_side, 32_000),
    (sends_a_long_line, 100_000, 9000),
    (sends_a_long_line, 32_000, 100_000_000),
    (talks_on_after_a_long_line, 32_000),
]

with concurrent.futures.ThreadPoolExecutor(len(TRIALS)) as pool:
    runs = [pool.submit(*trial) for trial in TRIALS]
failures = [
    f"{trial.__name__}{tuple(arguments)}: {run.exception()!r}"
    for (trial, *arguments), run in zip(TRIALS, runs)
    if run.exception()
]
assert not failures, "\n".join(failures)
