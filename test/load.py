#!/usr/bin/env python3
"""Runs the built server at full size, over real sockets.

Every port of the largest switch registers and is in a call. Then callers stream numbered lines both
ways while others redial and an instructor retires units, and every line has to arrive in order.
"""
import asyncio
import random
import time

from relay import TOKEN, need_open_files, running_relay

UNITS = PORTS_PER_UNIT = MIDDLES = 64
STREAMS, LINES = 16, 3000


class AsyncClient:
    """Sorts what arrives into replies and data, and checks that the data is in order.

    Unlike relay.Client, it reads all the time, so that thousands can talk at once.
    """

    @classmethod
    async def connect(cls, relay, first_command):
        self = cls()
        self.reader, self.writer = await asyncio.open_connection(*relay.address)
        self.replies, self.lines_received = asyncio.Queue(), 0
        self.reading = asyncio.create_task(self.read())
        await self.ask(first_command)
        return self

    async def read(self):
        body = []
        while line := (await self.reader.readline()).decode():
            self.last_line, words = line, line.split()
            if words[0] == "data":
                if int(words[2]) != self.lines_received:
                    return self.replies.put_nowait((["error", "out of order"], []))
                self.lines_received += 1
            elif words[0] in ("ok", "error"):
                self.replies.put_nowait((words, body))
                body = []
            elif words[0] not in ("incoming", "ended"):
                body.append(words)
        self.replies.put_nowait((["error", "closed"], []))

    async def reply(self):
        words, body = await self.replies.get()
        assert words[0] == "ok", words
        return words, body

    async def ask(self, command):
        self.writer.write(f"{command}\n".encode())
        return await self.reply()

    async def stream(self, call, rng):
        for batch in range(0, LINES, 50):
            for number in range(batch, batch + 50):
                padding = "x" * rng.choice([0, 100, 8000])
                self.writer.write(f"send {call} {number} {padding}\n".encode())
            for _ in range(50):
                await self.reply()


async def paths(instructor):
    """Returns each call's middle unit, having checked that no link carries two."""
    _, body = await instructor.ask("show")
    calls = [dict(zip(words[::2], words[1::2])) for words in body if words[0] == "call"]
    for side in ("entry", "exit"):
        assert len({(call[side], call["middle"]) for call in calls}) == len(calls)
    return {call["call"]: call["middle"] for call in calls}


async def run(relay):
    rng = random.Random(1)
    instructor = await AsyncClient.connect(relay, f"instructor {TOKEN}")
    clients = [await AsyncClient.connect(relay, f"register {port}") for port in range(UNITS * PORTS_PER_UNIT)]

    # The lower half of the ports dials the upper half, which fills every link of those units.
    half = len(clients) // 2
    callees = list(range(half, 2 * half))
    rng.shuffle(callees)

    async def dial(caller):
        words, _ = await clients[caller].ask(f"dial {callees[caller]}")
        return words[2]

    calls = await asyncio.gather(*(dial(caller) for caller in range(half)))
    assert len(await paths(instructor)) == half

    streamers = rng.sample(range(half), STREAMS)
    others = [caller for caller in range(half) if caller not in streamers]
    ends = [(clients[port], calls[caller]) for caller in streamers for port in (caller, callees[caller])]
    streaming = asyncio.gather(*(client.stream(call, random.Random(call)) for client, call in ends))

    # The streaming calls have to be seen to move, or this would show nothing about moves.
    before, moves_seen, rounds = await paths(instructor), 0, 0
    while not streaming.done() or rounds < 10:
        rounds += 1
        middle = before[calls[rng.choice(streamers)]]
        group = rng.sample(others, 200)
        await asyncio.gather(*(clients[caller].ask(f"hangup {calls[caller]}") for caller in group))
        await instructor.ask(f"retire middle {middle}")
        await instructor.ask(f"restore middle {middle}")
        for caller, callee in zip(group, rng.sample([callees[caller] for caller in group], len(group))):
            callees[caller] = callee
        for caller, call in zip(group, await asyncio.gather(*(dial(caller) for caller in group))):
            calls[caller] = call
        after = await paths(instructor)
        if not streaming.done():
            moves_seen += sum(before[calls[caller]] != after[calls[caller]] for caller in streamers)
        before = after
    await streaming
    assert moves_seen > 0

    for client, _ in ends:
        await client.ask("show")  # Its reply comes after all of the client's data.
        assert client.lines_received == LINES
    print(f"{len(ends) * LINES} lines arrived in order, across {moves_seen} moves of their calls")

    _, (off, on) = await instructor.ask("compare 100000 100 1")
    assert off[3] == on[3] == "100000" and on[5] == "0"

    # The slowest state: every call is on a retiring unit, and has nowhere to go.
    for middle in range(MIDDLES):
        await instructor.ask(f"retire middle {middle}")
    started = time.monotonic()
    await clients[0].ask(f"hangup {calls[0]}")
    print(f"a hangup among {half} stranded calls took {time.monotonic() - started:.3f} s")
    assert len(await paths(instructor)) == half - 1

    # A shutdown then ends all of those calls, and has time to say goodbye to every client.
    relay.process.terminate()
    await asyncio.gather(*(client.reading for client in clients))
    assert all(client.last_line == "bye shutting_down\n" for client in clients)


def main():
    need_open_files(8192)
    with running_relay(units=UNITS, ports_per_unit=PORTS_PER_UNIT, middles=MIDDLES) as relay:
        asyncio.run(asyncio.wait_for(run(relay), 240))
        assert relay.process.wait(30) == 0


main()
