#!/usr/bin/env python3
"""Fills the largest switch with practice calls, through the built server, pins them and clears them."""
import contextlib
import random
import time

from relay import TOKEN, Client, running_relay

UNITS = PORTS_PER_UNIT = 64
MIDDLES = 128
CALLS = UNITS * PORTS_PER_UNIT // 2


class Instructor(Client):
    """Watches the switch, and times each kind of command."""

    def __init__(self, relay):
        super().__init__(relay)
        self.slowest = {}
        self.ask(f"instructor {TOKEN}")
        self.ask("watch on")

    def ask(self, command, status="ok"):
        started = time.monotonic()
        body, words = super().ask(command, status)
        verb = command.split()[0]
        self.slowest[verb] = max(self.slowest.get(verb, 0), time.monotonic() - started)
        return body, words

    def place_as_explained(self, caller, callee):
        """Returns how many calls moved."""
        (_, _, *moves), forecast = self.ask(f"explain {caller} {callee}")
        (*moved, call), reply = self.ask(f"place {caller} {callee}")
        assert reply[3:] == forecast[2:] and call[-1] == "practice"
        assert [event[2:] for event in moved] == [move[1:] for move in moves]
        self.newest = reply[2]
        return len(moves)

    def pin_newest(self):
        assert self.ask(f"pin {self.newest}") == ([], ["ok", "pin", self.newest])

    def check_matrix(self, count):
        body, _ = self.ask("show")
        calls = [dict(zip(words[::2], map(int, words[1::2]))) for words in body if words[0] == "call"]
        for side in ("entry", "exit"):
            assert len({(call[side], call["middle"]) for call in calls}) == len(calls) == count
        cells = [[[] for _ in range(UNITS)] for _ in range(UNITS)]
        for call in calls:
            cells[call["entry"]][call["exit"]].append(call["middle"])
        assert self.ask("matrix")[0] == [
            ["row", f"{entry}:", *(",".join(map(str, sorted(cell))) or "-" for cell in row)]
            for entry, row in enumerate(cells)
        ]


@contextlib.contextmanager
def fresh_switch(working_middles):
    """Yields the instructor of an empty switch, whose other middle units are retired."""
    with running_relay(units=UNITS, ports_per_unit=PORTS_PER_UNIT, middles=MIDDLES) as relay:
        ann = Instructor(relay)
        for middle in range(MIDDLES):
            if middle not in working_middles:
                ann.ask(f"retire middle {middle}")
        yield ann


def shuffled_pairs():
    """The lower half of the ports calls the upper half."""
    rng = random.Random(1)
    return list(zip(rng.sample(range(CALLS), CALLS), rng.sample(range(CALLS, 2 * CALLS), CALLS)))


def fill_and_clear(ann):
    # There are just enough middle units for every call.
    assert sum(ann.place_as_explained(*pair) for pair in shuffled_pairs()) > 0
    ann.check_matrix(CALLS)

    # The slowest state: every call is on a retiring unit, and has nowhere to go.
    for middle in range(PORTS_PER_UNIT):
        ann.ask(f"retire middle {middle}")
    assert ann.ask("clear 1")[1] == ["ok", "clear", "1"]
    ann.ask(f"restore middle {MIDDLES - 1}")
    ann.check_matrix(CALLS - 1)

    events, reply = ann.ask("clear all")
    assert reply == ["ok", "clear", f"{CALLS - 1}"]
    assert events[: CALLS - 1] == [f"event ended {call} cleared".split() for call in range(2, CALLS + 1)]
    assert [event[4] for event in events[CALLS - 1 :]] == ["retired"] * PORTS_PER_UNIT
    ann.ask(f"place 0 {2 * CALLS - 1} via {MIDDLES - 1}")
    ann.check_matrix(1)
    ann.ask("clear all")


def pin_every_call(ann):
    # With one middle unit too few, no pinned call moves, and so some calls are blocked.
    blocked, reasons = [], set()
    for caller, callee in shuffled_pairs():
        _, forecast = ann.ask(f"explain {caller} {callee}")
        if forecast[2] == "blocked":
            assert ann.ask(f"place {caller} {callee}", status="error")[1] == ["error", "blocked"]
            blocked.append((caller, callee))
            reasons.add(forecast[3])
        else:
            assert ann.place_as_explained(caller, callee) == 0
            ann.pin_newest()
    assert "pinned" in reasons

    # One more middle unit brings back the guarantee, and they all connect.
    ann.ask("restore middle 0")
    moved = 0
    for pair in blocked:
        moved += ann.place_as_explained(*pair)
        ann.pin_newest()
    assert moved > 0

    calls = [words for words in ann.ask("show")[0] if words[0] == "call"]
    assert [words[-1] for words in calls] == ["pinned"] * CALLS
    for words in calls:
        assert ann.ask(f"unpin {words[1]}") == ([], ["ok", "unpin", words[1]])
    assert [words for words in ann.ask("show")[0] if words[0] == "call"] == [words[:-1] for words in calls]
    assert ann.ask("clear all")[1] == ["ok", "clear", f"{CALLS}"]


def pin_the_longest_chains(ann):
    """The slowest search: 961 pairs, whose chains cross every unit and are pinned at the far end."""
    ports = [iter(range(unit * PORTS_PER_UNIT, (unit + 1) * PORTS_PER_UNIT)) for unit in range(UNITS)]
    for start in (0, 1):  # One chain starts at entry unit 0, and the other at exit unit 1.
        for step, unit in enumerate(range(start, UNITS - 2, 2), start):
            entry, exit = (unit + 2, unit) if step % 2 else (unit, unit + 2)
            for middle in range(31, 62) if step % 2 else range(31):
                ann.newest = ann.ask(f"place {next(ports[entry])} {next(ports[exit])} via {middle}")[1][2]
                if unit + 4 >= UNITS:
                    ann.pin_newest()

    caller, callee = next(ports[0]), next(ports[1])
    assert ann.ask(f"explain {caller} {callee}")[1][2:] == ["blocked", "pinned"]
    ann.ask(f"unpin {ann.newest}")
    assert ann.place_as_explained(caller, callee) == 31


for trial, working_middles in [
    (fill_and_clear, range(PORTS_PER_UNIT)),
    (pin_every_call, [*range(1, PORTS_PER_UNIT - 1), MIDDLES - 1]),
    (pin_the_longest_chains, range(62)),
]:
    with fresh_switch(working_middles) as ann:
        trial(ann)
    for verb, seconds in ann.slowest.items():
        print(f"{trial.__name__}: the slowest {verb} took {seconds:.3f} s")
