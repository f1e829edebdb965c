#!/usr/bin/env python3
"""Checks that a client gets its notices while its own command is unfinished.

This runs the built server, because a `compare` takes no time on a simulated clock. Commands that
wait for another client are tested in src/scenes/backlogs.tests.
"""
import socket
import struct

from relay import TOKEN, Client, running_relay

COMPARE = "compare 100000 100 1\n"


def large_switch():
    """A switch on which the longest `compare` takes seconds."""
    return running_relay(units=64, ports_per_unit=64, middles=128)


def instructor_who_sent(relay, text):
    """The server is at work on `text` by the time it sends the replies that come before it."""
    ann = Client(relay, port=0)
    ann.send(f"instructor {TOKEN}\nwatch on\n{text}", "ok instructor", "ok watch on")
    return ann


def every_notice_arrives(unfinished):
    """If a notice waited for the command to end, its reply would come in place of the next."""
    with large_switch() as relay:
        bob = Client(relay, port=1)
        bob.send(f"instructor {TOKEN}\n", "ok instructor")
        ann = instructor_who_sent(relay, unfinished)
        bob.send("dial 0\n", "ok call 1 middle 0 moved 0")
        ann.expect("event call 1 from 1 to 0 entry 0 middle 0 exit 0", "incoming 1 from 1")
        bob.send("fail middle 0\n", "ok middle 0 failed calls 0 moved 1 dropped 0")
        ann.expect("event moved 1 middle 0 to 1", "event unit middle 0 failed calls 0")

        # This is more than an outbox holds.
        for number in range(20):
            bob.send(f"send 1 {number:8000}\n", "ok sent 1")
            ann.expect(f"data 1 {number:8000}")
        bob.send("hangup 1\n", "ok hangup 1")
        ann.expect("ended 1 hangup", "event ended 1 hangup")


def a_reset_ends_the_call_during_a_compare():
    with large_switch() as relay:
        bob = Client(relay, port=1)
        ann = instructor_who_sent(relay, COMPARE)
        bob.send(f"instructor {TOKEN}\ndial 0\n", "ok instructor", "ok call 1 middle 0 moved 0")
        ann.expect("event call 1 from 1 to 0 entry 0 middle 0 exit 0", "incoming 1 from 1")
        ann.socket.setsockopt(socket.SOL_SOCKET, socket.SO_LINGER, struct.pack("ii", 1, 0))
        ann.close()
        bob.send("compare 20000 100 1\n", "ended 1 disconnected")  # This is the shorter trial.


a_reset_ends_the_call_during_a_compare()
for unfinished in ["", "\n\n", "sho", COMPARE, COMPARE + "sho", COMPARE + "quit\n"]:
    every_notice_arrives(unfinished)
