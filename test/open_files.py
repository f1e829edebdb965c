#!/usr/bin/env python3
"""Checks that the limit on open files that README.md advises lets every client in."""
import contextlib

from relay import TOKEN, Client, need_open_files, running_relay

PORTS = 4096


def advised_limit(clients):
    return clients * 3 // 2 + 100


def all_get_in(clients):
    """Callers take the ports, any others but one are guests, and Ann comes last."""
    limit = advised_limit(clients)
    lines = [f"register {port}" if port < PORTS else "explain 0 1" for port in range(clients - 1)]
    with contextlib.ExitStack() as stack:
        relay = stack.enter_context(running_relay(open_files=limit, units=64, ports_per_unit=64))
        for line in [*lines, f"instructor {TOKEN}"]:
            client = Client(relay, timeout=30)
            stack.callback(client.close)
            client.ask(line)


need_open_files(6400)
assert advised_limit(4200) == 6400  # This is README.md's figure for the largest switch.
for clients in [1, 17, 100, 300, 1000, 4200]:
    all_get_in(clients)
