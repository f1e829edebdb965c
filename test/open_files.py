#!/usr/bin/env python3
"""Checks that the limit on open files that README.md advises lets every client in."""
import contextlib
import os
import resource
import socket
import subprocess

TOKEN = "a-token-for-this-script"
PORTS = 4096


def advised_limit(clients):
    return clients * 3 // 2 + 100


def all_get_in(clients):
    """Callers take the ports, any others but one are guests, and Ann comes last."""
    limit = advised_limit(clients)
    lines = [f"register {port}" if port < PORTS else "explain 0 1" for port in range(clients - 1)]
    with contextlib.ExitStack() as stack:
        server = subprocess.Popen(
            [os.environ["PROGRAM"], *"--listen 127.0.0.1:0 --units 64 --ports-per-unit 64".split()],
            env={**os.environ, "INSTRUCTORS": f"ann:{TOKEN}"},
            stdout=subprocess.PIPE,
            preexec_fn=lambda: resource.setrlimit(resource.RLIMIT_NOFILE, (limit, limit)),
        )
        stack.enter_context(server)
        stack.callback(server.kill)
        address = "127.0.0.1", int(server.stdout.readline().split(b":")[-1])
        for count, line in enumerate([*lines, f"instructor {TOKEN}"]):
            client = stack.enter_context(socket.create_connection(address, timeout=30))
            client.sendall(f"{line}\n".encode())
            with client.makefile() as replies:
                assert any(reply.startswith("ok ") for reply in replies), f"{limit} let in {count}"


def main():
    _, most_files = resource.getrlimit(resource.RLIMIT_NOFILE)
    if 0 <= most_files < 6400:
        with open(os.environ["SKIP_FILE"], "w") as skip:
            return skip.write("this needs to open 6,400 files\n")
    resource.setrlimit(resource.RLIMIT_NOFILE, (6400, most_files))

    assert advised_limit(4200) == 6400  # This is README.md's figure for the largest switch.
    for clients in [1, 17, 100, 300, 1000, 4200]:
        all_get_in(clients)


main()
