"""What the scripts here share: starting the built relay, and talking to it."""
import collections
import contextlib
import os
import resource
import socket
import subprocess
import sys

TOKEN = "a-token-for-these-scripts"

Relay = collections.namedtuple("Relay", "process address")


@contextlib.contextmanager
def running_relay(open_files=None, **options):
    """Runs the relay on any free port, with options such as ports_per_unit=2."""
    command = [os.environ["PROGRAM"], "--listen", "127.0.0.1:0"]
    for name, value in options.items():
        command += [f"--{name.replace('_', '-')}", str(value)]

    def limit_open_files():
        resource.setrlimit(resource.RLIMIT_NOFILE, (open_files, open_files))

    with subprocess.Popen(
        command,
        env={**os.environ, "INSTRUCTORS": f"ann:{TOKEN}"},
        stdout=subprocess.PIPE,
        preexec_fn=limit_open_files if open_files else None,
    ) as process:
        try:
            line = process.stdout.readline()
            assert line.startswith(b"listening on "), line
            yield Relay(process, ("127.0.0.1", int(line.split(b":")[-1])))
        finally:
            process.kill()


def need_open_files(count):
    """Lets this script open that many files, or skips it if the machine doesn't allow that."""
    _, most = resource.getrlimit(resource.RLIMIT_NOFILE)
    if 0 <= most < count:
        with open(os.environ["SKIP_FILE"], "w") as skip:
            skip.write(f"this needs to open {count:,} files\n")
        sys.exit()
    resource.setrlimit(resource.RLIMIT_NOFILE, (count, most))


class Client:
    def __init__(self, relay, port=None, timeout=120):
        self.socket = socket.create_connection(relay.address, timeout=timeout)
        self.lines = self.socket.makefile("rb")
        if port is not None:
            self.send(f"register {port}\n", f"ok port {port}")

    def send(self, text, *replies):
        self.socket.sendall(text.encode())
        self.expect(*replies)

    def expect(self, *lines):
        for expected in lines:
            line = self.lines.readline().decode()
            assert line == f"{expected}\n", f"expected {expected!r}, but got {line!r}"

    def ask(self, line, status="ok"):
        """Returns the lines that came before the reply's last, and that one, all split into words."""
        self.send(f"{line}\n")
        body = []
        for reply in self.lines:
            words = reply.decode().split()
            if words[0] in ("ok", "error"):
                assert words[0] == status, (line, words)
                return body, words
            body.append(words)
        raise AssertionError(f"{line!r} got only {body} before the connection closed")

    def close(self):
        self.lines.close()
        self.socket.close()
