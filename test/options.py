#!/usr/bin/env python3
"""Checks that the built relay refuses a size that's out of range."""
import os
import subprocess

for option, size, most in [("--units", 65, 64), ("--ports-per-unit", 65, 64), ("--middles", 0, 128)]:
    command = [os.environ["PROGRAM"], "--listen", "127.0.0.1:0", option, str(size)]
    ended = subprocess.run(command, capture_output=True, text=True, timeout=30)
    assert (ended.returncode, ended.stdout) == (2, ""), ended
    assert ended.stderr == f"error: {option} must be 1 to {most}\n", ended
