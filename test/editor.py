"""Runs the built program on a terminal of its own, for the scripts beside this file."""
import fcntl
import os
import pty
import select
import struct
import subprocess
import termios
import time
from contextlib import contextmanager


@contextmanager
def editing(folder, exit_code=0):
    """Opens a draft, and quits at the end. `press` types keys and waits until a text is drawn."""
    terminal, its_end = pty.openpty()
    fcntl.ioctl(terminal, termios.TIOCSWINSZ, struct.pack("HHHH", 24, 80, 0, 0))
    editor = subprocess.Popen([os.environ["PROGRAM"], folder], stdin=its_end, stdout=its_end)

    def press(keys, expected):
        start, output = time.monotonic(), b""
        os.write(terminal, keys.encode())
        while expected.encode() not in output:
            assert select.select([terminal], [], [], 30)[0], f"{expected!r} wasn't shown: {output!r}"
            output += os.read(terminal, 65536)
        print(f"{keys!r}: {time.monotonic() - start:.2f} s")

    try:
        press("", "Draft")
        yield press
        os.write(terminal, b"q")
        while editor.poll() is None:
            if select.select([terminal], [], [], 0.1)[0]:
                os.read(terminal, 65536)
        assert editor.returncode == exit_code
    finally:
        editor.kill()
