#!/usr/bin/env python3
"""Replaces the whole folder under the built program, on a real disk."""
import fcntl
import os
import pty
import select
import shutil
import struct
import subprocess
import termios
from contextlib import contextmanager
from pathlib import Path


@contextmanager
def editing(folder, exit_code):
    terminal, its_end = pty.openpty()
    fcntl.ioctl(terminal, termios.TIOCSWINSZ, struct.pack("HHHH", 24, 80, 0, 0))
    editor = subprocess.Popen([os.environ["PROGRAM"], folder], stdin=its_end, stdout=its_end)

    def press(keys, expected):
        output = b""
        os.write(terminal, keys.encode())
        while expected.encode() not in output:
            assert select.select([terminal], [], [], 30)[0], f"{expected!r} wasn't shown: {output!r}"
            output += os.read(terminal, 65536)

    try:
        press("", "Bylaws")
        yield press
        os.write(terminal, b"q")
        while editor.poll() is None:
            if select.select([terminal], [], [], 0.1)[0]:
                os.read(terminal, 65536)
        assert editor.returncode == exit_code
    finally:
        editor.kill()


with editing("backup", exit_code=0) as press:
    press("sTwo\riOne\rAysSeal\r", "1A.")

for take_away in [shutil.rmtree, lambda folder: os.rename(folder, "aside")]:
    with editing("town", exit_code=1) as press:
        press("sOne\rsTwo\rsThree\re", "Exported")
        take_away("town")
        shutil.copytree("backup", "town")
        press("e", "something else changed")
        press("iPrecious\r", "saved yet")

    assert os.listdir("town") == ["bylaws.json"]
    assert Path("town/bylaws.json").read_bytes() == Path("backup/bylaws.json").read_bytes()
    shutil.rmtree("town")
