#!/usr/bin/env python3
"""Replaces the whole folder under the built program, on a real disk."""
import os
import shutil
from pathlib import Path

from editor import editing

with editing("backup") as press:
    press("sTwo\riOne\rAysSeal\r", "1A.")

for take_away in [shutil.rmtree, lambda folder: os.rename(folder, "aside")]:
    with editing("town", exit_code=1) as press:
        press("sOne\rsTwo\rsThree\re", "Exported")
        take_away("town")
        shutil.copytree("backup", "town")
        press("e", "something else changed")
        press("iPrecious\r", "saved yet")

    assert os.listdir("town") == ["bylaws.json"]
    assert Path("town/bylaws.json").read_bytes() == Path("backup/bylaws.json").read_bytes()
    shutil.rmtree("town")
