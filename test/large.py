#!/usr/bin/env python3
"""Edits, joins and brings in bylaws of 5,000 clauses, which all cite something, in the built program."""
import json
import os
import time
from pathlib import Path

from editor import editing

SECTIONS = 1000
FAMILY = ["", "(1)", "(1)(a)", "(1)(b)", "(2)"]
COUNT = SECTIONS * len(FAMILY)
FILLER = "the council must give notice to every ratepayer before it acts. " * 3


def wording(at):
    """The last clause cites every section. Each of the others cites its mirror image."""
    is_last = at == COUNT - 1
    everything = {"members": list(range(0, COUNT, len(FAMILY))), "through": " to "}
    target = {"range": everything} if is_last else {"clause": COUNT - 1 - at}
    manner = {"noun": "section", "is_plural": is_last, "is_capitalized": False, "is_relative": False}
    citation = {"manner": manner, "parts": [{"joiner": "", "target": target}]}
    return {"pieces": [{"words": "Under "}, {"citation": citation}, {"words": ", " + FILLER}]}


def write_bylaws(folder):
    numbers = [f"{section + 1}{rest}" for section in range(SECTIONS) for rest in FAMILY]
    clauses = [{"id": at, "number": number} for at, number in enumerate(numbers)]
    os.mkdir(folder)
    with open(f"{folder}/bylaws.json", "w") as file:
        wordings = [[at, wording(at)] for at in range(COUNT)]
        json.dump({"outline": {"clauses": clauses, "next_id": COUNT}, "wordings": wordings}, file)


def edit():
    write_bylaws("town")
    with editing("town") as press:
        press("sNew\r", "Include section 2 in this range?")
        press("y", "Refers to")
        press("Ay", "frozen from now on")
        press("sNewer\r", "Include section 2A in this range?")
        press("n", "Refers to")
        press("\x1b[F\r", "Editing")
        press("Reworded\r", "Refers to")
        press("e", "Exported")

    with open("town/bylaws.txt") as file:
        lines = [line for line in file if line.strip()]
    assert len(lines) == COUNT + 2
    assert lines[0].startswith("1. Under section 1001(2), ")
    assert lines[5:7] == ["2. New\n", "2A. Newer\n"]
    assert lines[-1].startswith("    (2) Under sections 1 to 2 and 3 to 1001, ")
    assert lines[-1].endswith("Reworded\n")


def join():
    write_bylaws("joined")
    down = "\x1b[B"
    with editing("joined") as press:
        press(down * 3 + "j", "1(1)(b)")
        press("Ay", "frozen from now on")
        press(down * 5 + "j", "2(1)(b)")
        # Only changed cells are redrawn, so the notice has to go before the export's can be read.
        press("\x1b[F", "›")
        press("e", "Exported")

    lines = [line.strip() for line in Path("joined/bylaws.txt").read_text().splitlines() if line]
    assert len(lines) == COUNT - 1
    for at, cited in [(2, 1000), (6, 999)]:
        assert lines[at] == f"(a) Under section {cited}(1)(a), {FILLER} Under section {cited}(1), {FILLER}".strip()
    assert lines[7] == "(b) [Repealed]"
    assert lines[-4].startswith("(1) Under section [1(1)(b) deleted], ")
    assert lines[-9].startswith("(1) Under section 2(1)(b) [repealed], ")


def text_file(label):
    """Each clause cites its mirror image, and a range of 40 sections. `label` numbers a section."""
    sections = []
    for section in range(SECTIONS):
        first = section % (SECTIONS - 40)
        words = f"under sections {label(first)} to {label(first + 39)}, {FILLER}".strip()
        mirror = label(SECTIONS - 1 - section)
        margins = [f"{label(section)}.", "    (1)", "        (a)", "        (b)", "    (2)"]
        lines = [f"{margin} See section {mirror}{rest}, {words}\n" for margin, rest in zip(margins, FAMILY)]
        sections.append("".join(lines))
    return "\n".join(sections)


def bring_in():
    as_written = text_file(lambda section: f"{section // 2 + 1}{'A' if section % 2 else ''}")
    renumbered = text_file(lambda section: section + 1)
    Path("old.txt").write_text(as_written)
    os.mkfifo("pipe")
    for folder, key, expected in [("adopted", "A", as_written), ("draft", "D", renumbered)]:
        with editing(folder) as press:
            press("opipe\r", "can't be read")
            start = time.monotonic()
            press(f"\x15{os.path.abspath('old.txt')}\r", f"{COUNT:,} clauses, 0 flagged")
            press(key, "Brought in")
            assert time.monotonic() - start < 5
            press("e", "Exported")
        assert Path(folder, "bylaws.txt").read_text() == expected
    assert Path("old.txt").read_text() == as_written


def write_in_full():
    """After a new first section, each subsection's reference has to be written in full."""
    def draft(first, cite):
        return "\n".join(
            f"{section}. Title\n" + "".join(
                f"    ({part}) Despite section {first}, subsection {cite(section)}, {FILLER}end.\n"
                for part in range(1, len(FAMILY))
            )
            for section in range(first, first + SECTIONS)
        )

    Path("clear.txt").write_text(draft(1, lambda section: f"(1) of section {section}"))
    with editing("clear") as press:
        press("oclear.txt\r", f"{COUNT:,} clauses, 0 flagged")
        press("D", "Brought in")
        press("iNew\r", "New")
        press("e", "Exported")
    assert Path("clear/bylaws.txt").read_text() == "1. New\n\n" + draft(2, lambda section: f"{section}(1)")


edit()
join()
bring_in()
write_in_full()
