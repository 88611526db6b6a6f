#!/usr/bin/env python3
"""Sends the largest partial proofs, and a small one of the largest volume, to the built program."""
import sys

sys.dont_write_bytecode = True
from client import Volume, any_text, entries, garbled, running_server


def check_partial(title, count, size):
    """Has the printer ruin every entry but the first, and then send the first on its own."""
    texts = [any_text(size) for _ in range(count)]
    volume = Volume(title, *texts)
    wanted = "龍" + texts[0][1:]
    volume.ask(texts[0], wanted)

    def left():
        counts = volume.progress()
        return counts["open_corrections"], counts["differing_entries"], counts["unrequested_changes"]

    def unproofed():
        return volume.progress()["unproofed_entries"]

    assert unproofed() == count
    ruined = volume.send_pages(entries(map(garbled, texts))[1:])
    assert ruined["missed"] == 0 and ruined["unrequested_changes"] >= count - 1, ruined
    assert left() == (1, count - 1, ruined["unrequested_changes"]) and unproofed() == 1

    first = volume.send_pages(entries([wanted]))
    assert (first["done"], first["unrequested_changes"]) == (1, 0), first
    assert [each["entry"] for each in volume.items("proofs/2/findings")] == ["0"]
    assert left() == (0, count - 1, ruined["unrequested_changes"]) and unproofed() == 0


with running_server():
    check_partial("the most entries", 50_000, 46)
    check_partial("the longest entries", 690, 4_000)
