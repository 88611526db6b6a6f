#!/usr/bin/env python3
"""Sends the largest partial proofs, and a small one of the largest volume, to the built program."""
import sys

sys.dont_write_bytecode = True
from largest import any_text, call, entries, garbled, running_server


def check_partial(title, count, size):
    """Has the printer ruin every entry but the first, and then send the first on its own."""
    texts = [any_text(size) for _ in range(count)]
    path = f"/volumes/{call('POST', '/volumes', {'title': title, 'entries': entries(texts)})['id']}"
    wanted = "龍" + texts[0][1:]
    call("POST", f"{path}/corrections", {"entry": "0", "old_wording": texts[0], "replacement": wanted})

    def send(round, pages):
        return call("POST", f"{path}/proofs", {"round": round, "partial": True, "entries": pages})

    def left():
        volume = call("GET", path)
        return volume["open_corrections"], volume["differing_entries"], volume["unrequested_changes"]

    def unproofed():
        return call("GET", path)["unproofed_entries"]

    assert unproofed() == count
    ruined = send(1, entries(map(garbled, texts))[1:])
    assert ruined["missed"] == 0 and ruined["unrequested_changes"] >= count - 1, ruined
    assert left() == (1, count - 1, ruined["unrequested_changes"]) and unproofed() == 1

    first = send(2, entries([wanted]))
    assert (first["done"], first["unrequested_changes"]) == (1, 0), first
    assert [each["entry"] for each in call("GET", f"{path}/proofs/2/findings")["items"]] == ["0"]
    assert left() == (0, count - 1, ruined["unrequested_changes"]) and unproofed() == 0


with running_server():
    check_partial("the most entries", 50_000, 46)
    check_partial("the longest entries", 690, 4_000)
