#!/usr/bin/env python3
"""Sends the largest volumes, proofs and bills that the limits allow to the built program."""
import sys

sys.dont_write_bytecode = True
from client import Volume, any_text, call, garbled, running_server


def check_volume(title, count, size, places):
    """Corrects these places of the first entry and the start of 120 others, through a ruined proof
    and then a good one."""
    texts = [any_text(size) for _ in range(count)]
    volume = Volume(title, *texts)

    ids, wanted = [], list(texts)
    for key, at in [(0, at) for at in places] + [(key, 0) for key in range(2, 122)]:
        quoted = texts[key][at : at + 4]
        ids.append(volume.ask(quoted, "龍" + quoted[1:], key)["id"])
        wanted[key] = wanted[key][:at] + "龍" + wanted[key][at + 1 :]

    ruined = volume.send(*map(garbled, texts))
    assert ruined["done"] == 0 and ruined["unrequested_changes"] >= count, ruined
    assert len(volume.items("changes")) == 100
    assert len(volume.items("proofs/1/findings")) == 100
    assert volume.ask(garbled(texts[1]), texts[1], key=1)["payer"] == "printer"
    assert not volume.progress()["ready"]

    good = volume.send(*wanted)
    assert good["missed"] == good["partly_done"] == good["unrequested_changes"] == 0, good
    assert volume.progress()["ready"]

    lines = [{"correction_id": ids[at % len(ids)], "amount": 100_000_000} for at in range(10_000)]
    bills = [volume.post("bills", number=str(round), round=round, lines=lines) for round in (1, 2)]
    assert sum(bill["clan_total"] for bill in bills) == len(ids) * 100_000_000
    assert call("GET", f"/bills/{bills[0]['id']}") == bills[0]


with running_server():
    check_volume("the most entries", 50_000, 46, range(0, 40, 10))
    check_volume("the longest entries", 690, 4_000, range(0, 4_000, 20))
