#!/usr/bin/env python3
"""Sends the largest rulings that the limits allow to the built program."""
import sys

sys.dont_write_bytecode = True
from client import Volume, any_text, garbled, reject, running_server


def changed(text, places):
    return "".join("龍" if at in places else char for at, char in enumerate(text))


def check_kept(title, quoted, is_faulty, named):
    """Has 200 requests to the longest entry each quote so much of it. Half are printed, and then so
    many are kept."""
    right = any_text(4_000)
    text = garbled(right) if is_faulty else right
    volume = Volume(title, right)
    volume.send(text)
    places = range(10, 4_000, 20)
    quotes = [slice(max(at - quoted, 0), at + quoted) for at in places]
    ids = [volume.ask(text[quote], changed(text, [at])[quote])["id"] for at, quote in zip(places, quotes)]
    volume.send(changed(text, places[:named:2]))
    assert len(volume.rule(ids[:named])["corrections"]) == named
    for id in ids[named:]:
        reject(id)
    assert volume.progress()["open_corrections"] == named // 2
    assert volume.send(changed(text, places[:named]))["done"] == named // 2
    assert len(volume.items("rulings")) == 1


def check_one_rewording():
    """Replaces 200 rivals with wording that quotes all of an entry, half of which is garbled."""
    right, added = any_text(2_000), any_text(1_700)
    volume = Volume("one rewording", right)
    rivals = [chr(0x6000 + n) for n in range(200)]
    ids = [volume.ask(right[-9:], right[-9:] + rival)["id"] for rival in rivals]
    text = garbled(right[:-9]) + right[-9:] + added
    volume.send(text)
    wanted = "龍" + text[1:] + any_text(300)
    volume.rule(ids, old_wording=text, replacement=wanted)
    assert volume.send(wanted)["done"] == 1
    assert volume.agreed() == "龍" + right[1:] + wanted[2_000:]


def check_many_rewordings():
    """Has 199 rulings in one entry wait for one rival, and then close at once."""
    pieces = [any_text(16) for _ in range(200)]
    volume = Volume("many rewordings", "".join(pieces))
    ids = [volume.ask(piece[4:8], piece[4:8] + "龍龍")["id"] for piece in pieces[1:]]
    printed = "".join(pieces[:1] + [piece[:8] + "龍" + piece[8:] for piece in pieces[1:]])
    volume.send(printed)
    for id, piece in zip(ids, pieces[1:]):
        volume.rule([id], old_wording=piece[4:8] + "龍", replacement=piece[4:8] + "龍鳳")
    rival = volume.ask(printed, "鼎" + printed[1:-1] + "鼎")
    volume.send(printed.replace("龍", "龍鳳"))
    reject(rival["id"])
    assert volume.progress()["ready"]
    assert len(volume.items("rulings")) == 100


if __name__ == "__main__":
    with running_server():
        check_kept("all", 25, is_faulty=False, named=200)
        check_kept("two left out", 25, is_faulty=False, named=198)
        check_one_rewording()
