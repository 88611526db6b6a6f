#!/usr/bin/env python3
"""Sends the longest spoiled corrections, and the most rivals, to the built program."""
import sys

sys.dont_write_bytecode = True
from client import Volume, any_text, garbled, reject, running_server


def check_spoiled(count):
    """Has the printer drop half of a long addition to each entry, and part of one of 199 rival
    additions to the first, which it also garbles."""
    texts, added = [any_text(2_000) for _ in range(count)], [any_text(1_990) for _ in range(count)]
    volume = Volume("spoiled", *texts)

    rivals = [any_text(9) for _ in range(199)]
    for rival in rivals:
        volume.ask(texts[0][-9:], texts[0][-9:] + rival)
    ids = [volume.ask(texts[key][-9:], texts[key][-9:] + added[key], key)["id"] for key in range(1, count)]
    printed = [garbled(texts[0]) + rivals[0][1:]] + [text + more[::2] for text, more in zip(texts, added)][1:]
    assert volume.send(*printed)["partly_done"] == count - 1
    assert volume.ask(rivals[0][1:], rivals[0])["payer"] == "printer"

    for key, id in enumerate(ids, 1):
        reject(id)
        assert volume.ask(added[key][:20:2], added[key][:19], key)["payer"] == "printer"
        printed[key] = printed[key].replace(added[key][:20:2], added[key][:19])
    assert volume.send(*printed)["done"] == count - 1
    assert volume.ask(added[1][20:40:2], added[1][20:39], key=1)["payer"] == "printer"
    assert volume.ask(texts[1][:9], "龍" + texts[1][:9], key=1)["payer"] == "clan"
    change = volume.items("changes")[1]
    volume.post("changes/accept", entry=change["entry"], change=change["changes"][0])


def check_freed(misprinted):
    """Has 199 additions to the longest entry wait for one rival that rewrites all of it. Each is
    requested in a proof of its own, which has so many pieces misprinted. Then all are printed, and
    freed at once."""
    text = any_text(3_600)
    volume = Volume("freed", text)

    pieces = [text[at : at + 18] for at in range(0, 3_600, 18)]
    for piece in pieces[1:]:
        printed = "".join([each[:10] + any_text(8) for each in pieces[:misprinted]] + pieces[misprinted:])
        volume.send(printed)
        volume.ask(piece[2:6], piece[2:6] + "龍龍")

    rival = volume.ask(printed, "鼎" + text[1:-1] + "鼎")
    assert len(rival["conflicts_with"]) == 199
    volume.send(pieces[0] + "".join(piece[:6] + "龍龍" + piece[6:] for piece in pieces[1:]))
    reject(rival["id"])
    assert volume.progress()["ready"]


if __name__ == "__main__":
    with running_server():
        check_spoiled(10)
        check_freed(misprinted=0)
