#!/usr/bin/env python3
"""Sends the built program the longest doubled wording, and the most deletions, misprints and rivals."""
import sys

sys.dont_write_bytecode = True
from client import Volume, any_text, garbled, running_server


def check_copies(size, copies, middle):
    """Corrects the middle of one copy."""
    text = any_text(size)
    altered = text[: size // 2] + "龍" + text[size // 2 :]
    volume = Volume(f"{copies} copies", f"始{text}终")
    volume.send(f"始{text * copies}终")
    wanted = f"始{text * middle}{altered}{text * (copies - middle - 1)}终"
    volume.ask(f"始{text * copies}终", wanted)
    assert volume.send(wanted)["done"] == 1
    assert volume.agreed() == f"始{altered}终"


def check_deletions():
    """Has the printer take out the wrong half of each piece, garble the rest, and then get it right."""
    pieces = [any_text(20) for _ in range(200)]
    volume = Volume("deletions", "".join(pieces))
    for piece in pieces:
        volume.ask(piece[:12], piece[:2])
    assert volume.send("".join(piece[2:12] for piece in pieces))["missed"] == 200
    assert volume.send("".join(garbled(piece[:2]) + piece[2:12] + garbled(piece[12:]) for piece in pieces))["missed"] == 200
    assert volume.send("".join(piece[:2] + piece[12:] for piece in pieces))["done"] == 200


def check_misprints():
    """Has the printer spoil every correction twice, and then set them all."""
    pieces = [any_text(20) for _ in range(200)]
    volume = Volume("misprints", "".join(pieces))
    for piece in pieces[1:]:
        volume.ask(piece[:10], piece[0] + "龍" * 8 + piece[9])
    for text in ["".join(pieces), "".join(piece[0] + "龍" * 8 + piece[9:] for piece in pieces)]:
        assert volume.send(pieces[0] + garbled(text)[20:])["partly_done"] == 199
    assert volume.ask(pieces[0], "鳳" + pieces[0][1:])["payer"] == "clan"
    assert volume.send("鳳" + pieces[0][1:] + text[20:])["done"] == 200


def check_rivals():
    """Requests 199 rival additions over ten rounds, and then adds to the last."""
    text, rivals = any_text(2_000), [any_text(9) for _ in range(199)]
    volume = Volume("rivals", text)
    for at, rival in enumerate(rivals):
        if at % 20 == 0:
            volume.send(text[:at] + "鼎" + text[at + 1 :])
        last = volume.ask(text[-9:], text[-9:] + rival)
    volume.send(text + rivals[-1])
    conflicts = volume.ask(rivals[-1], rivals[-1] + "龍")["conflicts_with"]
    assert len(conflicts) == 198 and last["id"] not in conflicts


with running_server():
    check_copies(1_998, 2, 1)
    check_copies(2, 1_998, 1_000)
    check_copies(1, 3_996, 2_000)
    check_deletions()
    check_misprints()
    check_rivals()
