#!/usr/bin/env python3
"""Sends the largest requests that the limits allow to the built program, and checks its replies."""
import contextlib
import json
import os
import random
import subprocess
import time
import urllib.error
import urllib.request

TOKEN = "the admin's token for this script"
rng = random.Random(1)


def call(method, path, body=None):
    data = None if body is None else json.dumps(body, ensure_ascii=False, separators=(",", ":")).encode()
    headers = {"authorization": f"Bearer {TOKEN}", "content-type": "application/json"}
    request = urllib.request.Request(os.environ["URL"] + path, data, headers, method=method)
    started = time.monotonic()
    try:
        with urllib.request.urlopen(request, timeout=150) as reply:
            result = json.load(reply)
    except urllib.error.HTTPError as error:
        raise SystemExit(f"{method} {path}: {error.code} {error.read().decode()}")
    if time.monotonic() - started > 0.5:
        print(f"{method} {path}: {time.monotonic() - started:.1f} s", flush=True)
    return result


def wait_until_up():
    for _ in range(300):
        try:
            return urllib.request.urlopen(os.environ["URL"] + "/healthz").close()
        except OSError:
            time.sleep(0.1)
    raise SystemExit("the server didn't start")


def any_text(size):
    return "".join(chr(0x4E00 + rng.randrange(3000)) for _ in range(size))


def entries(texts):
    return [{"key": str(at), "text": text} for at, text in enumerate(texts)]


def garbled(text):
    """Gets every other character wrong, which makes the most changes."""
    return "".join("鼎" if at % 2 else char for at, char in enumerate(text))


def check_volume(title, count, size, places):
    """Corrects these places of the first entry and the start of 120 others, through a ruined proof
    and then a good one."""
    texts = [any_text(size) for _ in range(count)]
    path = f"/volumes/{call('POST', '/volumes', {'title': title, 'entries': entries(texts)})['id']}"

    ids, wanted = [], list(texts)
    for key, at in [(0, at) for at in places] + [(key, 0) for key in range(2, 122)]:
        quoted = texts[key][at : at + 4]
        request = {"entry": str(key), "old_wording": quoted, "replacement": "龍" + quoted[1:]}
        ids.append(call("POST", f"{path}/corrections", request)["id"])
        wanted[key] = wanted[key][:at] + "龍" + wanted[key][at + 1 :]

    ruined = call("POST", f"{path}/proofs", {"round": 1, "entries": entries(map(garbled, texts))})
    assert ruined["done"] == 0 and ruined["unrequested_changes"] >= count, ruined
    assert len(call("GET", f"{path}/changes")["items"]) == 100
    assert len(call("GET", f"{path}/proofs/1/findings")["items"]) == 100
    mend = {"entry": "1", "old_wording": garbled(texts[1]), "replacement": texts[1]}
    assert call("POST", f"{path}/corrections", mend)["payer"] == "printer"
    assert not call("GET", path)["ready"]

    good = call("POST", f"{path}/proofs", {"round": 2, "entries": entries(wanted)})
    assert good["missed"] == good["partly_done"] == good["unrequested_changes"] == 0, good
    assert call("GET", path)["ready"]

    lines = [{"correction_id": ids[at % len(ids)], "amount": 100_000_000} for at in range(10_000)]
    bills = [
        call("POST", f"{path}/bills", {"number": str(round), "round": round, "lines": lines})
        for round in (1, 2)
    ]
    assert sum(bill["clan_total"] for bill in bills) == len(ids) * 100_000_000
    assert call("GET", f"/bills/{bills[0]['id']}") == bills[0]


def check_spoiled(count):
    """Has the printer drop half of a long addition to each entry, and part of one of 199 rival
    additions to the first, which it also garbles."""
    texts, added = [any_text(2_000) for _ in range(count)], [any_text(1_990) for _ in range(count)]
    path = f"/volumes/{call('POST', '/volumes', {'title': 'spoiled', 'entries': entries(texts)})['id']}"

    def ask(key, old_wording, replacement):
        request = {"entry": str(key), "old_wording": old_wording, "replacement": replacement}
        return call("POST", f"{path}/corrections", request)

    def send(round, texts):
        return call("POST", f"{path}/proofs", {"round": round, "entries": entries(texts)})

    rivals = [any_text(9) for _ in range(199)]
    for rival in rivals:
        ask(0, texts[0][-9:], texts[0][-9:] + rival)
    ids = [ask(key, texts[key][-9:], texts[key][-9:] + added[key])["id"] for key in range(1, count)]
    printed = [garbled(texts[0]) + rivals[0][1:]] + [text + more[::2] for text, more in zip(texts, added)][1:]
    assert send(1, printed)["partly_done"] == count - 1
    assert ask(0, rivals[0][1:], rivals[0])["payer"] == "printer"

    for key, id in enumerate(ids, 1):
        call("POST", f"/corrections/{id}/reject", {})
        assert ask(key, added[key][:20:2], added[key][:19])["payer"] == "printer"
        printed[key] = printed[key].replace(added[key][:20:2], added[key][:19])
    assert send(2, printed)["done"] == count - 1
    assert ask(1, added[1][20:40:2], added[1][20:39])["payer"] == "printer"
    assert ask(1, texts[1][:9], "龍" + texts[1][:9])["payer"] == "clan"
    change = call("GET", f"{path}/changes")["items"][1]
    call("POST", f"{path}/changes/accept", {"entry": change["entry"], "change": change["changes"][0]})


def check_freed(misprinted):
    """Has 199 additions to the longest entry wait for one rival that rewrites all of it. Each is
    requested in a proof of its own, which has so many pieces misprinted. Then all are printed, and
    freed at once."""
    text = any_text(3_600)
    path = f"/volumes/{call('POST', '/volumes', {'title': 'freed', 'entries': entries([text])})['id']}"

    def ask(old_wording, replacement):
        request = {"entry": "0", "old_wording": old_wording, "replacement": replacement}
        return call("POST", f"{path}/corrections", request)

    def send(round, text):
        return call("POST", f"{path}/proofs", {"round": round, "entries": entries([text])})

    pieces = [text[at : at + 18] for at in range(0, 3_600, 18)]
    for round, piece in enumerate(pieces[1:], 1):
        printed = "".join([each[:10] + any_text(8) for each in pieces[:misprinted]] + pieces[misprinted:])
        send(round, printed)
        ask(piece[2:6], piece[2:6] + "龍龍")

    rival = ask(printed, "鼎" + text[1:-1] + "鼎")
    assert len(rival["conflicts_with"]) == 199
    send(200, pieces[0] + "".join(piece[:6] + "龍龍" + piece[6:] for piece in pieces[1:]))
    call("POST", f"/corrections/{rival['id']}/reject", {})
    assert call("GET", path)["ready"]


@contextlib.contextmanager
def running_server():
    log = open("server.log", "w")
    server = subprocess.Popen([os.environ["PROGRAM"]], env={**os.environ, "ADMIN_TOKEN": TOKEN}, stderr=log)
    try:
        wait_until_up()
        yield
    finally:
        server.terminate()
        server.wait()


if __name__ == "__main__":
    with running_server():
        check_volume("the most entries", 50_000, 46, range(0, 40, 10))
        check_volume("the longest entries", 690, 4_000, range(0, 4_000, 20))
