"""What the scripts in test/ and slow/ share: starting the built program, calling it, and making texts."""
import contextlib
import json
import os
import random
import subprocess
import time
import urllib.error
import urllib.request

TOKEN = "the admin's token for this script"
rng = random.Random(1)


def call(method, path, body=None):
    data = None if body is None else json.dumps(body, ensure_ascii=False, separators=(",", ":")).encode()
    headers = {"authorization": f"Bearer {TOKEN}", "content-type": "application/json"}
    request = urllib.request.Request(os.environ["URL"] + path, data, headers, method=method)
    started = time.monotonic()
    try:
        with urllib.request.urlopen(request, timeout=150) as reply:
            result = json.load(reply)
    except urllib.error.HTTPError as error:
        raise SystemExit(f"{method} {path}: {error.code} {error.read().decode()}")
    if time.monotonic() - started > 0.5:
        print(f"{method} {path}: {time.monotonic() - started:.1f} s", flush=True)
    return result


def wait_until_up():
    for _ in range(300):
        try:
            return urllib.request.urlopen(os.environ["URL"] + "/healthz").close()
        except OSError:
            time.sleep(0.1)
    raise SystemExit("the server didn't start")


@contextlib.contextmanager
def running_server():
    log = open("server.log", "w")
    server = subprocess.Popen([os.environ["PROGRAM"]], env={**os.environ, "ADMIN_TOKEN": TOKEN}, stderr=log)
    try:
        wait_until_up()
        yield
    finally:
        server.terminate()
        server.wait()


def any_text(size):
    return "".join(chr(0x4E00 + rng.randrange(3000)) for _ in range(size))


def entries(texts):
    return [{"key": str(at), "text": text} for at, text in enumerate(texts)]


def garbled(text):
    """Gets every other character wrong, which makes the most changes."""
    return "".join("鼎" if at % 2 else char for at, char in enumerate(text))


class Volume:
    """A new volume with these texts, whose keys count from 0. It keeps track of its round."""

    def __init__(self, title, *texts):
        self.path = f"/volumes/{call('POST', '/volumes', {'title': title, 'entries': entries(texts)})['id']}"
        self.round = 0

    def progress(self):
        return call("GET", self.path)

    def items(self, route):
        return call("GET", f"{self.path}/{route}")["items"]

    def agreed(self):
        return self.items("entries")[0]["agreed"]

    def post(self, route, **body):
        return call("POST", f"{self.path}/{route}", body)

    def ask(self, old_wording, replacement, key=0):
        return self.post("corrections", entry=str(key), old_wording=old_wording, replacement=replacement)

    def send(self, *texts):
        self.round += 1
        return self.post("proofs", round=self.round, entries=entries(texts))

    def send_pages(self, pages):
        self.round += 1
        return self.post("proofs", round=self.round, partial=True, entries=pages)

    def rule(self, ids, **wordings):
        return self.post("rulings", corrections=ids, note="注" * 1_000, **wordings)


def reject(id):
    call("POST", f"/corrections/{id}/reject", {})
