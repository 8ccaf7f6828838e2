#!/usr/bin/env python3
"""Runs the built server on a serial of 1,000 episodes, of which the last is as long as can be.

The largest sample comes and goes. A reader opens them all in one run, and still has them after the
server is killed. Then as many drafts are queued, and the longest is posted at a slot by the real
clock.
"""
import contextlib
import json
import os
import re
import subprocess
import time
import urllib.request
import uuid
from datetime import datetime, timedelta, timezone
from pathlib import Path

URL = os.environ["URL"]
EPISODES = 1000
LONGEST_TEXT = "🌊" * 100_000
PASSWORD = "a-password-for-tests"
LOG = Path("server.log")


class Client:
    def __init__(self):
        self.opener = urllib.request.build_opener(urllib.request.HTTPCookieProcessor())

    def call(self, export, **arguments):
        headers = {"Content-Type": "application/json", "Idempotency-Key": str(uuid.uuid4())}
        body = json.dumps(arguments, ensure_ascii=False).encode()
        request = urllib.request.Request(f"{URL}/_calls/{export}", body, headers)
        with self.opener.open(request, timeout=30) as reply:
            return json.loads(reply.read() or "null")


def wait_for(find):
    for _ in range(300):
        with contextlib.suppress(OSError):
            if found := find():
                return found
        time.sleep(0.1)
    raise TimeoutError(LOG.read_text()[-2000:])


@contextlib.contextmanager
def server():
    settings = dict(os.environ, ADMIN_EMAIL="eve@example.com", ADMIN_PASSWORD=PASSWORD, SMTP="log")
    with LOG.open("a") as log:
        process = subprocess.Popen([os.environ["PROGRAM"]], env=settings, stdout=log, stderr=log)
    try:
        wait_for(lambda: urllib.request.urlopen(f"{URL}/healthz"))
        yield
    finally:
        process.kill()
        process.wait()


def join(reader):
    account = {"name": "Ann", "email": "ann@example.com", "password": PASSWORD}
    reader.call("account/join", **account)
    code = wait_for(lambda: re.search(r"mail: +(\w{4}-\w{4}-\w{4})", LOG.read_text()))[1]
    reader.call("account/join", code=code, **account)


def publish(editor):
    details = {"title": "Tides", "author": "Ines", "blurb": "", "new_days": 0}
    serial_id = editor.call("serials/create", details=details)
    for number in range(1, EPISODES + 1):
        body = LONGEST_TEXT if number == EPISODES else "Short."
        manuscript = {"title": f"Part {number}", "body": body}
        draft_id = editor.call("writing/add_draft", serial_id=serial_id, manuscript=manuscript)
        seen = {"id": draft_id, "manuscript": manuscript, "number": number}
        editor.call("writing/post", serial_id=serial_id, seen=seen)
    return serial_id


def set_sample(editor, serial_id, sample):
    saved = editor.call("serials/details_of", id=serial_id)
    change = {"was": saved, "now": dict(saved, sample=sample)}
    editor.call("serials/update", id=serial_id, change=change)


def fill_queue(editor, serial_id):
    ids = []
    for body in ["Short."] * (EPISODES - 1) + [LONGEST_TEXT]:
        manuscript = {"title": "Queued", "body": body}
        ids.append(editor.call("writing/add_draft", serial_id=serial_id, manuscript=manuscript))
        editor.call("queues/add", serial_id=serial_id, id=ids[-1])
    editor.call("queues/move", serial_id=serial_id, id=ids[-1], ahead_of=ids[0])


def schedule_soon(editor, serial_id):
    slot = datetime.now(timezone.utc).replace(microsecond=0) + timedelta(seconds=10)
    schedule = {"weekdays": [f"{slot:%A}".lower()], "time_of_day": f"{slot:%T}", "zone": "UTC"}
    editor.call("schedules/set", serial_id=serial_id, change={"was": None, "now": schedule})
    return slot


editor, reader = Client(), Client()
with server():
    editor.call("account/sign_in", email="eve@example.com", password=PASSWORD)
    join(reader)
    tides = publish(editor)
    terms = {"passes_each": 100, "expires_at": "9999-12-31T00:00:00Z", "note": ""}
    for _ in range(EPISODES // 100):
        editor.call("gifts/give", to="everyone", terms=terms)

    whole = {"serial_id": tides, "first": 1, "last": EPISODES}
    set_sample(editor, tides, 10)
    assert reader.call("reading/text", serial_id=tides, number=10) is None
    reader.call("reading/open_sample", serial_id=tides, number=10)
    assert reader.call("reading/text", serial_id=tides, number=10) == "Short."
    steps = reader.call("runs/preview", run=whole)["ready"]["steps"]
    assert [step["number"] for step in steps] == list(range(11, EPISODES + 1))
    set_sample(editor, tides, 0)

    assert reader.call("reading/text", serial_id=tides, number=EPISODES) is None
    preview = reader.call("runs/preview", run=whole)
    reader.call("runs/confirm", seen=preview["ready"])

with server():
    assert reader.call("reading/text", serial_id=tides, number=EPISODES) == LONGEST_TEXT
    assert len(reader.call("wallet/history")) == EPISODES - 1

    # The free pass paid for one episode and another was sampled, so two gift passes are left.
    assert [gift["count"] for gift in reader.call("wallet/all_passes")["gifts"]] == [2]

    fill_queue(editor, tides)
    slot = schedule_soon(editor, tides)
    [posted] = wait_for(lambda: reader.call("library/serial_page", id=tides)["episodes"][EPISODES:])
    assert slot <= datetime.now(timezone.utc) <= slot + timedelta(seconds=5)
    assert posted["posted_at"].startswith(f"{slot:%FT%T}")
    assert editor.call("reading/text", serial_id=tides, number=EPISODES + 1) == LONGEST_TEXT
    assert len(editor.call("queues/of_serial", serial_id=tides)["drafts"]) == EPISODES - 1
