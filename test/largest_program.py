#!/usr/bin/env python3
"""Saves the largest program through the built server, times a suggestion for it, kills the server,
and reads the program back."""
import json
import os
import re
import subprocess
import time
import urllib.request
import uuid
from contextlib import contextmanager
from pathlib import Path

URL = os.environ["URL"]
LOG = Path("server.log")
PASSWORD = "a long enough password"
SETTINGS = {"ADMIN_EMAIL": "chair@example.com", "ADMIN_PASSWORD": PASSWORD, "SMTP": "log"}
REQUIREMENTS, PIECES, REMARKS, OPTIONAL = 24, 40, 200, 16


def wait_for_log(pattern):
    for _ in range(600):
        if found := re.search(pattern, LOG.read_text(), re.MULTILINE):
            return found
        time.sleep(0.1)
    raise TimeoutError(LOG.read_text())


@contextmanager
def running_server():
    with LOG.open("w") as log:
        server = subprocess.Popen(os.environ["PROGRAM"], env=os.environ | SETTINGS, stdout=log, stderr=log)
    try:
        wait_for_log("^ready")
        yield
    finally:
        server.kill()
        server.wait()


def new_client():
    opener = urllib.request.build_opener(urllib.request.HTTPCookieProcessor())

    def call(export, **arguments):
        headers = {"content-type": "application/json", "origin": URL, "idempotency-key": str(uuid.uuid4())}
        request = urllib.request.Request(f"{URL}/_calls/{export}", json.dumps(arguments).encode(), headers)
        return json.loads(opener.open(request).read() or "null")

    return call


def longest(number, size):
    return str(number).ljust(size, "𝄞")


@contextmanager
def within_two_seconds(what):
    start = time.monotonic()
    yield
    seconds = time.monotonic() - start
    print(f"{what} took {seconds:.2f} s")
    assert seconds < 2, what


chair, student = new_client(), new_client()
with running_server():
    chair("account/sign_in", email="chair@example.com", password=PASSWORD)
    ann = {"name": "Ann", "email": "ann@example.com", "password": PASSWORD}
    student("account/join", **ann)
    student("account/join", **ann, code=wait_for_log(r"mail: +(\w+-\w+-\w+)$")[1])

    exam_id = chair("exams/create", details={"title": "Piano", "instructions": ""})
    for number in range(REQUIREMENTS):
        wording = {"name": longest(number, 60), "guidance": longest(number, 300)}
        chair("requirements/add", exam_id=exam_id, wording=wording)

    program = student("programs/start", exam_id=exam_id, teacher_id=student("teachers/list")[0]["id"])
    for piece_id in range(1, PIECES + 1):
        details = {"composer": longest(piece_id, 80), "title": longest(piece_id, 160), "length": "600:00"}
        student("pieces/add", id=program, details=details)
        seen = {"id": piece_id, "details": details}
        for requirement_id in range(1, REQUIREMENTS + 1):
            chair("reviews/set_tick", id=program, seen=seen, requirement_id=requirement_id, is_ticked=True)
        # The last 24 marks replace the earlier ones.
        chair("reviews/set_mark", id=program, seen=seen, requirement_id=piece_id % REQUIREMENTS + 1)
        if OPTIONAL < piece_id < PIECES:
            chair("reviews/set_locked", id=program, seen=seen, is_locked=True)

    for number in range(REMARKS):
        student("remarks/add", id=program, text=longest(number, 1000))

    shorter = details | {"length": "599:00"}
    student("pieces/update", id=program, piece_id=PIECES, change={"was": details, "now": shorter})
    assert chair("overview/list")[0]["verdict"] == "awaiting_review"

    # All but one of the 65,536 sets meet the requirements, so the search can skip none of them.
    with within_two_seconds("asking for a suggestion"):
        answer = student("suggestions/ask", id=program)
    with within_two_seconds("using it"):
        student("suggestions/use", id=program, seen=answer["basis"])
    [row] = chair("overview/list")
    assert (row["verdict"], row["seconds"], row["to_review"]) == ("ready", (PIECES - 1) * 36_000, 1), row
    student("pieces/set_reserve", id=program, piece_id=PIECES, is_reserve=False)
    chair("reviews/accept_length", id=program, seen={"id": PIECES, "details": shorter})

    chair("exams/set_closed", id=exam_id, is_closed=True)
    student("account/rename", change={"was": "Ann", "now": longest("Bo", 100)})

with running_server():
    [row] = chair("overview/list", exam_id=exam_id)
    assert (row["verdict"], row["met"], row["seconds"]) == ("ready", REQUIREMENTS, PIECES * 36_000 - 60), row
    assert row["student"] == "Ann", row
    saved = student("programs/one", id=program)
    assert len(saved["remarks"]) == REMARKS
    marked = sorted(piece["id"] for piece in saved["pieces"] if piece.get("meant_for"))
    assert marked == list(range(PIECES - REQUIREMENTS + 1, PIECES + 1)), marked
