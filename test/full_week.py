#!/usr/bin/env python3
"""Runs a week on the built server, with the longest list that it allows and a panel that answers
all at once. Then it restarts the server and reads the totals."""
import contextlib
import http.cookiejar
import json
import os
import re
import subprocess
import time
import urllib.request
import uuid
from concurrent.futures import ThreadPoolExecutor

URL = os.environ["URL"]
ADMIN = {"email": "admin@example.com", "password": "a-long-password"}
SONG_COUNT = 40
ANSWERS = ["like", "like", "tired", "unknown"]  # one for each listener


class Person:
    def __init__(self):
        cookies = urllib.request.HTTPCookieProcessor(http.cookiejar.CookieJar())
        self.browser = urllib.request.build_opener(urllib.request.ProxyHandler({}), cookies)

    def call(self, export, **arguments):
        headers = {
            "Content-Type": "application/json",
            "Idempotency-Key": str(uuid.uuid4()),
            "Origin": URL,
        }
        request = urllib.request.Request(f"{URL}/_calls/{export}", json.dumps(arguments).encode(), headers)
        return json.loads(self.browser.open(request, timeout=30).read() or "null")


def wait_for(attempt):
    for _ in range(300):
        with contextlib.suppress(OSError):
            if found := attempt():
                return found
        time.sleep(0.1)
    raise TimeoutError("the server didn't get there in 30 seconds")


@contextlib.contextmanager
def running_server():
    settings = {"ADMIN_EMAIL": ADMIN["email"], "ADMIN_PASSWORD": ADMIN["password"], "SMTP": "log"}
    with open("server.log", "a") as log:
        server = subprocess.Popen([os.environ["PROGRAM"]], env=os.environ | settings, stderr=log)
    try:
        wait_for(lambda: Person().browser.open(f"{URL}/healthz", timeout=5))
        yield
    finally:
        server.terminate()
        server.wait()


def mailed_code(email):
    with open("server.log") as log:
        return re.search(rf'to "{re.escape(email)}".*\n(?:.*\n)*?.*mail: +(\S+)\n', log.read())


def join(number):
    listener = Person()
    details = {"name": f"Listener {number}", "email": f"{number}@example.com", "password": "a-long-password"}
    listener.call("account/join", **details)
    listener.call("account/join", **details, code=wait_for(lambda: mailed_code(details["email"]))[1])
    return listener


def answer_all(listener, answer):
    for question in listener.call("answering/latest")["questions"]:
        listener.call("answering/set", song_id=question["song_id"], number=1, answer=answer)


admin = Person()
with running_server():
    admin.call("account/sign_in", **ADMIN)
    for number in range(SONG_COUNT):
        admin.call("lineup/add_new_song", name={"title": f"{number:é>120}", "artist": "è" * 120})
    song_ids = [song["id"] for song in admin.call("songs/library")]
    in_three_days = time.strftime("%F", time.gmtime(time.time() + 3 * 86_400))
    admin.call("weeks/open", seen_songs=song_ids, last_day=in_three_days)

    panel = [join(number) for number in range(len(ANSWERS))]
    with ThreadPoolExecutor() as threads:
        list(threads.map(answer_all, panel, ANSWERS))
    admin.call("weeks/close_now", number=1)

with running_server():
    tallies = [song["tally"] for song in admin.call("results/report")["songs"]]
    assert tallies == [{"unknown": 1, "like": 2, "tired": 1, "dislike": 0}] * SONG_COUNT, tallies
