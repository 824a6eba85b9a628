#!/usr/bin/env python3
"""Runs a week on the built server, with the longest list that it allows and a panel that answers
all at once. Then it restarts the server and reads the totals."""
from concurrent.futures import ThreadPoolExecutor

from built_server import ADMIN, Person, in_three_days, join, running_server

SONG_COUNT = 40
ANSWERS = ["like", "like", "tired", "unknown"]  # one for each listener


def answer_all(listener, answer):
    for question in listener.call("answering/latest")["questions"]:
        listener.call("answering/set", song_id=question["song_id"], number=1, answer=answer)


admin = Person()
with running_server():
    admin.call("account/sign_in", **ADMIN)
    for number in range(SONG_COUNT):
        admin.call("lineup/add_new_song", name={"title": f"{number:é>120}", "artist": "è" * 120})
    song_ids = [song["id"] for song in admin.call("songs/library")]
    admin.call("weeks/open", number=1, seen_songs=song_ids, last_day=in_three_days())

    panel = [join(number) for number in range(len(ANSWERS))]
    with ThreadPoolExecutor() as threads:
        list(threads.map(answer_all, panel, ANSWERS))
    admin.call("weeks/close_now", number=1)

with running_server():
    tallies = [song["tally"] for song in admin.call("results/report")["songs"]]
    assert tallies == [{"unknown": 1, "like": 2, "tired": 1, "dislike": 0}] * SONG_COUNT, tallies
