#!/usr/bin/env python3
"""Rests a full line-up of the longest names with one "Accept all", on the built server, undoes
it all and does it again, and then once more by single "Accept"s. Then runs weeks until they're all
due and one has no room."""
from concurrent.futures import ThreadPoolExecutor

from built_server import ADMIN, Person, in_three_days, join, running_server

SONG_COUNT = 40
admin = Person()


def lineup():
    return [song["id"] for song in admin.call("songs/library") if song["is_in_lineup"]]


def proposals():
    return [it["proposal"] for it in admin.call("playlist/get")["proposed"]]


def run_week(number, panel):
    song_ids = lineup()
    admin.call("weeks/open", number=number, seen_songs=song_ids, last_day=in_three_days())

    def tire_of_all(listener):
        for song_id in song_ids:
            listener.call("answering/set", song_id=song_id, number=number, answer="tired")

    with ThreadPoolExecutor() as threads:
        list(threads.map(tire_of_all, panel))
    admin.call("weeks/close_now", number=number)


with running_server():
    admin.call("account/sign_in", **ADMIN)
    for number in range(SONG_COUNT):
        admin.call("lineup/add_new_song", name={"title": f"{number:é>120}", "artist": "è" * 120})
    rested = lineup()
    listeners = [join(number) for number in range(10)]
    for week in [1, 2]:
        run_week(week, listeners)
    shown = proposals()
    admin.call("playlist/accept_all", seen=shown)
    assert lineup() == []
    for song_id in rested:
        admin.call("decisions/undo", song_id=song_id, seen_count=1)
    assert lineup() == rested and proposals() == shown
    admin.call("playlist/accept_all", seen=shown)
    assert lineup() == []
    for proposal in shown:
        admin.call("decisions/undo", song_id=proposal["song_id"], seen_count=3)
        admin.call("playlist/accept", seen_count=4, shown=proposal)
    assert lineup() == []

    admin.call("lineup/add_new_song", name={"title": "Refrain", "artist": "Zaz"})
    for week in [3, 4, 5, 6]:
        assert len(lineup()) == 1
        run_week(week, [])
    assert lineup()[:-1] == rested[:-1]
    rests = [song["rest"] for song in admin.call("playlist/get")["placed"]]
    assert rests == [{"return_week": 7, "stage": "due"}] * SONG_COUNT, rests
