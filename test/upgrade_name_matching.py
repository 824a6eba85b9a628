#!/usr/bin/env python3
"""Starts the built server on before_name_matching.zip, which was saved by the last release that told
' from ’. It has "L'amour fou" and "L’amour fou" by Zaz, and a closed week in which one listener
liked the first and disliked the second."""
import io
import json
import wave

from built_server import ADMIN, Person, in_three_days, refusal_of, running_server
from earlier_data import unpack_data

TWINS = ["L'amour fou", "L’amour fou"]
LIVE = "L’amour fou (live)"
MATCHES = "That song is already in the library."
admin, listener = Person(), Person()


def by_zaz(title):
    return {"title": title, "artist": "Zaz"}


def titles(songs):
    return [song["name"]["title"] for song in songs]


def rename(song_id, was, now):
    admin.call("songs/rename", id=song_id, change={"was": by_zaz(was), "now": by_zaz(now)})


def add_excerpt(song_id):
    sound = io.BytesIO()
    with wave.open(sound, "wb") as silence:
        silence.setparams((1, 2, 8_000, 0, "NONE", ""))
        silence.writeframes(bytes(16_000))
    lines = [
        b"--part", b'content-disposition: form-data; name="arguments"', b"",
        json.dumps({"song_id": song_id, "sound": 1}).encode(),
        b"--part", b'content-disposition: form-data; name="sound"; filename="hook.wav"', b"",
        sound.getvalue(),
        b"--part--", b"",
    ]
    admin.post("excerpts/set", "multipart/form-data; boundary=part", b"\r\n".join(lines))


def check_first_week():
    counted = admin.call("results/report", number=1)["songs"]
    assert titles(counted) == TWINS, counted
    assert [song["tally"] for song in counted] == [
        {"unknown": 0, "like": 1, "tired": 0, "dislike": 0},
        {"unknown": 0, "like": 0, "tired": 0, "dislike": 1},
    ], counted
    trails = listener.call("own_history/trails")
    assert titles(trails) == TWINS, trails
    assert [trail["answers"][0]["answer"] for trail in trails] == ["like", "dislike"], trails


unpack_data("before_name_matching.zip")
with running_server():
    admin.call("account/sign_in", **ADMIN)
    listener.call("account/sign_in", email="0@example.com", password="a-long-password")
    library = admin.call("songs/library")
    assert titles(library) == TWINS, library
    check_first_week()

    song_ids = [song["id"] for song in library]
    for song_id in song_ids:
        add_excerpt(song_id)
        for is_listed in [False, True]:
            admin.call("lineup/set_listed", song_id=song_id, is_listed=is_listed)
    admin.call("weeks/open", number=2, seen_songs=song_ids, last_day=in_three_days())
    for song_id in song_ids:
        listener.call("answering/set", song_id=song_id, number=2, answer="tired")
    questions = listener.call("answering/latest")["questions"]
    assert [(it["excerpt_version"], it["answer"]) for it in questions] == [(1, "tired")] * 2, questions

    assert refusal_of(lambda: admin.call("songs/add", name=by_zaz("L‘amour fou"))) == MATCHES
    for song_id, title in zip(song_ids, TWINS):
        assert refusal_of(lambda: rename(song_id, title, title.upper())) == MATCHES
        rename(song_id, title, title)
    rename(song_ids[1], TWINS[1], LIVE)

with running_server():
    assert titles(admin.call("songs/library")) == [TWINS[0], LIVE]
    check_first_week()
