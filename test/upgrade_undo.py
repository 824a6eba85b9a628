#!/usr/bin/env python3
"""Starts the built server on before_undo.zip, which was saved by the last release that had no undo.
It has the songs A, B and C. A was dropped from the line-up, and no week has opened since."""
from built_server import ADMIN, Person, refusal_of, running_server
from earlier_data import check_library, unpack_data

admin = Person()


def can_undo(song_id):
    return admin.call("song_history/get", id=song_id)["can_undo"]


def undo(song_id, seen_count):
    admin.call("decisions/undo", song_id=song_id, seen_count=seen_count)


unpack_data("before_undo.zip")
with running_server():
    admin.call("account/sign_in", **ADMIN)
    a, b, _ = [song["id"] for song in admin.call("songs/library")]
    assert not can_undo(a) and "before there was a way to undo it" in refusal_of(lambda: undo(a, 1))
    check_library(admin, ["dropped", "unplaced", "unplaced"], "BC")

    # A new decision can be undone, back to the old one.
    admin.call("decisions/decide", song_id=a, seen_count=1, place="heavy")
    undo(a, 2)
    admin.call("decisions/decide", song_id=b, seen_count=0, place="resting")

with running_server():
    check_library(admin, ["dropped", "resting", "unplaced"], "C")
    assert can_undo(b)
    undo(b, 1)

with running_server():
    check_library(admin, ["dropped", "unplaced", "unplaced"], "BC")
    assert not can_undo(a) and not can_undo(b)
