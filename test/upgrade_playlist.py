#!/usr/bin/env python3
"""Starts the built server on before_playlist.zip, which was saved by the last release that had no
playlist. It has the songs A to E, and two closed weeks with the totals below."""
from built_server import ADMIN, Person, running_server
from earlier_data import check_library, unpack_data

# These are don't know, like, tired and dislike.
A_TO_D = [(0, 8, 1, 1), (0, 5, 4, 1), (0, 2, 1, 7), (6, 0, 0, 4)]
TOTALS = {1: A_TO_D + [(0, 8, 1, 1)], 2: A_TO_D + [(0, 5, 4, 1)]}
admin = Person()


def check_totals():
    for number, totals in TOTALS.items():
        tallies = [song["tally"] for song in admin.call("results/report", number=number)["songs"]]
        assert [(it["unknown"], it["like"], it["tired"], it["dislike"]) for it in tallies] == totals, tallies


unpack_data("before_playlist.zip")
with running_server():
    admin.call("account/sign_in", **ADMIN)
    check_totals()
    check_library(admin, ["unplaced"] * 5, "ABCDE")
    proposed = admin.call("playlist/get")["proposed"]
    assert [(it["song"]["name"]["title"], it["proposal"]["place"]) for it in proposed] == [
        ("A", "heavy"), ("B", "resting"), ("C", "dropped"), ("D", "light"),
    ], proposed
    admin.call("playlist/accept_all", seen=[it["proposal"] for it in proposed])
    decided = admin.call("playlist/get")

with running_server():
    check_totals()
    check_library(admin, ["heavy", "resting", "dropped", "light", "unplaced"], "ADE")
    assert admin.call("playlist/get") == decided
    assert decided["proposed"] == [] and decided["placed"][1]["rest"]["return_week"] == 7, decided
