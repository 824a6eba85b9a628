#!/usr/bin/env python3
"""Starts the built server on before_undo_effects.zip, which was saved by the last release in which
a decision had `took_off_lineup`. No week has opened, and:
- A was dropped from the line-up, by a release that had no undo.
- B was rested for 2 weeks, which took it off the line-up.
- C, which is on the line-up, was given Heavy rotation.
- D, which is on it too, was given Light rotation. It was then dropped, and that was undone.
- E was dropped, and was never on the line-up.
- Di and Ed had invitations as listeners when an admin was disabled. Ed has since accepted."""
from built_server import ADMIN, Person, refusal_of, running_server
from earlier_data import check_library, unpack_data

admin = Person()


def promote(name):
    [person] = [person for person in admin.call("people/list") if person["name"] == name]
    admin.call("people/set_role", id=person["id"], role="programmer")


unpack_data("before_undo_effects.zip")
with running_server():
    admin.call("account/sign_in", **ADMIN)
    check_library(admin, ["dropped", "resting", "heavy", "light", "dropped"], "CD")
    _, b, c, _, e = song_ids = [song["id"] for song in admin.call("songs/library")]
    histories = [admin.call("song_history/get", id=song_id) for song_id in song_ids]
    assert [it["can_undo"] for it in histories] == [False, True, True, False, True], histories
    assert [made["is_undone"] for made in histories[3]["decisions"]] == [False, True], histories
    assert histories[1]["standing"]["rest"]["return_week"] == 3, histories
    assert histories[1]["standing"]["decided_on"] == "2027-01-09", histories

    admin.call("decisions/undo", song_id=b, seen_count=1)
    check_library(admin, ["dropped", "unplaced", "heavy", "light", "dropped"], "BCD")

    # This saves B's old decision again, beside the new one.
    admin.call("decisions/decide", song_id=b, seen_count=2, place="dropped")

    promote("Ed")
    assert refusal_of(lambda: promote("Di")).endswith("To give that role, invite them again.")

with running_server():
    admin.call("lineup/set_listed", song_id=c, is_listed=False)
    for song_id, seen_count in [(b, 3), (c, 1), (e, 1)]:
        admin.call("decisions/undo", song_id=song_id, seen_count=seen_count)
    check_library(admin, ["dropped", "unplaced", "unplaced", "light", "unplaced"], "BD")
