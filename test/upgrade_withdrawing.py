#!/usr/bin/env python3
"""Starts the built server on before_withdrawing.zip, which was saved by the last release that let
invitations outlast an admin. Al and Bo accepted as admins, Pia as a programmer and Lou as a
listener. Bo invited Cy as an admin and Di as a listener, and neither has accepted."""
from built_server import ADMIN, Person, running_server
from earlier_data import unpack_data

admin = Person()


def people():
    return {person["name"]: person for person in admin.call("people/list")}


def invited():
    return {name: person["role"] for name, person in people().items() if person["is_invited"]}


def disable(name):
    return admin.call("people/set_disabled", id=people()[name]["id"], is_disabled=True)


unpack_data("before_withdrawing.zip")
with running_server():
    admin.call("account/sign_in", **ADMIN)
    assert disable("Lou") == [] and disable("Pia") == []
    assert invited() == {"Cy": "admin", "Di": "listener"}, people()
    assert disable("Bo") == ["cy@example.com"]

with running_server():
    assert invited() == {"Di": "listener"} and "Cy" not in people(), people()
    assert people()["Al"]["role"] == "admin" and not people()["Al"]["is_disabled"], people()
