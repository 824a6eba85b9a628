"""What the upgrade scripts share. Each upgrade_X.py starts the built server on before_X.zip, which
holds data that the last release before X saved."""
import os
import pathlib
import shutil


def unpack_data(archive_name):
    os.umask(0o077)  # The server keeps its data from the machine's other users.
    shutil.unpack_archive(pathlib.Path(__file__).with_name(archive_name), "data")


def check_library(programmer, places, lineup):
    """`lineup` has the one-letter titles of the songs on it, as in "BC"."""
    library = programmer.call("songs/library")
    assert [song["place"] for song in library] == places, library
    assert "".join(song["name"]["title"] for song in library if song["is_in_lineup"]) == lineup, library
