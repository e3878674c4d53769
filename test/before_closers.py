#!/usr/bin/env python3
# Starts the server on a data folder from the release before closers. It has Ann's notebook from
# src/speeches.tests, in which she has kept Nubbel in and made it a callback to Zoch.
import pathlib, zipfile
from school import serving, signed_in


def speech():
    return ann.call("home/overview")["speech"]


def figures():
    now = speech()
    return [joke["title"] for joke in now["running_order"]], now["laughter"] / 2, now["seconds"]


with zipfile.ZipFile(pathlib.Path(__file__).with_suffix(".zip")) as folder:
    folder.extractall()

with serving():
    ann = signed_in("ann")
    first = speech()
    assert figures() == (["Kamelle", "Rhine", "Dom", "Tram"], 16.5, 300)
    assert first.get("closer") is None and len(first["notes"]) == 2
    ann.call("wishes/set_closer", typed={"was": None, "now": first["running_order"][0]["id"]})
    assert figures() == (["Tram", "Rhine", "Dom", "Kamelle"], 16.5, 300)
    assert speech()["notes"] == first["notes"]
