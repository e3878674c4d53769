#!/usr/bin/env python3
# Starts the server on a data folder from the release before greetings, pauses, marks and callbacks.
# It has Ann's notebook from src/speeches.tests, and a slot that she has saved.
import pathlib, zipfile
from school import serving, signed_in


def figures():
    speech = ann.call("home/overview")["speech"]
    return [joke["title"] for joke in speech["running_order"]], speech["laughter"] / 2, speech["seconds"]


with zipfile.ZipFile(pathlib.Path(__file__).with_suffix(".zip")) as folder:
    folder.extractall()

with serving():
    ann = signed_in("ann")
    assert figures() == (["Kamelle", "Rhine", "Dom", "Tram"], 16.5, 300)
    greeting = {"words": "Alaaf!", "seconds": 20}
    ann.call("speeches/set_bookend", end="greeting", typed={"was": None, "now": greeting})
    assert figures() == (["Kamelle", "Dom", "Tram"], 13.5, 250)
