#!/usr/bin/env python3
# Starts the server on a data folder from the release before greetings, pauses, marks and callbacks.
# It has the usual notebook of src/class.tests, and a slot that Ann has saved.
from school import serving_old_data

with serving_old_data(__file__) as ann:
    assert ann.figures() == (["Kamelle", "Rhine", "Dom", "Tram"], 16.5, 300)
    greeting = {"words": "Alaaf!", "seconds": 20}
    ann.call("speeches/set_bookend", end="greeting", typed={"was": None, "now": greeting})
    assert ann.figures() == (["Kamelle", "Dom", "Tram"], 13.5, 250)
