#!/usr/bin/env python3
# Starts the server on a data folder from the release before closers. It has the usual notebook of
# src/class.tests, in which Ann has kept Nubbel in and made it a callback to Zoch.
from school import serving_old_data

with serving_old_data(__file__) as ann:
    first = ann.speech()
    assert ann.figures() == (["Kamelle", "Rhine", "Dom", "Tram"], 16.5, 300)
    assert first.get("closer") is None and len(first["notes"]) == 2
    ann.call("wishes/set_closer", typed={"was": None, "now": first["running_order"][0]["id"]})
    assert ann.figures() == (["Tram", "Rhine", "Dom", "Kamelle"], 16.5, 300)
    assert ann.speech()["notes"] == first["notes"]
