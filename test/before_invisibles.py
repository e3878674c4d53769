#!/usr/bin/env python3
# Starts the server on a data folder from the release that didn't ignore invisible characters. It has
# the usual notebook of src/class.tests, in which Ann has reworded Tram by a soft hyphen alone. She
# has also added a proven twin of Kamelle, a proven joke that's all blank, and a blank greeting.
from school import serving_old_data

blank = "\u200b"


def notebook():
    jokes = ann.call("jokes/notebook", speaker_id=ann.speech()["speaker"]["id"])["jokes"]
    return {joke["title"]: joke for joke in reversed(jokes)}


def hearings():
    return {title: joke["verdict"]["hearings"] for title, joke in notebook().items()}


def history(title):
    return ann.call("history/of_joke", id=notebook()[title]["id"])


def change(old_title, **changes):
    was = history(old_title)["details"]
    ann.call("jokes/change", id=notebook()[old_title]["id"], typed={"was": was, "now": was | changes})


def change_greeting(**changes):
    was = ann.speech()["greeting"]
    ann.call("speeches/set_bookend", end="greeting", typed={"was": was, "now": was | changes})


for deleted, kept in [("Kamelle", "Twin"), ("Twin", "Kamelle")]:
    with serving_old_data(__file__) as ann:
        heard = hearings()
        assert ann.figures() == (["Dom", blank, "Twin", "Rhine", "Kamelle"], 14.5, 235)
        assert ann.speech()["greeting"]["words"] == blank
        assert heard == {"Tram": 0, "Dom": 3, "Rhine": 3, "Zoch": 3, "Kamelle": 4, "Nubbel": 0, "Twin": 3, blank: 3}
        assert history("Tram")["earlier"][0]["verdict"]["hearings"] == 3

        # The saved words are found by the new rule.
        plain = {"title": "Bahn", "words": "The one about Tram.", "seconds": 1}
        status, result = ann.post("jokes/add", details=plain)
        assert status != 200 and result["message"] == "Your joke “Tram” already has these words.", result

        change(kept, title="Bonbon")
        ann.call("jokes/delete", id=notebook()[deleted]["id"], seen=history(deleted)["details"])
        assert hearings()["Bonbon"] == heard[kept] and deleted not in hearings()

        # A blank doesn't stand in the way of an edit that leaves it as it is.
        change(blank, seconds=6)
        change(blank, title="Mime")
        assert hearings()["Mime"] == 3
        change("Mime", words="The one about nothing.")
        change_greeting(seconds=21)
        change_greeting(words="Alaaf!")
        assert hearings()["Mime"] == 0 and ann.speech()["greeting"] == {"words": "Alaaf!", "seconds": 21}
