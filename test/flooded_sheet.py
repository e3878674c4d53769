#!/usr/bin/env python3
# Has eighteen strangers fill a line-up with more than a request's memory can hold, and checks that
# a coach gets the sheet back by disabling them.
from concurrent.futures import ThreadPoolExecutor
from school import invited, serving


def enter_joke(speaker, title, words):
    joke = speaker.call("jokes/add", details={"title": title, "words": words, "seconds": 1})
    speaker.call("lineups/enter", tryout_id=tryout, joke_id=joke)


def flood(stranger):
    for place in range(300):
        enter_joke(stranger, "Mask", "🎭" * 2997 + f"{place:03}")


with serving() as coach:
    evening = {"day": "2099-11-11", "starts": "19:11", "room": "Saal"}
    tryout = coach.call("tryouts/plan", details=evening)
    enter_joke(invited(coach, "ann"), "Tram", "The tram is late.")
    strangers = [invited(coach, f"stranger{number}") for number in range(18)]
    with ThreadPoolExecutor(6) as pool:
        list(pool.map(flood, strangers))

    for person in coach.call("people/list"):
        if person["name"].startswith("stranger"):
            coach.call("people/set_disabled", id=person["id"], is_disabled=True)

    sheet = coach.call("lineups/sheet", tryout_id=tryout)
    assert [turn["joke"]["title"] for act in sheet["acts"] for turn in act["turns"]] == ["Tram"]
    assert sheet["spares"] == []
    assert len(coach.call("home/overview")["roster"]) == 19
