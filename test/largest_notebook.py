#!/usr/bin/env python3
# Fills one account with the largest jokes that the built server takes, and checks that the coaches'
# screens, which read everyone's jokes, still fit in a request's memory.
from school import serving


def largest_wording(place, number):
    return {"title": "Tram", "words": "🎭" * 2995 + f"{place:03}{number:02}", "seconds": 1}


def write_largest_joke(speaker, place):
    joke = speaker.call("jokes/add", details=largest_wording(place, 0))

    # With no limit, 80 wordings of each joke would be more than a request may hold.
    for number in range(1, 80):
        typed = {"was": largest_wording(place, number - 1), "now": largest_wording(place, number)}
        status, result = speaker.post("jokes/change", id=joke, typed=typed)
        if status != 200:
            assert "as a new joke" in result["message"], result
            break
    return joke


with serving() as coach:
    evening = {"day": "2027-01-01", "starts": "19:11", "room": "Saal"}
    tryout = coach.call("tryouts/plan", details=evening)
    for place in range(300):
        coach.call("lineups/enter", tryout_id=tryout, joke_id=write_largest_joke(coach, place))
    coach.call("home/overview")
    assert len(coach.call("lineups/sheet", tryout_id=tryout)["acts"][0]["turns"]) == 300
