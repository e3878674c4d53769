#!/usr/bin/env python3
# Proves 300 jokes of the largest size, and checks that a speech of 30:00 loads within a second,
# however their callbacks are arranged, and with a closer.
import time
from school import invited, serving


def proven_joke(place):
    details = {"title": f"Joke {place}", "words": "🎭" * 2997 + f"{place:03}", "seconds": 1 + place % 11}
    joke = ann.call("jokes/add", details=details)
    for tryout in tryouts:
        coach.call("lineups/enter", tryout_id=tryout, joke_id=joke)
        unscored = {"wording": 1, "laughter": None, "remark": ""}
        coach.call("scores/set", tryout_id=tryout, joke_id=joke, seen=unscored, expected=unscored, laughter=place % 6)
    return joke


def wish(joke, mark=None, set_up=None):
    now = {"mark": mark, "set_up": set_up}
    ann.call("wishes/set", id=joke, typed={"was": wishes[joke], "now": now})
    wishes[joke] = now


def check_speech():
    began = time.monotonic()
    speech = ann.call("speeches/suggested", speaker_id=ann_id)
    took = time.monotonic() - began
    assert took < 1, f"the speech took {took:.2f} s"

    told = [joke["id"] for joke in speech["running_order"]]
    assert len(told) > 100 and speech["seconds"] <= 1800
    for place, joke in enumerate(told):
        assert wishes[joke]["set_up"] in [None] + told[:place]
    assert coach.call("home/overview")["roster"][0]["seconds"] == speech["seconds"]
    return told


with serving() as coach:
    evenings = [{"day": "2020-01-01", "starts": "19:11", "room": room} for room in "ABC"]
    tryouts = [coach.call("tryouts/plan", details=evening) for evening in evenings]
    ann = invited(coach, "ann")
    ann_id = ann.call("account/me")["id"]
    jokes = [proven_joke(place) for place in range(300)]
    wishes = {joke: {"mark": None, "set_up": None} for joke in jokes}
    slot = {"was": {"minutes": 5, "seconds": 0}, "now": {"minutes": 30, "seconds": 0, "seconds_per_point": 1}}
    ann.call("speeches/set_slot", speaker_id=ann_id, typed=slot)
    check_speech()

    for place in range(100, 300):
        wish(jokes[place], set_up=jokes[place % 100])
    check_speech()

    for joke in reversed(jokes[1:]):
        wish(joke, set_up=jokes[0])
    check_speech()

    for joke in jokes[1:]:
        wish(joke, mark="keep_in", set_up=jokes[0])
    ann.call("speeches/set_order", order=jokes[::-1])
    told = check_speech()

    ann.call("wishes/set_closer", typed={"was": None, "now": told[1]})
    assert check_speech() == told[:1] + told[2:] + [told[1]]
