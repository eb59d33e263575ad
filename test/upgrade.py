#!/usr/bin/env python3
"""Starts the built server on each folder of data that an earlier version saved.

older_data/ was written when a section could clash with itself. It has two rounds, in each of which
ORG-A meets on Monday 14:00-17:00 and 15:00-18:00, and ann listed it and BIO-A. Staff dropped BIO-A
from the round "Published", and "Open" is still open.

older_add_drop/ was written when a lost place gave priority for any number. In its round, ann bought
two places, lost one and holds just P. dan and then ann asked for W and X, which have no benches.

older_requests/ was written when a schedule said whether its student had lost a place. Add/drop
hasn't started. ann bought two places, lost one and holds just P, and bob holds B and C. cat, dan
and ann asked for W in that order, which has no benches. Staff then corrected cat, which released
her place in P and put her request on hold.
"""
import shutil
import time
from contextlib import contextmanager
from pathlib import Path

from server import PASSWORD, call, start

OVERLAPPING = [
    {"day": "monday", "start": "14:00:00", "end": "17:00:00"},
    {"day": "monday", "start": "15:00:00", "end": "18:00:00"},
]

# This is what the server that wrote the data replied.
OLDER_RESULT = {
    "timetable": [{"section": "ORG-A", "course": "ORG", "meetings": OVERLAPPING, "source": "bought"}],
    "budget": 100000,
    "spent": 0,
    "bought": ["ORG-A"],
    "lost": [],
    "given_up": [],
    "prices": [{"section": "ORG-A", "price": 0, "benches": 12, "demand": 1, "filled": 1}],
}


@contextmanager
def started_on(folder):
    """Gives the tokens of staff and ann, on a fresh copy of the data."""
    shutil.copytree(Path(__file__).parent / folder, "data")
    server = start()
    try:
        yield [
            call("POST", "/login", body={"name": name, "password": PASSWORD})["token"]
            for name in ("staff", "ann")
        ]
    finally:
        server.kill()
        server.wait()
        shutil.rmtree("data")


@contextmanager
def older_round(title):
    """Gives the round's path and the tokens of staff and ann."""
    with started_on("older_data") as (staff, ann):
        [path] = [f"/rounds/{each['id']}" for each in call("GET", "/rounds", staff)["rounds"] if each["title"] == title]
        assert call("GET", path, ann)["catalog"]["sections"][0]["meetings"] == OVERLAPPING
        yield path, staff, ann


def meetings_after_closing(path, staff, ann):
    call("POST", f"{path}/close", staff, status=202)
    began = time.monotonic()
    while call("GET", path, staff)["status"] != "published":
        assert time.monotonic() - began < 60, "the round wasn't published"
        time.sleep(0.1)
    return call("GET", f"{path}/result", ann)["timetable"][0]["meetings"]


def a_result_only_gains_what_was_ruled_out():
    with older_round("Published") as (path, _, ann):
        dropped = {"section": "BIO-A", "reason": "dropped", "missing": []}
        assert call("GET", f"{path}/result", ann) == {**OLDER_RESULT, "ruled_out": [dropped]}


def a_published_round_can_have_add_drop():
    with older_round("Published") as (path, staff, ann):
        result = call("GET", f"{path}/result", ann)
        benches = call("PUT", f"{path}/add-drop", staff, {"ends_at": "2999-01-01T00:00:00Z"})
        assert benches["sections"] == [{"section": "ORG-A", "benches": 12, "filled": 1, "waiting": 0}]
        assert call("GET", f"{path}/timetable", ann)["places"][0]["meetings"] == OVERLAPPING
        assert call("DELETE", f"{path}/places/ORG-A", ann) == {"places": [], "waiting": []}
        assert call("PUT", f"{path}/requests/ORG-A", ann, {}, status=409)["error"] == "clash"
        call("DELETE", f"{path}/students/ann", staff, status=204)
        call("PUT", f"{path}/students/ann", staff, {"completed": []})
        assert call("GET", f"{path}/result", ann) == result


def a_published_round_can_have_corrections():
    with older_round("Published") as (path, staff, ann):
        result, timetable = (call("GET", f"{path}/{page}", ann) for page in ("result", "timetable"))
        completed = call("GET", f"{path}/enrollment", ann)["completed"] + ["MATH"]
        call("PUT", f"{path}/students/ann", staff, {"completed": completed})
        assert call("GET", f"{path}/enrollment", ann)["completed"] == completed
        assert call("GET", f"{path}/result", ann) == result
        assert call("GET", f"{path}/timetable", ann) == timetable


def priority_is_limited_in_a_running_add_drop():
    with started_on("older_add_drop") as (staff, ann):
        path = "/rounds/" + call("GET", "/rounds", staff)["rounds"][0]["id"]

        def positions():
            return {each["section"]: each["position"] for each in call("GET", f"{path}/timetable", ann)["waiting"]}

        assert positions() == {"W": 1, "X": 1}
        call("PUT", f"{path}/benches/W", staff, {"benches": 1})
        assert positions() == {"X": 2}


def places_holds_and_priority_outlast_the_start():
    with started_on("older_requests") as (staff, ann):
        path = "/rounds/" + call("GET", "/rounds", staff)["rounds"][0]["id"]

        def counts():
            return [(each["filled"], each["waiting"]) for each in call("GET", f"{path}/benches", staff)["sections"]]

        def class_lists():
            return {each["section"]: each["students"] for each in call("GET", f"{path}/class-lists", staff)["sections"]}

        assert counts() == [(0, 0), (1, 0), (1, 0), (1, 0), (0, 3)]
        assert call("GET", f"{path}/timetable", ann)["waiting"][0]["position"] == 1
        call("PUT", f"{path}/add-drop", staff, {"ends_at": "2999-01-01T00:00:00Z"})
        call("PUT", f"{path}/benches/W", staff, {"benches": 1})
        assert class_lists() == {"A": [], "B": ["bob"], "C": ["bob"], "P": ["ann"], "W": ["ann"]}
        call("PUT", f"{path}/benches/W", staff, {"benches": 3})
        assert counts() == [(0, 0), (1, 0), (1, 0), (1, 0), (2, 1)]
        assert class_lists()["W"] == ["ann", "dan"]


def an_open_round_closes_as_it_is():
    with older_round("Open") as (path, staff, ann):
        assert meetings_after_closing(path, staff, ann) == OVERLAPPING


def a_revision_has_to_correct_the_section():
    with older_round("Open") as (path, staff, ann):
        saved = call("GET", path, staff)
        form = {field: saved[field] for field in ("title", "closes_at", "catalog")}
        assert call("PUT", path, staff, form, status=400)["field"] == "catalog.sections[0].meetings"
        form["catalog"]["sections"][0]["meetings"] = OVERLAPPING[:1]
        call("PUT", path, staff, form)
        assert meetings_after_closing(path, staff, ann) == OVERLAPPING[:1]


a_result_only_gains_what_was_ruled_out()
a_published_round_can_have_add_drop()
a_published_round_can_have_corrections()
priority_is_limited_in_a_running_add_drop()
places_holds_and_priority_outlast_the_start()
an_open_round_closes_as_it_is()
a_revision_has_to_correct_the_section()
