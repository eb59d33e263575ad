#!/usr/bin/env python3
"""Runs a term through the built server, with the largest catalog and the largest preferences.

The server is killed while it allocates, and the results are checked against the spec's rules.
Then a second round has the busiest add/drop that there can be.
The first argument is the number of students. PROGRAM and PORT come from the environment.
"""
import copy
import itertools
import random
import sys
import time
from concurrent.futures import ThreadPoolExecutor

from server import PASSWORD, call, start

STUDENTS = int(sys.argv[1]) if len(sys.argv) > 1 else 200
DAYS = ["monday", "tuesday", "wednesday", "thursday", "friday", "saturday", "sunday"]


def code(kind, number):
    return f"{kind}-{number:030}"


def section(number):
    """Few of these clash, so nearly every combination from a short list has to be ranked."""
    hour, minute = divmod(number % 250 * 2, 60)
    meetings = [
        {"day": day, "start": f"{base + hour:02}:{minute:02}", "end": f"{base + hour:02}:{minute + 1:02}"}
        for day in DAYS
        for base in (0, 12)
    ]
    benches = STUDENTS // 250 + number % 2
    return {"code": code("S", number), "course": code("C", number), "benches": benches, "meetings": meetings}


def take_part(student, round_path, staff):
    rng = random.Random(student)
    name = f"student{student}"
    token = call("POST", "/join", body={"name": name, "password": PASSWORD})["token"]
    completed = [code("P", number) for number in range(200)]
    call("PUT", f"{round_path}/students/{name}", staff, {"completed": completed})
    listed = [code("S", number) for number in rng.sample(range(500), 16)]
    preferences = {
        "max_sections": 4,
        "short_list": [{"section": each, "score": rng.randint(1, 100)} for each in listed],
        "pairs": [
            {"first": first, "second": second, "adjustment": rng.randint(-50, 50)}
            for first, second in itertools.combinations(listed, 2)
        ],
    }
    call("PUT", f"{round_path}/preferences", token, preferences, status=204)
    return name, token


def refuse_last_section(round_path, staff, form):
    """The overlap is the last that there is to find."""
    mistaken = copy.deepcopy(form)
    meetings = mistaken["catalog"]["sections"][-1]["meetings"]
    meetings[-1] = meetings[-2]
    for method, path in [("POST", "/rounds"), ("PUT", round_path)]:
        assert call(method, path, staff, mistaken, status=400)["field"] == "catalog.sections[499].meetings"


def rule_out_everything(round_path, staff, student, prerequisites):
    """Returns what the student is told, once they lack every prerequisite of every section."""
    name, token = student
    call("PUT", f"{round_path}/students/{name}", staff, {"completed": [code("Q", n) for n in range(200)]})
    told = call("GET", f"{round_path}/enrollment", token)["ruled_out"]
    assert told == [
        {"section": wish["section"], "reason": "missing_prerequisite", "missing": prerequisites}
        for wish in call("GET", f"{round_path}/preferences", token)["short_list"]
    ]
    return told


def await_results(round_path, staff):
    """Other requests have to be answered while the allocation runs."""
    began, slowest = time.monotonic(), 0
    while True:
        asked = time.monotonic()
        status = call("GET", "/rounds", staff)["rounds"][0]["status"]
        slowest = max(slowest, time.monotonic() - asked)
        if status == "published":
            break
        assert asked - began < 600, "the round wasn't published"
        time.sleep(0.1)
    print(f"allocated in {time.monotonic() - began:.1f} s, and the slowest reply took {slowest:.2f} s")
    assert slowest < 10, "the allocation held up other requests"


def check_results(round_path, staff, students):
    prices = {each["section"]: each for each in call("GET", f"{round_path}/prices", staff)["prices"]}
    seated, lost = {each: [] for each in prices}, 0
    for name, token in students:
        result = call("GET", f"{round_path}/result", token)
        assert 100_000 <= result["budget"] <= 105_000
        assert result["spent"] == sum(prices[each]["price"] for each in result["bought"]) <= result["budget"]
        starts = [(m["day"], m["start"]) for place in result["timetable"] for m in place["meetings"]]
        assert len(starts) == len(set(starts)), f"{name} has a clash"
        lost += len(result["lost"])
        for place in result["timetable"]:
            seated[place["section"]].append(name)

    for each in call("GET", f"{round_path}/class-lists", staff)["sections"]:
        assert each["students"] == sorted(seated[each["section"]])
        assert len(each["students"]) == prices[each["section"]]["filled"] <= each["benches"]
    assert lost == sum(max(each["demand"] - each["benches"], 0) for each in prices.values())
    benches = sum(each["benches"] for each in prices.values())
    filled = sum(len(names) for names in seated.values())
    print(f"{filled} of {benches} benches are filled, and the repair took {lost} places")
    assert filled >= 0.95 * benches and lost <= 0.05 * benches


def timed(name, *arguments, **options):
    began = time.monotonic()
    reply = call(*arguments, **options)
    print(f"{name} took {1000 * (time.monotonic() - began):.0f} ms")
    return reply


def ask_for_sixteen(student, round_path):
    name, token = student
    for number in random.Random(name).sample(range(500), 16):
        call("PUT", f"{round_path}/requests/{code('S', number)}", token, {})


def correct_before_start(round_path, staff, student, transcript):
    """All 16 requests outlast the first correction, go on hold in the second and come back in the third."""
    name, token = student
    path, timetable = f"{round_path}/students/{name}", call("GET", f"{round_path}/timetable", token)
    timed("correcting", "PUT", path, staff, {"completed": transcript["completed"][::-1]})
    assert call("GET", f"{round_path}/timetable", token) == timetable
    timed("correcting, with holds", "PUT", path, staff, {"completed": transcript["completed"][:-1]})
    assert call("GET", f"{round_path}/timetable", token)["waiting"] == [
        {**request, "position": None} for request in timetable["waiting"]
    ]
    call("PUT", path, staff, transcript)
    assert call("GET", f"{round_path}/timetable", token) == timetable


def correct_latecomer(round_path, staff, student, transcript):
    """The student waits for a full section, so the line is served again when that request goes on hold."""
    name, token = student
    sections = call("GET", f"{round_path}/benches", staff)["sections"]
    full = next(each["section"] for each in sections if each["filled"] == each["benches"])
    assert len(call("PUT", f"{round_path}/requests/{full}", token, {})["waiting"]) == 1
    shorter = {"completed": transcript["completed"][:-1]}
    timed("correcting during add/drop", "PUT", f"{round_path}/students/{name}", staff, shorter)
    assert call("GET", f"{round_path}/timetable", token) == {
        "places": [],
        "waiting": [{"section": full, "give_up": None, "position": None}],
    }
    timed("correcting back", "PUT", f"{round_path}/students/{name}", staff, transcript)


def release_every_place(round_path, staff, student, transcript):
    name, token = student
    path = f"{round_path}/students/{name}"
    held = [place["section"] for place in call("GET", f"{round_path}/timetable", token)["places"]]
    assert held and ", ".join(held) in call("PUT", path, staff, {"completed": []}, status=409)["message"]
    timed("releasing", "PUT", path, staff, {"completed": [], "release": True})
    assert call("GET", f"{round_path}/timetable", token)["places"] == []
    call("PUT", path, staff, transcript)


def check_add_drop(round_path, staff, students):
    sections = timed("reading the benches", "GET", f"{round_path}/benches", staff)["sections"]
    seated, lines = ({each["section"]: [] for each in sections} for _ in range(2))
    for name, token in students:
        timetable = call("GET", f"{round_path}/timetable", token)
        starts = [(m["day"], m["start"]) for place in timetable["places"] for m in place["meetings"]]
        assert len(starts) == len(set(starts)) and len(timetable["places"]) <= 4, name
        for place in timetable["places"]:
            seated[place["section"]].append(name)
        for request in timetable["waiting"]:
            lines[request["section"]].append(request["position"])

    class_lists = timed("reading the class lists", "GET", f"{round_path}/class-lists", staff)["sections"]
    for each, class_list in zip(sections, class_lists):
        assert class_list["students"] == sorted(seated[each["section"]])
        assert len(class_list["students"]) == each["filled"] <= each["benches"]
        assert sorted(lines[each["section"]]) == list(range(1, each["waiting"] + 1))
        assert each["filled"] == each["benches"] or each["waiting"] == 0
    print(f"add/drop filled {sum(each['filled'] for each in sections)} benches")


def add_and_drop(staff, form, students):
    """Nobody has a place, and everyone waits for 16, so the start grants nearly four to each."""
    for each in form["catalog"]["sections"]:
        each["benches"] = max(STUDENTS // 128, 1)
    round_path = "/rounds/" + call("POST", "/rounds", staff, form, status=201)["id"]
    transcript = {"completed": [code("P", number) for number in range(200)]}
    for name, _ in students:
        call("PUT", f"{round_path}/students/{name}", staff, transcript)
    call("POST", f"{round_path}/close", staff, status=202)
    await_results(round_path, staff)
    with ThreadPoolExecutor(4) as pool:
        list(pool.map(lambda student: ask_for_sixteen(student, round_path), students))

    name, token = students[0]
    last = timed("reading a timetable", "GET", f"{round_path}/timetable", token)["waiting"][15]["section"]
    timed("reading the benches before the start", "GET", f"{round_path}/benches", staff)
    timed("cancelling", "DELETE", f"{round_path}/requests/{last}", token)
    timed("asking", "PUT", f"{round_path}/requests/{last}", token, {})
    correct_before_start(round_path, staff, students[0], transcript)
    timed("starting add/drop", "PUT", f"{round_path}/add-drop", staff, {"ends_at": "2999-01-01T00:00:00Z"})
    held = call("GET", f"{round_path}/timetable", token)["places"][0]["section"]
    refusal = timed("refusing a correction", "PUT", f"{round_path}/students/{name}", staff, {"completed": []}, status=409)
    assert refusal["error"] == "prerequisite_in_use"
    timed("dropping", "DELETE", f"{round_path}/places/{held}", token)
    release_every_place(round_path, staff, students[1], transcript)
    timed("withdrawing", "DELETE", f"{round_path}/students/{name}", staff, status=204)
    timed("enrolling", "PUT", f"{round_path}/students/{name}", staff, transcript)
    correct_latecomer(round_path, staff, students[0], transcript)
    timed("adding benches", "PUT", f"{round_path}/benches/{held}", staff, {"benches": 10_000})
    check_add_drop(round_path, staff, students)


def main():
    server = start()
    try:
        staff = call("POST", "/login", body={"name": "staff", "password": PASSWORD})["token"]
        prerequisites = [code("P", number) for number in range(180, 200)]
        catalog = {
            "courses": [{"code": code("C", n), "prerequisites": prerequisites} for n in range(500)],
            "sections": [section(number) for number in range(500)],
        }
        form = {"title": "Largest", "closes_at": "2999-01-01T00:00:00Z", "catalog": catalog}
        round_path = "/rounds/" + call("POST", "/rounds", staff, form, status=201)["id"]
        with ThreadPoolExecutor(4) as pool:
            students = list(pool.map(lambda n: take_part(n, round_path, staff), range(STUDENTS)))
        assert len(call("GET", f"{round_path}/students", staff)["students"]) == STUDENTS
        if STUDENTS == 5000:
            refusal = call("PUT", f"{round_path}/students/staff", staff, {"completed": []}, status=409)
            assert refusal["error"] == "round_full"

        refuse_last_section(round_path, staff, form)
        call("PUT", round_path, staff, form)
        told = rule_out_everything(round_path, staff, students[0], prerequisites)

        call("POST", f"{round_path}/close", staff, status=202)
        server.kill()
        server.wait()
        server = start()
        if STUDENTS == 5000:  # A smaller round may be published already.
            refusal = call("PUT", f"{round_path}/students/student0", staff, {"completed": []}, status=409)
            assert refusal["error"] == "closed"
        await_results(round_path, staff)
        check_results(round_path, staff, students)
        assert call("GET", f"{round_path}/result", students[0][1])["ruled_out"] == told
        add_and_drop(staff, form, students)
        server.terminate()
        assert server.wait(30) == 0, "the server didn't stop cleanly"
    finally:
        server.kill()


main()
