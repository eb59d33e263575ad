# Fair Laboratory Course Places

An HTTP service that shares out laboratory benches. Staff open a round and enroll students, who privately score a short list of sections and mark pairs that they'd like or dislike together. At closing the service:

1. Gives each student a budget of 100,000 to 105,000 points, by lottery.
2. Adjusts prices, up to 1,000 times, until everyone's best affordable timetable fits the benches as nearly as it can.
3. Removes any overbooking that's left, and tells each student who lost a place.
4. Offers spare places, first to those students and then to whoever fared worst.

Each student then sees their timetable and the prices behind it. NOTES.md has the finer rules.

## Running it

    stet build
    ADMIN_NAME=staff ADMIN_PASSWORD='a long password' tmp/main

It listens on `HOST` and `PORT` (127.0.0.1:8080), and keeps its data in the folder `DATA` (data/). To add another staff account, start it once with another `ADMIN_NAME`.

This runs a small round:

```sh
url=127.0.0.1:8080
field() { python3 -c "import json, sys; print(json.load(sys.stdin)['$1'])"; }
staff="Authorization: Bearer $(curl -s $url/login --json '{"name": "staff", "password": "a long password"}' | field token)"
ann="Authorization: Bearer $(curl -s $url/join --json '{"name": "ann", "password": "another long password"}' | field token)"

round=$url/rounds/$(curl -s $url/rounds -H "$staff" --json '{
  "title": "Spring", "closes_at": "2040-01-15T17:00:00Z",
  "catalog": {
    "courses": [{"code": "ORG", "prerequisites": ["GEN"]}, {"code": "PHYS"}],
    "sections": [
      {"code": "ORG-A", "course": "ORG", "benches": 12,
       "meetings": [{"day": "monday", "start": "14:00", "end": "17:00"}]},
      {"code": "PHYS-A", "course": "PHYS", "benches": 8,
       "meetings": [{"day": "friday", "start": "09:00", "end": "12:00"}]}]}}' | field id)

curl -X PUT $round/students/ann -H "$staff" --json '{"completed": ["GEN"]}'
curl -X PUT $round/preferences -H "$ann" --json '{
  "max_sections": 2,
  "short_list": [{"section": "ORG-A", "score": 90}, {"section": "PHYS-A", "score": 40}],
  "pairs": [{"first": "ORG-A", "second": "PHYS-A", "adjustment": -15}]}'

curl -X POST $round/close -H "$staff"
sleep 1
curl $round/result -H "$ann"
```

## Routes

| Route | Who | What |
|-|-|-|
| `POST /join`, `/login`, `/logout` | anyone | The first two return a bearer token |
| `POST /rounds`, `PUT /rounds/:round` | staff | Opens a round, or revises one that's still open |
| `GET /rounds`, `/rounds/:round` | staff, its students | `status` is `open`, `allocating` or `published`. Pass a list's `next` as `?from=` for its next page |
| `PUT`, `DELETE /rounds/:round/students/:name` | staff | Enrolls an account with its `completed` courses, or withdraws it |
| `GET /rounds/:round/students` | staff | Who's enrolled, and whether they've submitted |
| `GET /rounds/:round/enrollment` | a student | The courses that they're recorded as having completed |
| `PUT`, `GET /rounds/:round/preferences` | a student | Their sealed preferences |
| `POST /rounds/:round/close` | staff | Closes it now. Otherwise it closes itself at `closes_at` |
| `GET /rounds/:round/result` | a student | Their `timetable`, `budget`, what they `bought` and `spent`, places `lost` in the repair or `given_up` afterward, and their short list's `prices` |
| `GET /rounds/:round/prices` | staff, its students | Each section's `price`, `benches`, `demand` at that price, and benches `filled` |
| `GET /rounds/:round/class-lists` | staff | The students in each section |
| `GET /healthz` | anyone | Whether it's up |

A refusal has an `error` code and a `message`. A write to a round may be retried safely under an `idempotency-key` header.

A timetable is worth the sum of its sections' scores (0 to 100), plus the adjustment (-200 to 200) of each pair that it has. A short list has up to 16 sections, of which a student takes up to `max_sections` (1 to 4). A round has up to 500 sections and 5,000 students. At all of those limits, allocating takes about 45 seconds and 400 MB, and other requests are still served.

## What's proved, checked and tested

**Proved,** for every allocation that's worked out:
- No section has more students than benches.
- No timetable has a time clash, a missing prerequisite or two sections of one course.
- No budget is more than 5% above another.
- The repair takes no more places from a section than it was overbooked by.
- A student's result names every place that the repair took from them.
- Everyone is in the queue for spare places, and those who lost a place are ahead of all who didn't. That the offers follow the queue is only tested.
- Offering spare places never lowers a student's score. Working out the score is only tested.

**Checked on every change** to the stored data, which is refused otherwise:
- Each enrolled student's saved timetable is valid, and no section is overbooked.
- Only staff set up rounds and enroll students, only a student sets their own preferences, and none of that happens after closing.
- Published results never change.

**Only tested:**
- Each student buys their best affordable timetable, and no bench is left empty that would improve someone's timetable. Both are compared with a brute-force version.
- The prices come close to clearing. Exact ones don't always exist, and the search may miss them when they do.
- The lottery, who loses a place in the repair, and who counts as having fared worst.
- Nobody else can read a student's preferences, and only staff can see their timetable.
- Closing survives crashes, disk faults and requests that race with it.

test/term.py runs a term through the built server, and slow/largest.sh does that with 5,000 students.
