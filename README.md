# Fair Laboratory Course Places

This is an HTTP service for a department that has too few benches in its popular laboratory courses. It shares the benches out fairly, instead of giving them to whoever signs up first.

Staff open a *round* for a term, list its course sections and enroll the students. Each student privately scores a short list of sections. When the round closes, everyone gets a nearly equal budget of play points. The service searches for prices at which demand fits the benches, and buys each student the best timetable that they can afford. Students then see their timetable and the prices behind it, and can change places in add/drop.

## Running a round

Build the server and start it. The two settings create the first staff account.

```sh
stet build
ADMIN_NAME=staff ADMIN_PASSWORD='a long password' tmp/main
```

It prints `ready 8080` and keeps running. It listens on `HOST` and `PORT`, which are 127.0.0.1 and 8080 unless you set them, and keeps its data in the folder `DATA`, which is data/. To add another staff account, start it once with another `ADMIN_NAME`.

Now run this in a second terminal. It needs Python 3 and curl 7.82 or later, and a server on which ann and bob haven't joined yet. They both want two sections that have one bench each.

```sh
url=http://127.0.0.1:8080
field() { python3 -c "import json, sys; print(json.load(sys.stdin)['$1'])"; }
sign_in() {
  token=$(curl -s $url/$1 --json '{"name": "'$2'", "password": "a long password"}' | field token)
  echo "Authorization: Bearer $token"
}
staff=$(sign_in login staff)
ann=$(sign_in join ann)
bob=$(sign_in join bob)

# Staff open a round, and say which courses each student has completed.
round=$url/rounds/$(curl -s $url/rounds -H "$staff" --json '{
  "title": "Spring", "closes_at": "2040-01-15T17:00:00Z",
  "catalog": {
    "courses": [{"code": "ORG", "prerequisites": ["GEN"]}, {"code": "PHYS"}],
    "sections": [
      {"code": "ORG-A", "course": "ORG", "benches": 1,
       "meetings": [{"day": "monday", "start": "14:00", "end": "17:00"}]},
      {"code": "PHYS-A", "course": "PHYS", "benches": 1,
       "meetings": [{"day": "friday", "start": "09:00", "end": "12:00"}]}]}}' | field id)
for name in ann bob; do
  curl -s -o /dev/null -X PUT $round/students/$name -H "$staff" --json '{"completed": ["GEN"]}'
done

# Each student scores the sections. To ann, having both is worth 15 less than their sum.
curl -s -X PUT $round/preferences -H "$ann" --json '{
  "max_sections": 2,
  "short_list": [{"section": "ORG-A", "score": 90}, {"section": "PHYS-A", "score": 40}],
  "pairs": [{"first": "ORG-A", "second": "PHYS-A", "adjustment": -15}]}'
curl -s -X PUT $round/preferences -H "$bob" --json '{
  "max_sections": 2,
  "short_list": [{"section": "ORG-A", "score": 30}, {"section": "PHYS-A", "score": 80}]}'

# Staff close the round early, and ann reads her result once it's published.
curl -s -X POST $round/close -H "$staff"
while [ "$(curl -s $round -H "$staff" | field status)" = allocating ]; do sleep 1; done
curl -s $round/result -H "$ann"
```

It prints ann's result, on one line:

```json
{
  "timetable": [
    {"section": "ORG-A", "course": "ORG",
     "meetings": [{"day": "monday", "start": "14:00:00", "end": "17:00:00"}], "source": "bought"}],
  "budget": 100000, "spent": 59017, "bought": ["ORG-A"], "lost": [], "given_up": [],
  "prices": [
    {"section": "ORG-A", "price": 59017, "benches": 1, "demand": 1, "filled": 1},
    {"section": "PHYS-A", "price": 59017, "benches": 1, "demand": 1, "filled": 1}],
  "ruled_out": []
}
```

A lottery gave ann her `budget`, so you may see 102500 instead. Both prices rose until neither student could afford both sections. ann then `bought` her favorite, ORG-A, and bob bought PHYS-A. Each section's `demand` fits its `benches`, so she `lost` no place to overbooking, and her `timetable` is just what she bought. `given_up` would list any place that she had traded for a better spare one. `ruled_out` would list any section that staff had dropped, or that she no longer qualified for.

## How places are shared out

A timetable is worth the sum of its sections' scores, plus the adjustment of each marked pair that it has. At closing the service takes four steps.

1. It gives each student a budget of 100,000 to 105,000 points, by lottery.
2. It adjusts prices up to 1,000 times, and keeps those at which everyone's best affordable timetable came closest to fitting the benches. Groups of students who don't compete for any bench get a search each.
3. It removes any overbooking that's left, and tells each student who lost a place. This step is called the *repair*.
4. It offers spare places, first to those students and then to whoever fared worst.

Faring worst means holding the smallest share of the score of one's ideal timetable, which leaves out sections with no benches. The queue otherwise takes scores at their word, so a student who overstates a section that they won't get can still move up it. NOTES.md has the finer rules.

### The search's limit

The search can miss prices that exist, and then the repair and the spare places share out what it got wrong. Students compete if they list the same section, unless it has no benches or one for everyone who lists it. Groups that no chain of such students links make no difference to each other's prices, apart from sharing the lottery. Linked groups share one search, which keeps one set of prices for all of them, so a section that's hard to clear can still cost the others a little.

It's weakest where many sections have very few benches:
- When 16 students rank 16 one-bench sections alike, someone gets nothing in about 1 lottery in 50. With ten such groups, one or two of the 160 get nothing in up to 1 lottery in 5, whether or not they're linked to a crowded section.
- When sections have one to five benches, and students mark many pairs, the prices typically miss by 3% to 4% of the benches, and sometimes by 9%.

## Add/drop

After publishing, staff may start add/drop by setting the time that it ends. While it runs, students drop places and wait in one line for others.

A student may ask for any section, listed or not, free of charge. A place named in `give_up` is released only as the request is granted. Asking again replaces `give_up`, and keeps the request's age. A request is refused by the first of `missing_prerequisite`, `already_held`, `not_held` (of `give_up`), `clash` and `too_many` (a fifth place or a seventeenth request) that applies. The last two are judged without the `give_up` place.

Requests stand in one line: those with priority, then those whose students now hold the fewest places, then the oldest. A request has priority if its student lost a place in the repair, and granting it, with its `give_up`, would leave them with no more places than their result says they `bought`. With every change while add/drop runs, the first request in line whose section has an empty bench is granted, and the order is worked out again, until none can be. A grant makes that student's other requests lapse if they'd now be refused. A drop only clears a `give_up` that names it. Students who want each other's full sections both wait.

Requests may be made from publishing until the end, and cancelled at any time. Dropping, enrolling, withdrawing and changing benches need add/drop to be running, and are otherwise refused as `closed`. A latecomer has no places and no result. A withdrawn student loses their places and requests, and sees their old result and preferences if they're enrolled again. Results, prices and the catalog stay as published.

### Corrections

Staff may correct an enrolled student's `completed` list for as long as requests may be made. The student keeps their priority and the ages of their requests, and their result and `ruled_out` don't change. If a place that they hold would lack a prerequisite, the correction is refused with 409 `prerequisite_in_use`, whose message names each such section. With `"release": true` in the body it's accepted instead, and takes just those places, as if the student had dropped them. Before add/drop starts, the freed bench waits for the start.

A request that a correction leaves without a prerequisite goes on hold. It isn't granted, keeps no bench empty and counts in nobody's position, and its own `position` is null. When a correction restores its prerequisites, it rejoins the line at its old age, and may be granted at once. Otherwise it's like any request: it can be cancelled, counts toward the sixteen and in the section's `waiting`, has its `give_up` cleared by a drop, and lapses if a grant gives another reason to refuse it.

## Routes

| Route | Who | What |
|-|-|-|
| `POST /join`, `/login`, `/logout` | anyone | The first two return a bearer token |
| `POST /rounds`, `PUT /rounds/:round` | staff | Opens a round, or revises one that's still open |
| `GET /rounds`, `/rounds/:round` | staff, its students | `status` is `open`, `allocating` or `published`. Pass a list's `next` as `?from=` for its next page |
| `PUT`, `DELETE /rounds/:round/students/:name` | staff | Enrolls an account with its `completed` courses, or withdraws it. That works before closing, and while add/drop runs. `PUT` also corrects an enrolled student, before closing and from publishing until add/drop ends, and can `release` the places that stand in the way |
| `GET /rounds/:round/students` | staff | Who's enrolled, and whether they've submitted |
| `GET /rounds/:round/enrollment` | a student | The courses that they're recorded as having completed, and what's `ruled_out` |
| `PUT`, `GET /rounds/:round/preferences` | a student | Their sealed preferences |
| `POST /rounds/:round/close` | staff | Closes it now. Otherwise it closes itself at `closes_at` |
| `GET /rounds/:round/result` | a student | Their `timetable`, `budget`, what they `bought` and `spent`, places `lost` in the repair or `given_up` afterward, their short list's `prices`, and what's `ruled_out` |
| `GET /rounds/:round/prices` | staff, its students | Each section's `price`, `benches`, `demand` at that price, and benches `filled` |
| `GET /rounds/:round/class-lists` | staff | The students now in each section, and its benches |
| `PUT /rounds/:round/add-drop` | staff | Starts add/drop, or moves its `ends_at` |
| `PUT /rounds/:round/benches/:section` | staff | Changes a section's `benches`, to no fewer than are filled |
| `GET /rounds/:round/benches` | staff, its students | `ends_at`, and each section's `benches`, benches `filled` and count of requests `waiting`. The two routes above reply with it |
| `GET /rounds/:round/timetable` | a student | Their current `places`, and their `waiting` requests, each with its `give_up` and `position`. The two rows below reply with it |
| `DELETE /rounds/:round/places/:section` | a student | Drops a place |
| `PUT`, `DELETE /rounds/:round/requests/:section` | a student | Asks for a section, with `{}` or `{"give_up": "ORG-A"}`, or cancels that |
| `GET /healthz` | anyone | Whether it's up |

A refusal has an `error` code and a `message`. A write to a round may be retried safely under an `idempotency-key` header.

Opening or revising a round is refused if two of a section's own meetings overlap, and `field` points to the first such section. A round that an earlier version saved with such a section can still be read, corrected and closed. If it's closed uncorrected, that section's students get a timetable with the overlap in it.

`ruled_out` has an entry for each section of the student's saved short list that no longer applies, in the short list's order, such as `{"section": "ORG-A", "reason": "missing_prerequisite", "missing": ["GEN"]}`. `missing` names each prerequisite that they lack once, in the course's order. If the catalog no longer has the section, the reason is `dropped` and `missing` is empty. The list follows the catalog, the transcript and the preferences until closing, and is then fixed. Only that student sees it.

## Limits

A score is 0 to 100, and a pair's adjustment is -200 to 200. A short list has up to 16 sections, of which a student takes up to `max_sections`, which is 1 to 4. A round has up to 500 sections and 5,000 students. At all of those limits, allocating takes about 45 seconds and 400 MB, and other requests are still served.

With 5,000 students who each wait for 16 sections, starting add/drop takes about 0.3 seconds, and other changes take up to about 40 ms.

The server opens data that earlier versions saved. They may refuse the data once this version has opened it, so take a backup first if you might go back.

## What's proved, and what's only tested

Each rule below is marked with how we know that it holds.

- **Proved** means that the compiler has shown it for every input, in each call that finishes. The proofs take the store's word for how it keeps rows.
- **Checked** means that the server tests it before saving a change, and refuses a change that breaks it. These rules are in src/rules.stet.
- **Tested** means that it's only tested, on chosen and random cases. Many of those are compared with a slow, plain version in src/plain.tests.

`stet prove` runs the proofs, and `stet test --scripts` runs the tests. The tests in src/scenes call a simulated server. test/term.py runs a term and a busy add/drop through the built server, and slow/largest.sh does that with 5,000 students. test/upgrade.py starts it on data that earlier versions saved.

### Before closing

| Rule | How we know |
|-|-|
| Only staff set up a round, only a student sets their own preferences, and neither happens after closing. | Proved and checked |
| No round is opened or revised with a section whose own meetings overlap. | Proved and checked |
| The test for such an overlap refuses no other catalog. | Proved |
| That refusal has the right status and `field`. | Tested |
| Well-formed preferences are accepted and saved exactly when an enrolled student sends them in time, and may take each section that they list. | Proved |
| The catalog and the transcripts are saved as staff sent them. | Tested |

### The allocation

Start from the claims of `allocate`, in src/allocation.stet.

| Rule | How we know |
|-|-|
| No section has more students than benches. | Proved and checked |
| No timetable has two sections that clash, a missing prerequisite or two sections of one course. This doesn't cover a clash with another round, or within one section. | Proved and checked |
| Nobody gets a section that they didn't list, or more sections than they asked for. | Proved |
| No budget is more than 5% above another. | Proved |
| The lottery is even. | Tested |
| What a student bought is within their budget at the published prices. By their own scores and pairs, no valid timetable from their short list is both affordable and better. | Proved |
| The prices come close to clearing. In 100 drawn rounds of students who want the same sections, they miss by at most 5% of the benches. No proof depends on this. | Tested |
| Groups that don't compete get the prices that they'd get alone, and a small group's sections nearly always clear when it's linked to a crowd. | Tested |
| A section with no benches costs 105,001, and nobody buys it. For the same places held, a student's share doesn't depend on what they say of it, or of its pairs. | Proved |
| The places recorded as lost are the ones that the repair took, and each section loses just as many as it was overbooked by. | Proved |
| The repair takes places from the right students, and ties are broken as NOTES.md says. | Tested |
| Those who lost a place have first refusal of spare ones. Students move one at a time, each to their best timetable from their own places and the empty benches. Nobody who lost no place moves while someone who lost one could gain. | Proved |
| Among those who lost a place, and among the rest, the queue puts a smaller share first. Nobody moves while someone ahead of them could gain. | Proved |
| The offers of spare places are given that queue, made from the right shares. | Tested |
| The offers come to an end, never lower a student's score, and leave nobody able to do better with the empty benches. | Proved |
| An allocation finishes without a panic. | Tested |

### Results

| Rule | How we know |
|-|-|
| Closing reads each enrolled student's own preferences and transcript, publishing saves each result under the id that it's paired with, and a student reads back their own. | Proved |
| The closing job joins those steps to the allocation correctly. | Tested |
| A published result never changes, and nor does the transcript behind it. | Proved and checked |
| A student's result names every place that they lost and no other. It has their saved timetable, purchase and budget, and the price of each section that they listed, unless staff dropped it. | Proved |
| `ruled_out` has just those sections of the short list that were dropped, or that the student lacked a prerequisite for at closing. They're in order, each with its true reason and each missing prerequisite once. | Proved |
| The notice of a lost place is worded correctly, and `missing` is in the course's order. | Tested |
| The routes send the right result, `ruled_out`, class lists and full list of prices. | Tested |

### Add/drop's line

Start from the claims of `serve`, in src/waiting_line.stet, and those in src/schedule.stet.

| Rule | How we know |
|-|-|
| Only staff set add/drop's end and benches, and only after publishing. | Proved and checked |
| Only a student makes their own requests. | Checked |
| A request that none of the refusals applies to is accepted, if the student has fewer than 16. | Proved |
| The right refusal is given, and asking again, cancelling and the `waiting` counts work as described. | Tested |
| A student who lost a place in the repair has priority for as many places as they bought, and others for none. A request has priority just if granting it keeps its student within that number. | Proved |
| Each grant is of a request that isn't on hold and whose section has an empty bench, and no such request is ahead of it. | Proved |
| `position` counts those ahead in the same order. It leaves out requests on hold, which have none. | Proved |
| Granting comes to an end, overbooks no section, and leaves no bench empty that someone is in line for. | Proved |
| After every change, no section is overbooked, and while add/drop runs none has an empty bench that someone is in line for. | Checked |
| Asking, dropping and granting keep a student's timetable and requests valid, so nobody gets a place without its prerequisites. | Proved |
| After every change, a timetable has at most four places, no two of which conflict. Nobody comes to hold or be in line for a section that they lack a prerequisite for, or that clashes with itself. | Checked |
| Grants give a student only sections that they asked for, and take only a place that they offered for one that they now hold. | Proved |
| After a grant, just those of the student's other requests lapse that would now be refused for something other than a missing prerequisite. | Proved |
| A drop keeps every request at its age, and clears just each `give_up` that names the place. | Proved |
| Unless staff release a place, places only change while add/drop runs. Nobody else's change takes a student's place, unless it withdraws them or gives them what they offered it for. | Checked |
| A request's age never changes. Nobody else's change ends it, unless that withdraws the student or gives them a place. | Checked |
| The routes, and the code that reads and saves the line, put those parts together correctly. That includes who is in the line, and telling whether add/drop has started or ended. | Tested |

### Enrolling and correcting

| Rule | How we know |
|-|-|
| Only staff enroll, withdraw or correct a student. After closing, they can enroll or withdraw only while add/drop runs, and correct only from publishing until it ends. | Proved and checked |
| A withdrawn student has no places or requests. | Checked |
| A student's places allow a correction exactly when the new list has all of their prerequisites, or staff release them. | Proved |
| A correction takes just the places that lack a prerequisite, and clears `give_up` as a drop does. Every request stays at its age, and just those that lack a prerequisite are on hold. What was valid by the old list is valid by the new one. | Proved |
| After every change, a student's transcript has the prerequisites of their places, and just the requests that it lacks one for are on hold. | Checked |
| Only staff release a place, and only one whose prerequisite the student lacks. | Checked |
| The route releases a place only if staff sent `release`, and otherwise its refusal names the sections in the way. | Tested |
| A correction is accepted at the right times, shows at once, and changes nothing if it's refused. | Tested |

### Privacy and failures

| Rule | How we know |
|-|-|
| Replacing a student's stored preferences makes no difference to what anyone else reads, or to how they're refused. This covers the reads in src/privacy.stet, and trusts each route to pass the real caller. It doesn't cover writes or timing. | Proved |
| No reply to anyone else, before or after publishing, depends on scores that made no difference to the allocation. | Tested |
| Only staff can see another student's timetable. | Tested |
| Add/drop's replies don't tell staff or a classmate whose request is waiting. Putting a request on hold changes neither the correction's reply nor the `waiting` counts. | Tested |
| Closing, a correction, and a drop or a release with the grants that follow it, survive crashes, disk faults and requests that race with them. | Tested |

Some things aren't secret. Staff may know whether a student has submitted, and the class lists show a request once it's granted. Prices, demand and class lists are worked out from everyone's preferences, so in a small round they can show what someone wanted. NOTES.md says how staff can come to tell whose request is waiting.
