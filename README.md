# Fair Laboratory Course Places

An HTTP service that shares out laboratory benches. Staff open a round and enroll students, who privately score a short list of sections and mark pairs that they'd like or dislike together. At closing the service:

1. Gives each student a budget of 100,000 to 105,000 points, by lottery.
2. Adjusts prices, up to 1,000 times, and keeps those at which everyone's best affordable timetable came closest to fitting the benches. Groups of students who don't compete for any bench get a search each.
3. Removes any overbooking that's left, and tells each student who lost a place.
4. Offers spare places, first to those students and then to whoever fared worst.

Faring worst means holding the smallest share of the score of one's ideal timetable, which leaves out sections with no benches. The queue otherwise takes scores at their word, so a student who overstates a section that they won't get can still move up it.

Each student then sees their timetable and the prices behind it. Add/drop can follow, in which students drop places and wait in one line for others. NOTES.md has the finer rules.

### The search's limit

The search can miss prices that exist, and then the repair and the spare places share out what it got wrong. Students compete if they list the same section, unless it has no benches or one for everyone who lists it. Groups that no chain of such students links make no difference to each other's prices, apart from sharing the lottery. Linked groups share one search, which keeps one set of prices for all of them, so a section that's hard to clear can still cost the others a little.

It's weakest where many sections have very few benches:
- When 16 students rank 16 one-bench sections alike, someone gets nothing in about 1 lottery in 50. With ten such groups, one or two of the 160 get nothing in up to 1 lottery in 5, whether or not they're linked to a crowded section.
- When sections have one to five benches, and students mark many pairs, the prices typically miss by 3% to 4% of the benches, and sometimes by 9%.

## Running it

    stet build
    ADMIN_NAME=staff ADMIN_PASSWORD='a long password' tmp/main

It listens on `HOST` and `PORT` (127.0.0.1:8080), and keeps its data in the folder `DATA` (data/). To add another staff account, start it once with another `ADMIN_NAME`.

This runs a small round:

```sh
url=127.0.0.1:8080
field() { python3 -c "import json, sys; print(json.load(sys.stdin)['$1'])"; }
staff="Authorization: Bearer $(curl -s $url/login --json '{"name": "staff", "password": "a long password"}' | field token)"
ann="Authorization: Bearer $(curl -s $url/join --json '{"name": "ann", "password": "another long password"}' | field token)"

round=$url/rounds/$(curl -s $url/rounds -H "$staff" --json '{
  "title": "Spring", "closes_at": "2040-01-15T17:00:00Z",
  "catalog": {
    "courses": [{"code": "ORG", "prerequisites": ["GEN"]}, {"code": "PHYS"}],
    "sections": [
      {"code": "ORG-A", "course": "ORG", "benches": 12,
       "meetings": [{"day": "monday", "start": "14:00", "end": "17:00"}]},
      {"code": "PHYS-A", "course": "PHYS", "benches": 8,
       "meetings": [{"day": "friday", "start": "09:00", "end": "12:00"}]}]}}' | field id)

curl -X PUT $round/students/ann -H "$staff" --json '{"completed": ["GEN"]}'
curl -X PUT $round/preferences -H "$ann" --json '{
  "max_sections": 2,
  "short_list": [{"section": "ORG-A", "score": 90}, {"section": "PHYS-A", "score": 40}],
  "pairs": [{"first": "ORG-A", "second": "PHYS-A", "adjustment": -15}]}'

curl -X POST $round/close -H "$staff"
sleep 1
curl $round/result -H "$ann"
```

## Routes

| Route | Who | What |
|-|-|-|
| `POST /join`, `/login`, `/logout` | anyone | The first two return a bearer token |
| `POST /rounds`, `PUT /rounds/:round` | staff | Opens a round, or revises one that's still open |
| `GET /rounds`, `/rounds/:round` | staff, its students | `status` is `open`, `allocating` or `published`. Pass a list's `next` as `?from=` for its next page |
| `PUT`, `DELETE /rounds/:round/students/:name` | staff | Enrolls an account with its `completed` courses, or withdraws it. That works before closing, and while add/drop runs. `PUT` also corrects an enrolled student, before closing and from publishing until add/drop ends, and can `release` the places that stand in the way |
| `GET /rounds/:round/students` | staff | Who's enrolled, and whether they've submitted |
| `GET /rounds/:round/enrollment` | a student | The courses that they're recorded as having completed, and what's `ruled_out` |
| `PUT`, `GET /rounds/:round/preferences` | a student | Their sealed preferences |
| `POST /rounds/:round/close` | staff | Closes it now. Otherwise it closes itself at `closes_at` |
| `GET /rounds/:round/result` | a student | Their `timetable`, `budget`, what they `bought` and `spent`, places `lost` in the repair or `given_up` afterward, their short list's `prices`, and what's `ruled_out` |
| `GET /rounds/:round/prices` | staff, its students | Each section's `price`, `benches`, `demand` at that price, and benches `filled` |
| `GET /rounds/:round/class-lists` | staff | The students now in each section, and its benches |
| `PUT /rounds/:round/add-drop` | staff | Starts add/drop, or moves its `ends_at` |
| `PUT /rounds/:round/benches/:section` | staff | Changes a section's `benches`, to no fewer than are filled |
| `GET /rounds/:round/benches` | staff, its students | `ends_at`, and each section's `benches`, benches `filled` and count of requests `waiting`. The two routes above reply with it |
| `GET /rounds/:round/timetable` | a student | Their current `places`, and their `waiting` requests, each with its `give_up` and `position`. The two rows below reply with it |
| `DELETE /rounds/:round/places/:section` | a student | Drops a place |
| `PUT`, `DELETE /rounds/:round/requests/:section` | a student | Asks for a section, with `{}` or `{"give_up": "ORG-A"}`, or cancels that |
| `GET /healthz` | anyone | Whether it's up |

A refusal has an `error` code and a `message`. A write to a round may be retried safely under an `idempotency-key` header.

Opening or revising a round is refused if two of a section's own meetings overlap, and `field` points to the first such section. A round that an earlier version saved with such a section can still be read, corrected and closed. If it's closed uncorrected, that section's students get a timetable with the overlap in it.

`ruled_out` has an entry for each section of the student's saved short list that no longer applies, in the short list's order, such as `{"section": "ORG-A", "reason": "missing_prerequisite", "missing": ["GEN"]}`. `missing` names each prerequisite that they lack once, in the course's order. If the catalog no longer has the section, the reason is `dropped` and `missing` is empty. The list follows the catalog, the transcript and the preferences until closing, and is then fixed. Only that student sees it.

A timetable is worth the sum of its sections' scores (0 to 100), plus the adjustment (-200 to 200) of each pair that it has. A short list has up to 16 sections, of which a student takes up to `max_sections` (1 to 4). A round has up to 500 sections and 5,000 students. At all of those limits, allocating takes about 45 seconds and 400 MB, and other requests are still served.

## Add/drop

A student may ask for any section, listed or not, free of charge. A place named in `give_up` is released only as the request is granted. Asking again replaces `give_up`, and keeps the request's age. A request is refused by the first of `missing_prerequisite`, `already_held`, `not_held` (of `give_up`), `clash` and `too_many` (a fifth place or a seventeenth request) that applies. The last two are judged without the `give_up` place.

Requests stand in one line: those with priority, then those whose students now hold the fewest places, then the oldest. A request has priority if its student lost a place in the repair, and granting it, with its `give_up`, would leave them with no more places than their result says they `bought`. With every change while add/drop runs, the first request in line whose section has an empty bench is granted, and the order is worked out again, until none can be. A grant makes that student's other requests lapse if they'd now be refused. A drop only clears a `give_up` that names it. Students who want each other's full sections both wait.

Requests may be made from publishing until the end, and cancelled at any time. Dropping, enrolling, withdrawing and changing benches need add/drop to be running, and are otherwise `closed`. A latecomer has no places and no result. A withdrawn student loses their places and requests, and sees their old result and preferences if they're enrolled again. Results, prices and the catalog stay as published.

Staff may correct an enrolled student's `completed` list for as long as requests may be made. The student keeps their priority and the ages of their requests, and their result and `ruled_out` don't change. If a place that they hold would lack a prerequisite, the correction is refused with 409 `prerequisite_in_use`, whose message names each such section. With `"release": true` in the body it's accepted instead, and takes just those places, as if the student had dropped them. Before add/drop starts, the freed bench waits for the start.

A request that a correction leaves without a prerequisite goes on hold. It isn't granted, keeps no bench empty and counts in nobody's position, and its own `position` is null. When a correction restores its prerequisites, it rejoins the line at its old age, and may be granted at once. Otherwise it's like any request: it can be cancelled, counts toward the sixteen and in the section's `waiting`, has its `give_up` cleared by a drop, and lapses if a grant gives another reason to refuse it.

With 5,000 students who each wait for 16 sections, the start takes about 0.3 seconds, and other changes take up to about 40 ms. Once add/drop has been used, an earlier version may refuse to start on the data.

## What's proved, checked and tested

**Proved of every allocation** that's worked out. Start from the claims of `allocate`, in src/allocation.stet.
- No section has more students than benches.
- No timetable has two sections that clash, a missing prerequisite or two sections of one course. Nor does it have a section that the student didn't list, or more than they asked for. This doesn't cover a clash with another round, or within one section, which is refused as the round is saved.
- No budget is more than 5% above another.
- What a student bought is within their budget at the published prices. By their own scores and pairs, no valid timetable from their short list is both affordable and better.
- The places recorded as lost are the ones that the repair took, and each section loses just as many as it was overbooked by.
- Those who lost a place have first refusal of spare ones. After the repair, students move one at a time, each to their best timetable from their own places and the empty benches. Nobody who lost no place moves while someone who lost one could gain.
- Among those who lost a place, and among the rest, the queue puts a smaller share first. Nobody moves while someone ahead of them could gain. That the offers get this queue, made from the right shares, is only tested.
- A section with no benches is priced at 105,001, and nobody buys it. For the same places held, a student's share doesn't depend on what they say of such a section, or of its pairs.
- The offers come to an end, never lower a student's score, and leave nobody able to do better with the empty benches.

**Proved of add/drop's line.** Start from the claims of `serve`, in src/waiting_line.stet, and those in src/schedule.stet.
- Each grant is of a request that isn't on hold and whose section has an empty bench, and no such request is ahead of it. A request has priority just if granting it keeps its student within the number of places that they have priority for. `position` counts those ahead in the same order, and leaves out requests on hold, which have none.
- Granting comes to an end, overbooks no section, and leaves no bench empty that someone is in line for.
- Asking, dropping and granting keep a student's timetable and requests valid, so nobody gets a place without its prerequisites. Grants give them only sections that they asked for, and take only a place that they offered for one that they now hold.
- When a student is granted a request, just those of their others lapse that would now be refused for something other than a missing prerequisite.
- A request that none of the refusals applies to is accepted, if the student has fewer than 16.
- A drop keeps every request at its age, and clears just each `give_up` that names the place.
- A student's places allow a correction exactly when the new list has all of their prerequisites, or staff release them. It takes just the places that lack one, and clears `give_up` as a drop does. Every request stays at its age, and just those that lack a prerequisite are on hold. What was valid by the old list is valid by the new one.

Apart from what's checked below, the rest of add/drop is only tested:
- That the line is given the right number of places for each student to have priority for, also after a grant, a cancellation or a withdrawal.
- Which refusal is given, the sections that it names, asking again, cancelling and the `waiting` counts.
- The routes, and the code that reads and saves the line.

**Proved of the server,** taking the store's word for how it keeps rows:
- These hold for every route and job, and are also checked on every change:
  - Only staff set up a round, only a student sets their own preferences, and neither happens after closing.
  - Only staff enroll, withdraw or correct a student. After closing, they can enroll or withdraw only while add/drop runs, and correct only from publishing until it ends.
  - Only staff set add/drop's end and benches, and only after publishing.
  - Published results never change, and nor does the transcript behind one.
- No route or job opens or revises a round with a section whose own meetings overlap, and that check refuses no other catalog. It's also checked on every change. The refusal's status and `field` are only tested.
- A round accepts and saves well-formed preferences exactly when an enrolled student sends them in time, and may take each section that they list.
- Closing reads each enrolled student's own preferences and transcript, publishing saves each result under the id that it's paired with, and a student reads back their own. The job that joins those steps to the allocation is only tested, and so is saving the catalog and transcripts as staff sent them.
- A student's result names every place that they lost and no other. It has their saved timetable, purchase and budget, and the price of each section that they listed, unless staff dropped it. The notice's wording, the route that sends the result, the class lists and the full list of prices are only tested.
- `ruled_out` has just those sections of the student's short list that were dropped, or that they lacked a prerequisite for at closing. They're in order, each with its true reason and each missing prerequisite once. The order within `missing`, and the two routes that send it, are only tested.
- Replacing a student's stored preferences makes no difference to what anyone else reads, or to how they're refused. That covers the reads listed in src/privacy.stet, and trusts each route to pass the real caller. It doesn't cover writes, timing, or whether the student has submitted, which staff may know. Prices, demand and class lists are worked out from everyone's preferences, so in a small round they can show what someone wanted.

**Checked as results are saved,** which is refused otherwise:
- Each enrolled student's saved timetable is valid, and no section is overbooked.

**Checked on every change after publishing,** which is refused otherwise:
- No section is overbooked, and while add/drop runs none has an empty bench that someone is in line for.
- A timetable has at most four places, no two of which conflict, and nobody comes to hold or be in line for a section that they lack a prerequisite for or that clashes with itself.
- A student's transcript has the prerequisites of their places, and just the requests that it lacks one for are on hold.
- Staff can take a place whose prerequisite the student lacks. That they asked to `release` it is only tested. Otherwise places only change while add/drop runs, and nobody else's change takes a student's place, unless it withdraws them or gives them what they offered it for.
- A request's age never changes. Nobody else's change ends it, unless that withdraws the student or gives them a place.
- Only a student makes their own requests, and one who's withdrawn has no places or requests.

**Only tested:**
- Who loses a place in the repair, who counts as having fared worst, and how ties are broken. These are compared with a plain version, src/plain.tests, both directly and through the server. Two tests count that the drawn rounds reach the repair, and that priority makes a difference in them.
- An allocation finishes without a panic, and the lottery is even.
- How close the prices come to clearing, which nothing that's proved above depends on. Exact ones don't always exist. In 100 drawn rounds of students who want the same sections, the search misses by at most 5% of the benches. Groups that don't compete get the prices that they'd get alone, and a small group's sections nearly always clear when it's linked to a crowd.
- No reply to anyone else, before or after publishing, depends on scores that made no difference to the allocation. Only staff can see another student's timetable.
- Add/drop's replies, refusals and times agree with the plain version, and don't tell staff or a classmate whose request is waiting. Once it's granted, the class lists show it. Staff can also work it out from the `waiting` counts, by withdrawing the student.
- A correction is accepted at the right times, shows at once, and changes nothing if it's refused. Putting a request on hold changes neither its reply nor the `waiting` counts.
- Closing, a correction, and a drop or a release with the grants that follow it, survive crashes, disk faults and requests that race with them.

test/term.py runs a term and a busy add/drop through the built server, and slow/largest.sh does that with 5,000 students. test/upgrade.py starts it on data that earlier versions saved.
