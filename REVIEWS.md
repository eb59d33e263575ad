# Reviews

## 2027-01-09, at b16c5ae

**No bug was found.**

### What was tried

All of this went through the built server.

- 400 small random rounds, with every result checked by brute force. Each then had 120 random requests, cancellations, drops, corrections, withdrawals and changes of benches or of the end, with some restarts. Refusals, timetables, positions and class lists agreed with a model that shares no code with the program.
- Eight rounds of 5,000 students: identical lists, ties, pairs, mixed sizes, and sections with one bench or none. Also a chain of 4,980 exchanges, 100 callers at once, and the largest catalog and roster.
- A stranger on each route of an existing round except the two that save its catalog and preferences, a retry across a restart, a deadline that passed while the server was down, and a correction racing with a drop and requests.
- Odd names, dates and times, misspelled and repeated fields, empty rounds, paging, and `ADMIN_NAME` set to a name that a student had taken.

### For the owner to decide

README.md or NOTES.md names each of these gaps, so none counts as a bug. Each was seen, and could hurt someone. The worst are first.

1. **A student can keep a wrong record.** ann holds ORG-A, and staff learn that she failed GEN. Correcting her to `["MATH"]` is 409 `prerequisite_in_use`, so MATH isn't added either. She's still judged to have GEN, and went on to exchange ORG-A for ORG-B. If she won't drop it, staff can only withdraw her, which costs her every other place. Before add/drop starts they can do neither.
2. **A mistyped correction silently ends a request.** cat is first in line for ORG-A. Staff correct her to `[]`, and straight back to `["GEN"]`. Both replies are 200, her request is gone, and nobody is told. Asking again makes a new request, at a new age.
3. **Staff can tell whose request is waiting.** In that same case, ORG-A's `waiting` fell from 2 to 1. So rule 13 doesn't hold against staff, and looking costs the student her request.
4. **One lost place gives priority for any number of places.** ann lost one in the repair. dan, who holds nothing, asked for four sections before she did. Staff gave each a bench, and ann got all four.
5. **Overstating a score can win someone else's spare place.** ann scores S0 60 and S1 20, bob scores each 50, and both hold S0. The spare bench of S1 goes to bob. If ann also gives 100 to a section that she can't afford, it goes to her. (This was a test at fixed prices.)
6. **A student who lost a place can end with nothing while a bench that they wanted is empty.** ann lost S0, and wants S1 and S2 only together. bob, behind her, takes S1, and then cat gives up S2. (Also at fixed prices.)
7. **Listing a section with no benches can give priority.** It's bought and then lost in the repair. That happened in 1 of 300 rounds in which a student scored one at 100.
8. **Two students who want each other's full sections both wait,** as ann and bob did for ORG-A and ORG-B, though the swap would harm nobody. Staff can't see that, since requests are private.
9. **Some clashes are still possible.** ann got the same Monday hours in two rounds. And closing test/older_data's open round uncorrected gave her a section whose own meetings overlap, with no warning to staff.
10. **A price can show what someone wanted.** In a round of two, PHYS-A's one bench cost 102,476, which tells each student that the other listed it.

Two of README.md's figures aren't worst cases:

- With 5,000 students in 31 groups that each rank 16 sections alike, the repair took 551 places and 519 priced benches went unsold, of 14,880. That's a miss of 7%, where the tested rounds miss by at most 5%. Every bench was filled in the end.
- Allocating took 70 seconds for 5,000 students and 500 sections of one bench each, where README.md gives about 45 for its largest round.

### What's called proved

README.md didn't say that a request's staying in line, and a student's keeping their priority, are only tested. In a scratch copy, `Schedule.drop` was made to throw away all of the student's requests, and `Schedule.after_grant` to end their priority. The claims of both, and of `serve`, were still proved. The real code does neither.

## 2027-01-09, at 05a70f1

**One bug was found.** The ten gaps above still stand, since no code has changed.

### The bug

**One crowded section spoils the prices of unrelated ones. Students who asked for the same thing end with four places or none, though there's a bench for each.**

*Input.* A round has 17 sections, each of its own course, with no clashes or prerequisites.

- S0 to S15 have 1 bench each. 16 students list all of them in that order, scored 100, 95, … 25, with `max_sections` 4.
- BIG has 300 benches. 400 other students list only BIG, scored 100, with `max_sections` 1.

*The right answer.* Each of the 16 gets one place, and the repair takes none. SPEC.md has the service search for prices that fit the benches, on nearly equal budgets, and here exact ones always exist. S0 costs the largest of the 16 budgets, S1 the second largest, and so on, and BIG costs the 300th largest of its students' budgets. No student links the two groups, so BIG's benches should make no difference to the 16. If BIG has 400 benches and nothing else changes, the program does give them one each, in 29 of 30 rounds.

*What it did.* In all of 30 rounds, 2 to 5 of the 16 got nothing while others got 2, 3 or 4, and the repair took 6 to 16 places. In one, the prices of S0 to S15 ran from 104,436 down to 41,294. The student with 100,769 points ended with four places, and five with larger budgets ended with none.

It grows with the round:

| Round | Rounds run | Students left with nothing | Someone got four in |
|-|-|-|-|
| 48 students, S0 to S15 with 3 benches each, and 800 students for BIG's 600 | 30 | 5 to 11 of 48 | 7 |
| The same, with 800 benches in BIG | 30 | none | none |
| Ten groups of 16, each with its own 16 sections, and 400 students for BIG's 100 | 60 | 25 to 43 of 160 | 57 |
| The same, with 400 benches in BIG | 30 | 1, in one round | none |

With ten groups, the prices missed clearing by 33% to 55% of all the round's benches, and the repair took 63 to 116 places. It's milder if scores differ. With each moved by up to 10 at random, the ten groups still left 4 to 14 students with nothing in every round, and none once BIG had room. It was rare with 12 benches in each small section.

README.md warns that the search may miss exact prices. This counts as a bug all the same, since README.md also says that they "come close to clearing", a miss of a third or more isn't close, and it happens every time. Results are final, so staff can't run the round again.

### What else was tried

All of it went through the built server, and showed no other bug.

- How evenly places are shared, in 3,600 rounds of up to 150 students and about 1,000 that mix large and small groups. The mixed ones led to the bug.
- Twelve more rounds of 5,000 students, of which the slowest took 55 seconds. Also 5,000 exchanges from one change of benches, and 500 callers at once.
- 400 rounds whose deadlines were brought forward to one moment, the evenness of their lotteries, and paging through them, also with someone else's cursor.
- Twelve stops and kills during one allocation, with another round queued behind it. A second server on the same data, data reached through a link, and data files cut short.
- Data that the version before corrections saved in the middle of add/drop.
- Strangers on the two routes that the last review left out, a late retry of older preferences, 30 copies of one request at once, and a token after logging out and a restart.
- Names that need escaping in a path, years before 0 and after 9999 across a restart, and whether the log shows a section or a score.
