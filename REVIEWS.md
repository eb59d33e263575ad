# Reviews

## 2027-01-09, at b16c5ae

**No bug was found.**

### What was tried

All of this went through the built server.

- 400 small random rounds, with every result checked by brute force. Each then had 120 random requests, cancellations, drops, corrections, withdrawals and changes of benches or of the end, with some restarts. Refusals, timetables, positions and class lists agreed with a model that shares no code with the program.
- Eight rounds of 5,000 students: identical lists, ties, pairs, mixed sizes, and sections with one bench or none. Also a chain of 4,980 exchanges, 100 callers at once, and the largest catalog and roster.
- A stranger on each route of an existing round except the two that save its catalog and preferences, a retry across a restart, a deadline that passed while the server was down, and a correction racing with a drop and requests.
- Odd names, dates and times, misspelled and repeated fields, empty rounds, paging, and `ADMIN_NAME` set to a name that a student had taken.

### For the owner to decide

README.md or NOTES.md names each of these gaps, so none counts as a bug. Each was seen, and could hurt someone. The worst are first.

1. **A student can keep a wrong record.** ann holds ORG-A, and staff learn that she failed GEN. Correcting her to `["MATH"]` is 409 `prerequisite_in_use`, so MATH isn't added either. She's still judged to have GEN, and went on to exchange ORG-A for ORG-B. If she won't drop it, staff can only withdraw her, which costs her every other place. Before add/drop starts they can do neither.
2. **A mistyped correction silently ends a request.** cat is first in line for ORG-A. Staff correct her to `[]`, and straight back to `["GEN"]`. Both replies are 200, her request is gone, and nobody is told. Asking again makes a new request, at a new age.
3. **Staff can tell whose request is waiting.** In that same case, ORG-A's `waiting` fell from 2 to 1. So rule 13 doesn't hold against staff, and looking costs the student her request.
4. **One lost place gives priority for any number of places.** ann lost one in the repair. dan, who holds nothing, asked for four sections before she did. Staff gave each a bench, and ann got all four.
5. **Overstating a score can win someone else's spare place.** ann scores S0 60 and S1 20, bob scores each 50, and both hold S0. The spare bench of S1 goes to bob. If ann also gives 100 to a section that she can't afford, it goes to her. (This was a test at fixed prices.)
6. **A student who lost a place can end with nothing while a bench that they wanted is empty.** ann lost S0, and wants S1 and S2 only together. bob, behind her, takes S1, and then cat gives up S2. (Also at fixed prices.)
7. **Listing a section with no benches can give priority.** It's bought and then lost in the repair. That happened in 1 of 300 rounds in which a student scored one at 100.
8. **Two students who want each other's full sections both wait,** as ann and bob did for ORG-A and ORG-B, though the swap would harm nobody. Staff can't see that, since requests are private.
9. **Some clashes are still possible.** ann got the same Monday hours in two rounds. And closing test/older_data's open round uncorrected gave her a section whose own meetings overlap, with no warning to staff.
10. **A price can show what someone wanted.** In a round of two, PHYS-A's one bench cost 102,476, which tells each student that the other listed it.

Two of README.md's figures aren't worst cases:

- With 5,000 students in 31 groups that each rank 16 sections alike, the repair took 551 places and 519 priced benches went unsold, of 14,880. That's a miss of 7%, where the tested rounds miss by at most 5%. Every bench was filled in the end.
- Allocating took 70 seconds for 5,000 students and 500 sections of one bench each, where README.md gives about 45 for its largest round.

### What's called proved

README.md didn't say that a request's staying in line, and a student's keeping their priority, are only tested. In a scratch copy, `Schedule.drop` was made to throw away all of the student's requests, and `Schedule.after_grant` to end their priority. The claims of both, and of `serve`, were still proved. The real code does neither.
