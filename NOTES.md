# Notes

## Rules that must always hold

1. No section ever has more students than benches.
2. My timetable never has a time clash, a missing prerequisite or two sections of one course.
3. If I lose a place in the final repair, I'm told so, and I'm offered spare places ahead of everyone who lost none.
4. My budget is nearly the same as everyone else's, and at the prices that I'm shown it bought the best timetable that I could afford.
5. Nobody else sees my scores, and nobody can change them after closing.
6. Once I've been shown my result, it never changes.
7. If a section that I listed is ruled out, I'm told which and why, and nobody else is.
8. No round that's opened or revised has a section whose own meetings overlap.
9. Nobody buys a section that has no benches, and my score for one makes no difference to my share.
10. While add/drop runs, no bench stays empty while someone is in line for it, and it goes to the first in line. A request that's on hold isn't in line.
11. In add/drop, priority never takes me past the number of places that I bought.
12. After publishing, I only lose a place by dropping it, exchanging it, being withdrawn, or staff releasing it because I lack its prerequisite.
13. Nobody else sees which requests are mine. It's acceptable that staff can tell by withdrawing me, and that an empty bench can show that a request is on hold.
14. Only staff can correct my record. Once they have, what I ask for is judged by the new one, and no request of mine has lost its age. A correction that's refused changes nothing.

## Other rules

- A round stands alone: clashes and prerequisites aren't compared across rounds, so one round should cover a whole term.
- Anyone may join under an unused name or email address, and can do nothing until staff enroll it. Staff confirm it with the student first, since anyone can type an address and no mail is sent. There's no password reset.
- Meetings repeat weekly and end on the day that they start. One may start at the moment that another ends.
- A prerequisite has to be completed already. Taking it in the same round doesn't count. A completed course may be taken again.
- Codes are 1 to 32 capital letters, digits or hyphens. A section has up to 10,000 benches and 14 meetings, a course up to 20 prerequisites, and a student up to 200 completed courses.
- A short list is refused if it has an unknown section, or one that the student lacks a prerequisite for. If staff later drop a section or correct a transcript, closing ignores the sections that no longer apply, and their pairs.
- Withdrawing a student before closing deletes their preferences. A student who submits none gets an empty timetable.
- Between timetables with equal scores, the one that does without the later-listed section wins. So nobody holds a place that adds nothing.
- The repair takes a place from whoever has lost the fewest so far, then whoever holds the most, and then the smallest budget. It never looks at scores.
- A student is told of a lost place by a notice in their result. No mail is sent.
- A section with no benches at closing may be listed, and isn't ruled out.
- The queue for spare places is fixed once, by what each student holds after the repair. Between equal shares, the smaller budget goes first. If a student's ideal timetable scores 0, their share is 1.
- Priority for spare places is first refusal, and holds no bench in reserve. If a student who lost a place could only use a spare bench along with one that's still taken, it goes to someone behind them, who keeps it even if the other comes free later. That includes their own half of a pair, which they give back if it's worthless alone.
- The sealed preferences answer an offer of a spare place. There's no step to accept it, so results are final as soon as they appear.
- Spare places cost nothing, whatever their price. A student may trade places for a timetable that they prefer, and a bench that's given up is offered from the front of the queue again.
- The lottery is drawn once, at closing, so a restart doesn't change the outcome. A closed round can't be reopened, and rounds and accounts are never deleted.
- Staff see who holds each place and each section's totals, but no student's scores, budget, lost places or requests.
- Add/drop runs until just before `ends_at`, which is shown as staff sent it, even if it's past. If the first one that they send is past, nothing is granted until they move it.
- An add/drop route looks for the round and the caller's enrollment (404), then publishing (`not_published`), then the section (404), then the time (`closed`), and then the rest.
- A `give_up` that's no section's code is `not_held`. If asking again is refused, the earlier request stays as it was. Cancelling and then asking again makes a new request, at a new age.
- A student with 16 waiting requests gets `too_many` for another, even if its section has an empty bench.
- A request for a section whose own meetings overlap, which an older round may have, is a `clash`. Whoever already holds such a section keeps it, and may ask for others.
- A student who lost a place in the repair keeps their priority in add/drop's line even after getting it back, dropping others, or being withdrawn and enrolled again.
- A place that staff release is gone, with no notice, and correcting the record back doesn't restore it.
- A student who's enrolled again after publishing has their requests judged by the new transcript.
- Unless the round is open or add/drop is running, enrolling a name that nobody has joined under is `closed`, and not `no_such_account`.
- Latecomers count toward a round's 5,000 students, and those who were withdrawn don't.
