# Notes

## Open questions about the spec

- **Does a student have to accept a spare place?** The spec says that they're "offered", as one step of closing. Here the sealed preferences answer the offer, so results are final as soon as they appear.
- **How is a student "told" of a lost place?** Here it's a notice in their result. No mail is sent.
- **Who "fared worst"?** Here it's whoever got the smallest share of the score of their ideal timetable.

## Rules that must always hold

1. No section has more students than benches.
2. My timetable has no time clash, no missing prerequisite and no two sections of one course.
3. If I lose a place in the final repair, I'm told so, and I'm offered spare places ahead of everyone who lost none.
4. My budget is nearly the same as everyone else's, and at the prices that I'm shown it bought the best timetable that I could afford.
5. Nobody else sees my scores, and nobody can change them after closing.
6. Once I've been shown my result, it never changes.
