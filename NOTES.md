# Notes

## Rules that must always hold
1. Every letter square of a printed puzzle belongs to a clued answer.
2. Crossings agree, and Å, Ä and Ö are single letters, distinct from each other and from A and O.
3. No solution is released before its contest closes, and it always comes in a later issue than its
   puzzle. Saving a grid again, wherever its letters are moved to, is no way to get its solution out
   before its contest closes. The exception is a copy that was already in an issue, whose solution
   falls under rule 7 while the contest is open.
4. Postponing an issue rechecks every solution that refers to it.
5. Until a solution is released, only the puzzle's setter and the editors can see its answers or its
   prize phrase.
6. What has been released never changes.
7. No issue is released with a prize giveaway that its editor didn't allow in that request.
8. Nothing that a subscriber gets depends on what a setter named an image.
9. Every winner is a different account whose last entry before the deadline was right, and hadn't been
   withdrawn by the draw. A contest is drawn once, after it closes, and who won never changes.
10. Only its reader and the editors can learn anything in an entry, except a winner's name and town
    once the solution is released.
11. Only its own reader can remove an entry, and that changes no other entry. A withdrawn entry doesn't
    come back after a restart, and its contact is in no reply.
12. After a start with `ONLY_PUBLISHER`, that account is the only publisher, and the former ones can
    read no more than any visitor, also after a restart. No route demotes a publisher.

## Other rules
These are the ones that neither SPEC.md nor README.md gives.
- An answer may have spaces and hyphens, which take no square. É counts as E. Any other character
  outside A to Ö is refused.
- A clue, a caption, a title or a field of an entry counts as blank if none of its characters can be
  seen.
- A letter needn't be crossed, and neighboring letters needn't form a word in the other direction.
- A square has one prize number at most.
- A contest's days are 24 hours each, so a deadline's local time shifts with summer time. A solution
  may be released at the very moment that entries close.
- In the search for giveaways, a released contest counts for every unreleased issue that's to come out
  before its deadline, even if the clock is set back to before its release.
- A contest that's drawn, or whose solution is released, takes no entries even if the clock is set
  back.
- An entry's phrase isn't held to an answer's 300 bytes, since a prize phrase can be longer.
- If a reader's write from before their withdrawal is repeated under its `idempotency-key` within a
  day, it gets 409 `already_done`. A repeated draw or change of a winner gets its first reply, without
  any contact that has been withdrawn.
- A bad body for a draw or a change of a winner gets 400 after any 404, and before any 409. A change
  needs a `name` or a `town`, which have an entry's limits and can't be null.
- A subscriber can read the issues only for as long as they have the role. Accounts aren't deleted,
  and a former setter's puzzles stay with the magazine.
- An issue has at most 50 puzzles and 100 solutions, and there are at most 10,000 issues. A puzzle has
  at most 100 images. A title, a clue or a caption has at most 200 bytes, and the JSON of a draft or a
  release at most 2 MiB.
