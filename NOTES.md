# Notes

## Rules that must always hold
1. Every letter square of a printed puzzle belongs to a clued answer.
2. Crossings agree, and Å, Ä and Ö are single letters, distinct from each other and from A and O.
3. No solution is released before its contest closes, and it always comes in a later issue than its
   puzzle.
4. Postponing an issue rechecks every solution that refers to it.
5. Until a solution is released, only the puzzle's setter and the editors can see its answers or its
   prize phrase.
6. What has been released never changes.
7. Saving a grid again, wherever its letters are moved to, is no way to get its solution out before
   its contest closes. The exception is a copy that was already in an issue. Its solution isn't held,
   but is a prize giveaway while the contest is open, which an editor can allow.
8. No issue is released with a prize giveaway that its editor didn't allow in that request.
9. Nothing that a subscriber gets depends on what a setter named an image.
10. Every winner is a different account whose last entry before the deadline was right. A contest is
    drawn once, after it closes, and who won never changes.
11. Only its reader and the editors can learn anything in an entry, except a winner's name and town
    once the solution is released.
12. Only its own reader can remove an entry, and that changes no other entry.
13. An entry that has been withdrawn is never picked in a later draw, and doesn't come back after a
    restart. Its contact is in no reply.
14. After a start with `ONLY_PUBLISHER`, that account is the only publisher, and the former ones can
    read no more than any visitor, also after a restart. No route demotes a publisher.

## Other rules
- An answer may have spaces and hyphens, which take no square. É counts as E. Any other character
  outside A to Ö is refused.
- A clue, a caption, a title or a field of an entry counts as blank if none of its characters can be
  seen.
- A letter needn't be crossed, and neighboring letters needn't form a word in the other direction.
- A square has one prize number at most.
- A puzzle can't change while it's in an issue. It can't leave its issue while its solution is
  planned.
- An issue is released by an editor, at or after its planned time, and never by itself. An overdue
  issue counts as postponed to the present.
- A release's body is empty, or JSON with no field but `allow`. Any other gets 400, if the issue is
  otherwise ready.
- An issue can't be brought forward. Delete it and plan it again.
- An entry's phrase isn't held to an answer's 300 bytes, since a prize phrase can be longer.
- A contest that's drawn, or whose solution is released, takes no entries even if the clock is set
  back.
- A winner can withdraw their entry. They keep their place, and are still printed by name and town,
  but have no `contact`. Nobody is drawn in their stead.
- A write that's repeated under its `idempotency-key` is recognized for a day, and shows no withdrawn
  contact. A reader's writes from before their withdrawal get 409 `already_done`, and a draw or a
  change of a winner gets its first reply without that contact. After that day it's a new request.
- A bad body for a draw or a change of a winner gets 400 after any 404, and before any 409. A change
  needs a `name` or a `town`, which have an entry's limits and can't be null.
- A solution whose contest has a right entry isn't released until it's drawn. The refusal names every
  such puzzle of the issue.
- A contest runs from its issue's release, so its deadline moves with a postponed issue.
- A solution that a postponement makes too early is *held*. It stays where it was planned, and that
  issue can't be released until it's late enough or an editor moves the solution.
- A contest's days are 24 hours each, so a deadline's local time shifts with summer time. A solution
  may be released at the very moment that entries close.
- A repeat is an answer of two letters or more that's twice in an issue, or also in one that's
  within 90 days before or after it.
- A giveaway is a run of whole words in a clue, a caption, a title, a solution's prize phrase, or a
  winner's name or town. It spells a prize phrase, or another puzzle's answer of three letters or
  more. The puzzles that count are those in the same issue, and those whose contests are open when it
  comes out. A soft hyphen doesn't end a word. Inflections and what images show aren't searched.
- A released contest counts for every unreleased issue that's to come out before its deadline, even if
  the clock is set back to before its release.
- In a giveaway, Ǻ, Ǟ and Ȫ count as A, A and O. An accent that Unicode can't join to its letter ends
  the word.
- A solution's grid gives away a prize phrase that it has as an answer, however short, or in the
  squares that are numbered for it, as a near copy's may. A copy's gives it away wherever its letters
  are.
- A subscriber can read every released issue, for as long as they have the role. Accounts aren't
  deleted, and a former setter's puzzles stay with the magazine.
- A setter's unfinished uploads may take 1 GiB together, apart from their quota. Each counts against
  the puzzle's setter, whoever sends it, by the size that it declares, or as 20 MiB if it gives none.
- An issue has at most 50 puzzles and 100 solutions, and there are at most 10,000 issues. A setter
  has at most 10,000 puzzles, and a puzzle at most 100 images. A title, a clue or a caption has at
  most 200 bytes, and the JSON of a draft or a release at most 2 MiB.
