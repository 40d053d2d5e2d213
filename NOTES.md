# Notes

## Open questions
- **Should the service take readers' entries?** SPEC.md only says that they close. So it keeps and
  prints each contest's deadline, and the entries themselves go to the magazine some other way.
- **Does a deadline move with a postponed issue?** Here it does. A contest is open for a number of
  days from its issue's release, so that readers never lose time to a delay.
- **What should a postponement do to a solution that's now too early?** Here it goes through, and
  the solution is *held*: it stays where it was planned, and that issue can't be released until it's
  late enough or the solution is moved. Nothing is moved without an editor.
- **Should a clue that spells out an open contest's prize phrase stop a release?** SPEC.md calls
  giveaways warnings, so it's only a warning, of a kind of its own.

## Rules that must always hold
1. Every letter square of a printed puzzle belongs to a clued answer.
2. Crossings agree, and Å, Ä and Ö are single letters, distinct from each other and from A and O.
3. No solution is released before its contest closes, and it always comes in a later issue than its
   puzzle.
4. Postponing an issue rechecks every solution that refers to it.
5. Until a solution is released, only the puzzle's setter and the editors can see its answers or its
   prize phrase.
6. What has been released never changes.
