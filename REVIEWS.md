# Reviews

## 2027-01-08, of 469334a
Two small bugs, both against rule 8 in NOTES.md. No data was lost, nobody got at what isn't theirs,
and nothing panicked. "Boat" is README.md's Båtkrysset, whose prize phrase is SÖT.

### Bugs
**1. A solution prints an open contest's prize phrase unwarned, if the phrase has two letters.**
- Input: put these two puzzles in issue A, the first with 14 days, and release it. The first one's
  prize phrase is ÖL. Plan the second one's solution in issue B, and release B with no body.
  ```json
  {"title": "Rad", "rows": 1, "columns": 4,
   "clues": [{"at": {"row": 1, "column": 1}, "arrow": "right", "text": "Ledtråd", "answer": "lök"}],
   "prize": [[{"row": 1, "column": 3}, {"row": 1, "column": 2}]]}
  {"title": "Rad", "rows": 1, "columns": 3,
   "clues": [{"at": {"row": 1, "column": 1}, "arrow": "right", "text": "Ledtråd", "answer": "öl"}]}
  ```
- Right answer: ÖL is in B's `prize_giveaways`, and the release gets 409 `prize_in_print`. NOTES.md
  says that a solution's grid gives away a prize phrase that it has as an answer, and its minimum of
  three letters is only for other answers. The phrase OST is refused in that way, and so is a clue
  "Öl".
- What it did: B had no warnings, and its release got 200. A subscriber then read the grid `#ÖL`,
  entered "öl", and was counted as right.

**2. Once the clock is set back to before a contest's release, its prize phrase can be released.**
- Input, on the scenes' simulated clock: release Boat at 11:00. Issue B has been due since 09:00, and
  has a puzzle with the clue "Söt", so its release gets `prize_in_print`. Set the clock back an hour,
  and release B again with no body.
- Right answer: `prize_in_print` again, since Boat is out and is still taking entries.
- What it did: B had no warnings, and its release got 200. A subscriber then read the clue, and their
  entry "söt" got 200. After a step back of only 5 seconds the release was still refused, but the
  warnings were empty.

### For the owner to decide
Each was tried. The program does what README.md or NOTES.md says, but someone could be hurt.
1. **Should a grid that's only been moved count as a copy?** Boat with no prize and a row of fillers
   on top was released while Boat's contest was open, and then so was its whole solution. The first
   issue had only `repeats`, and the one with the solution had no warning at all. Rule 7 seems to
   promise more than that.
2. **Should a contest be checked against what's already in print?** An issue had the clue "Söt", and
   the solution of a Boat with one other letter. It came out the day before Boat was due. Neither
   issue had a prize giveaway, so the contest opened with its answer published.
3. **Should a winner who withdraws still be printed?** One who withdrew after the draw was printed by
   name and town, and editors had no contact to send the prize to. This is NOTES.md's open question.
4. **Should a former editor be able to enter?** One read Boat's phrase, was made a subscriber, and
   entered it with 200.
5. **How soon must a withdrawn entry be gone from the disk?** Its contact was still in the data
   files after a restart. README.md sets no time, and says that restoring a backup brings it back.
6. **Should a copy's solution close a contest for good, as its own does?** An exact copy's solution
   was released just after Boat closed, before any draw. With the clock set back an hour, Boat took
   entries again.
7. **Should the search for giveaways read ligatures?** The clue "ﬁsk", with the single character ﬁ
   that text pasted from a PDF often has, gave no warning of the prize phrase FISK.
8. **Should images be cleaned and checked?** A damaged PNG that held only a title went out to a
   subscriber byte for byte. An earlier ticket accepted this.
9. **Should drafts be limited in bytes?** One setter filled a server of 1 GiB with about 1,100 large
   ones, and even a small draft then got 507. Entries, withdrawals, logins and a release still
   worked. An earlier ticket accepted this too.

### Tried, with no bug found
- On the built server, 24 readers entered and withdrew at once, about 90,000 times, through six
  kills. Every acknowledged change stood, the counts were right, and no repeated request showed a
  withdrawn entry or brought it back.
- Repeated entries, withdrawals, uploads, refusals and, in a scene, draws. A repeated withdrawal
  can get 409 `already_done` in place of its 204, if the first came right after another write with a
  key. It never did with 5 ms between them.
- Another setter's drafts and images, changes of role, and the log, which had no contact or phrase.
- Two copies placed at once, an upload that ends after its puzzle is released, 55 unfinished uploads,
  a 101st image, and odd lengths in an upload's header.
- Odd phrases, names, clues, paths, places, positions, dates and release bodies, and paging through
  every list.
- The largest draft with nearly everything wrong (0.3 s), and the largest release while another
  contest opened (15 s, which held up one entry for 7 s, as README.md warns).

## 2027-01-08, a second review, of 98693cb
No new bug. The code is the same as in the review above, so its two bugs and nine questions stand.
All of this was tried on the built server. Its clock was shifted from outside at each start, so closed
contests and draws ran there too.

### For the owner to decide
Each was tried. None is clearly against README.md or NOTES.md, but someone could be hurt.
1. **How is a publisher shut out?** Demoting one got 403 `outranked` from another publisher, from
   themselves, and from a new one made by `PUBLISHER_NAME`. A restart with a new `PUBLISHER_PASSWORD`
   kept the old password, and no route changes one. So a publisher who leaves, or whoever learns their
   password, can read every answer and winner's contact for good.
2. **How does a reader who has lost their password withdraw?** A session had ended after 40 days, no
   route resets a password, and only the reader can remove an entry. The ticket says that people
   mostly ask about old contests.
3. **Should a retry a day later undo a withdrawal?** Ann entered under an `idempotency-key`, and
   withdrew. The same request got 409 after 23 hours, but 200 after 25, and she was later drawn with
   that contact. README.md says that replies are kept for a day, but NOTES.md promises the 409 with no
   limit.
4. **Should the search for giveaways read accents other than É's?** An answer can't have À, so the
   prize phrase was saved as A LA CARTE. While its contest was open, an issue with the clue
   "À la carte" had no warning, and was released. "Crème" and "Müsli" gave no warning of CREME and
   MUSLI either, though "Café" did of CAFE.
5. **Should a solution give away a phrase whose words are separate answers?** While the contest for
   GLAD PÅSK was open, a solution whose rows were `#GLAD` and `#PÅSK` was released with no warning.
6. **Should an editor draw a contest that they've entered?** A subscriber entered, was made an editor,
   and drew themselves as the winner. README.md says that an entry stands if the role changes.
7. **Should a winner's name be printed with control characters?** Names with a NUL, a line break or a
   right-to-left override went out to subscribers as they were typed. So did one that was only U+FFFC,
   which a pasted picture leaves behind. A clue of just that character counts as sound.

### Tried, with no bug found
- About 19,000 random steps of planning, postponing, releasing, entering and drawing, with kills and
  jumps of up to 40 days, against a model written for this review. The refusals, holds and all three
  kinds of warning agreed, and no edition changed. Few of those runs got as far as a draw.
- In each of 150 closed contests, two draws, six withdrawals, a correction and a release were sent at
  once. The server was killed in 50 of them, and what was cut off was retried under its key. Each had
  one draw, whose winners were the ones printed, and no withdrawn contact was left.
- 60 draws from copies of one data folder gave all six possible results, so a backup doesn't foretell
  a draw. A draw of 100 winners with odd names was repeated correctly after withdrawals and a kill.
- Data from the builds of 428c46c and 044be1e, stopped or killed, opened with its editions, images and
  sessions, and its open contests took entries. Those builds then refused the data, and left it whole.
- A journal that was cut short, changed or missing stopped the start. The exception was a cut last
  write after a kill, which was dropped and logged. A damaged image file was never sent as if whole.
  A second server on the same folder was refused, and a linked folder worked.
- Uploads that were cut off or killed left the old image and no stray file. An image that was replaced
  during its download arrived whole.
- A withdrawn contact was gone from the data files about a minute after a start 26 hours later. That
  bears on question 5 of the review above.
- A restart with memory full, a demotion and a withdrawal after 100,000 keyed writes each, 120 weekly
  issues of 20 puzzles, 300 readers at once, and README.md's example.
- The largest issue, made of grids with long answers that turn, and with 100 solutions of contests
  that nobody got right. Its warnings took 21 s, its edition 1.5 s, and its release 10 s, which held up
  an entry for 3 s though nothing had changed.
