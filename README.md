# Picture Crossword Issues

This is an HTTP service for a Swedish magazine of picture crosswords, whose clues sit inside the grid
with arrows that lead to their answers. Setters draft grids, and it traces their arrows, checks their
crossings and reads out their prize phrases. Editors arrange puzzles into issues, with warnings about
repeats and giveaways. Subscribers get blank grids and enter their contests. They get the solutions
and the winners in later issues, but never before a contest has closed.

## Running it
Build the server and start it. The two variables make the first account, which is a publisher's.

    stet build
    PUBLISHER_NAME=pia PUBLISHER_PASSWORD='a long password' tmp/main

It listens on `HOST` and `PORT` (127.0.0.1:8080), and keeps its data in `DATA` (data/).

The example below takes a puzzle from a draft to print. Run it in bash in another terminal, against a
server with no puzzles yet. It needs Python 3, and curl 7.82 or later.

```sh
URL=http://127.0.0.1:8080
field() { python3 -c "import json, sys; print(json.load(sys.stdin)['$1'])"; }
TOKEN=$(curl -s $URL/login --json '{"name": "pia", "password": "a long password"}' | field token)
api() { curl -s -X "$1" "$URL$2" -H "Authorization: Bearer $TOKEN" ${3:+--json "$3"}; echo; }

PUZZLE=$(api POST /puzzles '{
  "title": "Båtkrysset", "rows": 4, "columns": 5,
  "pictures": [{"at": {"row": 1, "column": 1}, "rows": 2, "columns": 2, "caption": "Sädesslag"}],
  "clues": [
    {"at": {"row": 2, "column": 2}, "arrow": "right", "answer": "råg"},
    {"at": {"row": 1, "column": 3}, "arrow": "down", "text": "Mickel", "answer": "räv"},
    {"at": {"row": 1, "column": 3}, "arrow": "right_down", "text": "Har köl", "answer": "båt"},
    {"at": {"row": 1, "column": 5}, "arrow": "down", "text": "Skänker", "answer": "ger"},
    {"at": {"row": 3, "column": 1}, "arrow": "right", "text": "Sittplats", "answer": "säte"},
    {"at": {"row": 4, "column": 1}, "arrow": "right", "text": "Suck", "answer": "öv"}
  ],
  "fillers": [{"row": 4, "column": 4}],
  "prize": [[{"row": 3, "column": 2}, {"row": 4, "column": 2}, {"row": 3, "column": 4}]]
}' | field id)
api GET /puzzles/$PUZZLE | field grid           # ['**#B#', '**RÅG', '#SÄTE', '#ÖV-R']
api GET /puzzles/$PUZZLE | field prize_phrase   # SÖT

FIRST=$(api POST /issues '{"title": "Nr 1", "planned_at": "2027-01-04T06:00:00+01:00"}' | field id)
NEXT=$(api POST /issues '{"title": "Nr 2", "planned_at": "2027-01-05T06:00:00+01:00"}' | field id)
api PUT /issues/$FIRST/puzzles/$PUZZLE '{"entry_days": 14}'
api GET /issues/$FIRST/warnings
api POST /issues/$FIRST/release
api GET /magazine/$FIRST                        # the blank grid
api PUT /issues/$NEXT/solutions/$PUZZLE         # refused with contest_open
```

## Roles
Someone who joins is a `visitor`, until an editor or a publisher gives them another role.
- A `subscriber` reads the released issues and enters their contests.
- A `setter` drafts puzzles, and sees no drafts but their own.
- An `editor` sees every draft, plans and releases issues, and draws winners. They can give anyone of
  a lower role a new one, up to their own.
- A `publisher` does the same, and can also demote an editor.

A role may call the routes of those before it in this list, but only a subscriber can enter a contest.

## Drafting a puzzle
A setter saves a puzzle as a draft, which has a `title`, its `rows` and `columns`, and the fields below.
Rows and columns count from 1, up to 50. Every square holds a letter, unless a clue, a picture or a
filler is on it. In a reply's `grid` those are `#`, `*` and `-`, and `.` is an empty letter square.

| Field | What it has |
|-|-|
| `clues` | Up to 2,000. Several can share a square, and one that's in a picture needs no `text`. An `arrow` is `right` or `down`, or a bent one: `right_down`, `left_down`, `down_right` or `up_right`. `down_right` starts below its clue, and reads to the right. The answer runs until the letter squares end |
| `turns` | Letter squares where answers change direction, as in `{"at": …, "direction": "down"}` |
| `pictures` | Up to 50 blocks, each with a `caption`, the name of an uploaded `image`, or both |
| `fillers` | Squares that are left empty |
| `prize` | The squares of each word of the prize phrase, which are numbered in that order |

An unfinished draft is saved too. Its `problems` say what's wrong and in which square.

Drafts are kept in memory, and the largest take about 1 MB each. They're limited only by count, to
10,000 for each setter. So about 800 of the largest fill a server of 1 GiB, and other setters' saves
then fail too.

### Images
A picture's image is uploaded under the name that the draft gives it. It's a PNG, JPEG or WebP of up to
20 MiB. It goes out as it was uploaded, with its metadata, such as a title, keywords or a place. Only
its first bytes are checked, so a damaged one isn't noticed.

The images of a setter's unreleased puzzles may take up to 1 GiB, whoever uploads them. Past that,
an upload gets 403 `over_quota`. An image stops counting when it's replaced or deleted, or its
puzzle is released.

Apart from that, the unfinished uploads to a setter's puzzles may take 1 GiB together. One that
would go past it gets 503, and can be sent again when others have ended. One that doesn't give its
size counts as 20 MiB.

## Planning an issue
An editor plans an issue with a `title`, and a `planned_at` in the years 2000 to 2999.

A puzzle can go in one issue, once it has no problems and its images are uploaded. It can't change
while it's there. A puzzle with a prize needs `entry_days`, from 1 to 365, which is how long readers
have to enter its contest. Those days run from the issue's release, and end at its `closes_at`.

A puzzle's solution can go in one later issue, which mustn't come out before the contest closes.
Otherwise planning it gets 409 `not_later` or `contest_open`. A puzzle can't leave its issue while its
solution is planned.

### Copies
Two puzzles are copies if the letters of one can be slid, without turning or mirroring, exactly onto
the same letters of the other, with none left over in either. Their sizes, other squares, titles, clues,
images and numbers don't matter. Putting a puzzle in an issue gets 409 `same_grid`, which names a copy
and its issue, if:
- it has a prize, and a copy is in any issue, released or not; or
- it has none, and a copy with a prize is in an issue, unless that's released and its contest has
  closed.

A puzzle that's already in the issue can still be moved or given other days. Near copies, which may
differ in only one square, get nothing but the usual warnings.

## Reading the warnings
An issue's warnings list its `repeats`, `answer_giveaways` and `prize_giveaways`. Only a prize giveaway
stops a release.

A **repeat** is an answer of two letters or more that's twice in the issue, or is also in an issue
within 90 days before or after it.

A **giveaway** is something that the issue prints and that readers are still trying to work out. The
puzzles that count are those in the same issue, and those whose contests are open when it comes out.
- A text gives away a prize phrase, or another puzzle's answer of three letters or more, if a run of
  its whole words spells it. The texts are the clues, the captions, the titles, the solutions' prize
  phrases, and the winners' names and towns. Inflections and what images show aren't searched.
- A solution's grid gives away a prize phrase that it has as an answer, however short, or in the
  squares that are numbered for it, as a near copy's may. A copy's gives it away wherever its letters
  are.

In a text, Å, Ä and Ö stay themselves. Any other letter that Unicode composes of one of A to Z and
accents counts as that plain letter, so "Crème" gives away CREME, and Ǻ, Ǟ and Ȫ count as A, A and O.
The ligatures U+FB00 to U+FB06, such as ﬁ, count as their letters. Others, such as Ø, Æ and ß, match
nothing. A soft hyphen doesn't end a word, but an accent that Unicode can't join to its letter does.

## Postponing an issue
An unreleased issue can be postponed to a later `planned_at`, and one that's overdue counts as
postponed to the present. To bring an issue forward, delete it and plan it again.

An issue's deadlines move with it, so a solution in another issue may now be too early. The reply's
`solutions_elsewhere` rechecks each solution that refers to the issue, and marks those that are too
early as `held`. A held solution stays where it was planned. Its issue can't be released until it's
late enough, or an editor takes the solution out.

## Releasing an issue
An issue is released by an editor, and never by itself. After that it can't change. A release gets a
409 for the first of these that applies:
1. The issue is already released (`released`).
2. Its `planned_at` hasn't come (`not_due`).
3. It has no puzzle and no solution (`empty`).
4. One of its solutions is held (`not_later` or `contest_open`).
5. A solution's contest has a right entry but no draw (`not_drawn`). The message names every such
   puzzle.
6. It has a prize giveaway that the editor hasn't allowed (`prize_in_print`).

To allow the prize giveaways, send a body such as `{"allow": ["SÖT"]}` that lists the `words` of every
one, exactly as the warnings give them. A body has to be empty, or JSON with no field but `allow`. Any
other gets 400, if the first five checks pass.

A release takes about 10 seconds to search the largest issue, with 100,000 clues of 100 words each.
Other writes only wait for that if the issue, its winners or the open contests change meanwhile.

## Entering a contest
A puzzle has a contest if it has a prize and its issue is released. For any other, the routes for
entries and contests give 404.

An entry has a `phrase`, a `name`, a `town` and a `contact`. The phrase is spelled as an answer is,
and needs one letter for each numbered square. The others can't be blank or over 200 bytes. After a
400 for those, an entry gets 403 `not_eligible` if it's from a setter or above, or from the puzzle's
own setter in any role, and then 409 `contest_closed` from the moment of `closes_at`. An account has
one entry in each contest, which a later one replaces, and which stands if its role changes.

A reader can withdraw their entry at any time, in any role. It's then neither counted nor drawn, and
its contact is in no reply. They can enter again while the contest is open.

**A withdrawn entry isn't wiped from the data files at once.** Its details can linger there until the
store next rewrites those files, for which no time is promised. Any reply that was stored for an
`idempotency-key` is first kept for a day, though its contact isn't sent again. Backups keep what they
copied, so restoring an earlier one brings the entry back. A winner's account, name and town are kept
for good.

## Drawing the winners
Once a contest has closed, an editor draws 1 to 100 winners. A draw picks different right entries, or
all of them if there are too few, and each has the same chance of each place. Its 409s are
`contest_open`, `already_drawn` and `no_right_entries`, in that order.

A drawn contest's solution is printed with `winners`, each with a `place`, a `name` and a `town`. An
editor can change a name or a town until the solution is released, and then gets 409 `released`.

A winner who withdraws keeps their place, and nobody is drawn in their stead. Their name and town are
still printed, but editors no longer get a `contact` to send the prize to.

Entries are kept on disk, and only winners in memory. With 1.3 million entries, the server starts in
about 70 MB, and draws a contest of 300,000 in 0.1 seconds. The store holds up to 350 MB of disk in
reserve.

## Routes
Each route is listed under the lowest role that may call it. Lists take a `limit` of 1 to 200, and
`from`, which is the `next` of the page before. An error is `{"error": code, "message": …}`.

| Role | Route | What it does |
|-|-|-|
| anyone | `POST /join`, `/login`, `/logout` | The first two take a `name` and a `password` |
| visitor | `DELETE /magazine/puzzles/:puzzle/entry` | Withdraws the caller's own entry, and replies 204. With no entry, it gets the same 404 whatever the puzzle is |
| subscriber | `GET /magazine`, `/magazine/:id` | Gives the released issues, with blank grids, deadlines, solutions and winners |
| | `GET /magazine/puzzles/:puzzle/images/:name` | Gives a picture's image. In the magazine, its `image` and `:name` are its position in `pictures`, counted from 1, and never the setter's name for it |
| | `PUT`, `GET /magazine/puzzles/:puzzle/entry` | Saves or gives the caller's own entry, with its `phrase` as bare capitals, and `entered_at`. Neither says whether it's right |
| setter | `POST`, `GET /puzzles`; `GET`, `PUT`, `DELETE /puzzles/:id` | Saves, gives or deletes drafts |
| | `PUT`, `GET`, `DELETE /puzzles/:id/images/:name` | Saves, gives or deletes an image, which is sent as the body |
| editor | `POST`, `GET /issues`; `GET`, `PATCH`, `DELETE /issues/:id` | Plans, gives, renames or deletes issues |
| | `PUT`, `DELETE /issues/:id/puzzles/:puzzle` | Puts a puzzle in or takes it out. `PUT` takes `entry_days` if there's a prize, and optionally a `position` |
| | `PUT`, `DELETE /issues/:id/solutions/:puzzle` | Puts a solution in or takes it out |
| | `GET /issues/:id/warnings` | Gives the repeats and giveaways |
| | `POST /issues/:id/postpone` | Takes a later `planned_at` |
| | `POST /issues/:id/release` | Releases the issue |
| | `GET /contests/:puzzle` | Gives `closes_at`, the counts `entries` and `right`, and `winners`, each with a `place`, `name`, `town` and, unless they've withdrawn, `contact` |
| | `POST /contests/:puzzle/draw` | Takes a number of `winners`, and replies with the contest |
| | `PATCH /contests/:puzzle/winners/:place` | Changes a winner's `name`, `town` or both, but not their entry, and replies with the contest |
| | `GET /members`, `PUT /members/:id/role` | Lists the members, or gives one a `role` |

## Replacing a publisher
No route demotes a publisher, and no password can be changed, not even by a new
`PUBLISHER_PASSWORD`. If a publisher leaves, or their password gets out, restart the server with a
name that no account has yet:

    PUBLISHER_NAME=nina PUBLISHER_PASSWORD='another long password' ONLY_PUBLISHER=nina tmp/main

Before any request is served, every other publisher becomes a visitor, and a repeat of their old
writes shows them nothing. Their puzzles stay. So do the roles that they gave others, so look through
`GET /members` for editors that you don't know.

`ONLY_PUBLISHER` can also name someone who's already a publisher, in capitals or not. If the name
isn't a publisher's, the start fails, and nobody is demoted. Unset or empty, it does nothing. It applies
at every start that has it, so take it out before you appoint a second publisher.

## Older data
- Data from before there were entries opens as it is, but an older build then can't open it again, so
  take a backup first.
- Copies that were placed before the rule about them stay in their issues. Such a copy's solution isn't
  held. It's a prize giveaway while the contest is open, which an editor can allow.

## Known limits
- A contest isn't checked against what's already in print, so it can open with its phrase published.
- A solution whose separate answers make up a phrase, such as GLAD and PÅSK, gets no warning.
- A copy's solution doesn't close a contest for good, so an undrawn one reopens if the clock is set back.
- A former editor or publisher who becomes a subscriber can enter a contest whose phrase they've read.
- An editor can draw a contest that they entered as a subscriber, and can win it.
- A reader who has lost their password can't withdraw an entry, and nobody can do it for them.
- A repeated write is recognized for a day. After that it's new, so an old entry can undo a withdrawal.
- Control characters in a winner's name or a clue are printed as typed, and U+FFFC isn't taken for blank.

## What's proved, and what's only tested
`stet prove --thorough` checks the proofs, and `stet test --thorough --scripts` runs the tests.

The proofs trust the store's library and the server's clock, and say nothing of a call that panics.
A rule that says "no route can" is proved of the whole server. Most others are proved of the function
that does a route's work. It's only tested that the route lets the right roles in, gives that function
the right caller, id and time, and then saves and sends its result.

The proofs keep a puzzle's own solution out of print during its contest. Its answers can still get out
through a clue, a title, an image or a near copy. The warnings that look for some of those are only
tested.

**Grids**
- The letter squares are those with no clue, picture or filler. Each answer's path starts where its
  straight or bent arrow points, follows every turn, and ends where the letter squares do.
- In a draft that's called sound, every letter square is on the path of a clued answer, and every
  answer can be read from the one filled grid, so crossings agree. That a good draft is called sound
  is only tested, on generated grids with every kind of arrow, turns and pictures.
- A sound draft's clues are inside the grid, and each has a text or is in a picture with an image or
  a caption. Telling a blank text from one that can be read is only tested.
- An answer has one letter for each of its characters, in order, apart from spaces and hyphens. Two
  answers that fill their squares alike have Å, Ä and Ö in the same places. Joining a separately
  typed ring or dots to its letter comes before that, and is only tested.
- The prize phrase is the letters in its numbered squares, in order, with a space between words. A
  sound draft that has numbered squares has a phrase.

**What's printed**
- A blank has its draft's layout, clues and numbers, and is the same whatever the answers are, and
  whatever its images are named.
- In a sound draft's solution, each answer can be read along its arrow, and the blank's numbered
  squares spell the printed prize phrase.
- A subscriber can read every released issue, and no other. It has the puzzles and solutions that
  were planned for it, each made from its own stored draft. A printed deadline is the issue's release
  plus the contest's days.
- A subscriber gets an image only if a puzzle of a released issue uses it, and it's the one that's
  stored for the picture at that position.

**Issues**
- No route can release a solution unless its puzzle's issue came out earlier, and has been out for
  all of its contest's days. None can backdate a release. That a release which breaks no rule is
  accepted is only tested, against a model on generated schedules.
- An editor can postpone any unreleased issue, and no other issue changes. The reply lists every
  solution that refers to the issue, and no others. It marks as held exactly those that would no
  longer come after their puzzle, or whose contest would still be open. That none is listed twice is
  only tested.
- No route can put an unsound puzzle in an issue, or a prize puzzle with no days for entries, or any
  other puzzle with them. None can change or delete a puzzle, or its images, while it's in an issue.
- No route can change or remove a released issue's title, date, contests or list of contents.
- The search behind `same_grid` misses no copy that should keep a puzzle out of an issue, however far
  its letters have been slid. That it stops no other puzzle is only tested.
- Every contest that takes entries counts as open for an issue that's due, even if the clock has been
  set back. It's only tested that the warnings and the release then find its phrase, and that a release
  reuses no stale search.

**Contests**
- No route can save an entry except for the subscriber who sends it, who isn't the puzzle's setter.
  That the entry is saved as it was sent is only tested.
- No route can save an entry before the puzzle's issue is released, after the deadline, or after the
  draw. That a released solution also stops entries, if the clock is set back, is only tested.
- No route can remove an entry except for its own reader.
- A withdrawal removes the caller's entry for that puzzle, whatever the date, and changes no other
  entry. It's refused if they have none. That every such refusal is the same 404 is only tested.
- Editors are shown as many winners as were drawn, and no contact for one who has withdrawn. It's only
  tested that each has their own name, town and contact, and that a repeated write shows no withdrawn
  contact.
- No route can draw a contest before it closes, or afterward change who won or in which order.
- Given a list of entries, the lottery picks as many as were asked for, or all of them, and none
  twice. It's only tested that it's given the right entries, that they're counted correctly, and that
  each has the same chance.
- A drawn contest's solution is printed with the stored winners' names and towns, in order. No other
  solution has winners.
- That a good entry, draw or change of a winner is accepted, and how a bad one is refused, is only
  tested, in part against a model.

**Secrecy**
- A stored draft is opened only for its setter or an editor, or to print a released issue. A stored
  entry is opened only for its reader or an editor. The store's own rules and indexes read both too.
- A puzzle's answers make no difference to the reply or refusal for `GET /magazine/:id`, unless that
  issue is released and has its solution. Nor do they change which printed image is sent or refused.
- Nothing in a draft makes a difference to the reply or refusal for `GET /puzzles/:id`, except for
  its setter and the editors.
- A puzzle's answers make no difference to how an entry for it is accepted or refused.
- A reader's entry makes no difference to what another reader gets when they ask for their own.
- Sending or withdrawing an entry makes no difference to `GET /magazine/:id`. Nor does a draw, unless
  that issue is released and has the contest's solution. That a draw takes only a winner's name and
  town for print, and never their contact, is only tested.
- That the other routes keep these secrets, including lists and writes, is only tested, by comparing
  two runs with different answers, and two with different entries. Nothing checks how long a reply
  takes.

**Checked on every change**

These aren't proved, but the store refuses any change that would break one.
- A puzzle and its solution are each in one issue at most, and a solution names the issue that has
  its puzzle.
- Only editors change issues, and only they or its setter change a draft.
- The numbers of issues, puzzles, solutions and images stay within their limits.
- No puzzle is put in an issue if the search finds a copy that should keep it out.
- At the draw, every winner is a different account whose entry is right and hasn't been withdrawn.
- Only editors draw or change winners, and not once the solution is released.
- No solution is released undrawn if a right entry is counted for it.

**Only tested**

Besides what's named above, these are only tested:
- the other checks on layout, and which problems a faulty draft is told of;
- who may fetch a draft's image, and a setter's 1 GiB of images and 1 GiB of unfinished uploads;
- that images' names change nothing else that a subscriber gets, besides the blank;
- the counts in the list of issues, and the refusal of a release whose prize giveaways weren't allowed;
- changes of role, and `ONLY_PUBLISHER`;
- requests that race, and that what was acknowledged survives a crash.
