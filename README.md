# Picture Crossword Issues

An HTTP service for a Swedish crossword magazine. Setters draft grids, and it traces their arrows,
checks their crossings and reads out their prize phrases. Editors arrange puzzles into issues, with
warnings about repeats and giveaways. Subscribers get blank grids, and then solutions in later
issues, but never before a contest has closed.

## Running it
    stet build
    PUBLISHER_NAME=pia PUBLISHER_PASSWORD='a long password' tmp/main

It listens on `HOST` and `PORT` (127.0.0.1:8080), and keeps its data in `DATA` (data/). The two
variables above make the first account. This takes a puzzle from a draft to print:

```sh
URL=http://127.0.0.1:8080
field() { python3 -c "import json, sys; print(json.load(sys.stdin)['$1'])"; }
TOKEN=$(curl -s $URL/login --json '{"name": "pia", "password": "a long password"}' | field token)
api() { curl -s -X "$1" "$URL$2" -H "Authorization: Bearer $TOKEN" ${3:+--json "$3"}; echo; }

PUZZLE=$(api POST /puzzles '{
  "title": "Båtkrysset", "rows": 4, "columns": 5,
  "pictures": [{"at": {"row": 1, "column": 1}, "rows": 2, "columns": 2, "caption": "Sädesslag"}],
  "clues": [
    {"at": {"row": 2, "column": 2}, "arrow": "right", "answer": "råg"},
    {"at": {"row": 1, "column": 3}, "arrow": "down", "text": "Mickel", "answer": "räv"},
    {"at": {"row": 1, "column": 3}, "arrow": "right_down", "text": "Har köl", "answer": "båt"},
    {"at": {"row": 1, "column": 5}, "arrow": "down", "text": "Skänker", "answer": "ger"},
    {"at": {"row": 3, "column": 1}, "arrow": "right", "text": "Sittplats", "answer": "säte"},
    {"at": {"row": 4, "column": 1}, "arrow": "right", "text": "Suck", "answer": "öv"}
  ],
  "fillers": [{"row": 4, "column": 4}],
  "prize": [[{"row": 3, "column": 2}, {"row": 4, "column": 2}, {"row": 3, "column": 4}]]
}' | field id)
api GET /puzzles/$PUZZLE | field grid           # ['**#B#', '**RÅG', '#SÄTE', '#ÖV-R']
api GET /puzzles/$PUZZLE | field prize_phrase   # SÖT

FIRST=$(api POST /issues '{"title": "Nr 1", "planned_at": "2027-01-04T06:00:00+01:00"}' | field id)
NEXT=$(api POST /issues '{"title": "Nr 2", "planned_at": "2027-01-05T06:00:00+01:00"}' | field id)
api PUT /issues/$FIRST/puzzles/$PUZZLE '{"entry_days": 14}'
api GET /issues/$FIRST/warnings
api POST /issues/$FIRST/release
api GET /magazine/$FIRST                        # the blank grid
api PUT /issues/$NEXT/solutions/$PUZZLE         # refused with contest_open
```

## Drafts
Rows and columns count from 1, up to 50. Every square holds a letter, unless a clue, a picture or a
filler is on it. In a reply's `grid` those are `#`, `*` and `-`, and `.` is an empty letter square.

| Field | What it has |
|-|-|
| `clues` | Up to 2,000. Several can share a square, and one that's in a picture needs no `text`. An `arrow` is `right` or `down`, or a bent one: `right_down`, `left_down`, `down_right` or `up_right`. `down_right` starts below its clue, and reads to the right. The answer runs until the letter squares end |
| `turns` | Letter squares where answers change direction, as in `{"at": …, "direction": "down"}` |
| `pictures` | Up to 50 blocks, each with a `caption`, the name of an uploaded `image`, or both |
| `fillers` | Squares that are left empty |
| `prize` | The squares of each word of the prize phrase, which are numbered in that order |

An unfinished draft is saved too. Its `problems` say what's wrong and in which square.

## Routes
Each role may do all that the ones above it in this table may. Lists take `limit`, and `from`, which
is the `next` of the page before. An error is `{"error": code, "message": …}`.

| Role | Route | What it does |
|-|-|-|
| anyone | `POST /join`, `/login`, `/logout` | Takes a `name` and a `password`. Someone who joins is a `visitor` |
| subscriber | `GET /magazine`, `/magazine/:id` | Released issues, with blank grids, deadlines and solutions |
| | `GET /magazine/puzzles/:puzzle/images/:name` | A picture's image |
| setter | `POST`, `GET /puzzles`; `GET`, `PUT`, `DELETE /puzzles/:id` | Their own drafts. Editors have everyone's |
| | `PUT`, `GET`, `DELETE /puzzles/:id/images/:name` | A PNG, JPEG or WebP of up to 20 MiB, sent as the body |
| editor | `POST`, `GET /issues`; `GET`, `PATCH`, `DELETE /issues/:id` | An issue has a `title` and `planned_at`. `PATCH` renames it |
| | `PUT`, `DELETE /issues/:id/puzzles/:puzzle` | Takes `entry_days` (1 to 365) if there's a prize, and optionally a `position` |
| | `PUT`, `DELETE /issues/:id/solutions/:puzzle` | Plans a solution, if its contest will have closed |
| | `GET /issues/:id/warnings` | `prize_giveaways`, `answer_giveaways` and `repeats` |
| | `POST /issues/:id/postpone` | Takes a later `planned_at`. The reply's `solutions_elsewhere` rechecks each solution that refers to the issue, and those that are now too early have `held` |
| | `POST /issues/:id/release` | Releases an issue that's due, unless one of its solutions is held |
| | `GET /members`, `PUT /members/:id/role` | Gives someone of a lower role a `role`, up to one's own |
| publisher | | The same, and can also demote an editor |

## What's proved
- In a draft that's called sound, every letter square is on the path of a clued answer, and every
  answer can be read from the one filled grid, so crossings agree. A path is followed from its arrow
  to its end without a gap. Which squares hold letters, and where each arrow and turn points, is
  only tested.
- The characters Å, Ä, Ö, A and O, in upper or lower case, are five different letters. Splitting an
  answer into characters, which joins a separately typed ring or dots to its letter, is only tested.
- No route can release a solution unless its puzzle's issue came out earlier, and has been out for
  all of its contest's days by the server's clock.
- No route can change or remove a released issue's title, date, contests or list of contents.
- A stored draft is opened only for its setter or an editor, or to print the blank or the solution
  that a released issue lists. That a blank shows nothing of the answers is only tested.

**Checked on every change,** which is refused otherwise: a puzzle is sound when it goes into an
issue, and neither it nor its images change while it's there. A puzzle and its solution are each in
one issue at most. Only editors change issues, and only they or its setter change a draft.

**Only tested:** that a postponement's reply lists every solution that refers to the issue, that
good drafts are accepted, the checks on layout, prize phrases, warnings, who may fetch an image, and
that what was acknowledged survives a crash.
