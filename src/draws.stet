// The routes by which editors follow a contest, draw its winners, and correct what's printed of
// them.
import error
import json { Json }
import server/http { Request, Response }
import server/private_rows { Private }
import server/verbs { Verbs }
import ./access { Editor, Viewer }
import ./contest { Contest, Entry, has_same_readers, pick, Winner, WinnerCount }
import ./state { database, editors, State }
import ./wording { LegibleLine }

pub fn add_routes(edit router: http.Router<Text>) {
  router.read("GET /contests/:puzzle", show)
  router.write("POST /contests/:puzzle/draw", draw)
  router.write("PATCH /contests/:puzzle/winners/:place", correct)
}

// A winner who has withdrawn their entry has no `contact`.
data PlacedWinner { place: Int, name: Text, town: Text, contact: Text? }
data Report is Json { closes_at: Moment, entries: Int, right: Int, winners: List<PlacedWinner> }

fn report(state: State, viewer: Viewer, contest: Contest) -> Report {
  // Every winner is listed, and one whose entry is gone has no contact.
  claim if succeeds {
    drawn = access.stored_winners(state, contest.puzzle) else []
    result.winners.size == drawn.size and every i, winner in drawn {
      if state.entries.row((contest.puzzle, winner.reader)) is none {
        result.winners[i].contact is none
      }
    }
  }

  Contest { puzzle, closes_at, .. } = contest
  winners = access.winners(state, viewer, puzzle)
  Report {
    closes_at,
    entries: state.entries.count_under(puzzle),
    right: state.count_right(puzzle, access.puzzle(state, viewer, puzzle).draft),
    winners: List.filled_by(winners.size, i => {
      Winner { reader, name, town } = winners[i]
      contact = access.entry(state, viewer, puzzle, reader)?.contact
      PlacedWinner { place: i + 1, name, town, contact }
    }),
  }
}

fn show(editor: Editor, request: Request, puzzle: Str) -> Report {
  database.read(request, state => {
    report(state, access.viewer_for(editor.caller), error.found(state.contest(puzzle)))
  })
}

// A repeated write gets the report that was stored for the first, and a winner may have withdrawn
// since. Nothing else can change the contact at a place.
fn without_withdrawn_contacts(
  take response: Response,
  editor: Editor,
  request: Request,
  puzzle: Str,
) -> Response {
  if not response.is_repeat { return response }
  body = response.bytes() else panic("a report has no token in it")
  var stored = json.decode<Report>(body) catch _ { panic("only a report is stored") }
  current = show(editor, request, puzzle)
  for edit winner in stored.winners { winner.contact = current.winners[winner.place - 1].contact }
  http.json_of(200, stored).as_repeat()
}

data Drawing is Json { winners: WinnerCount }

fn draw(editor: Editor, request: Request, puzzle: Str, drawing: http.Later<Drawing>) -> Response {
  response = database.write(request, editor.caller, (state, tx) => {
    (viewer, contest) = (access.writer_for(tx), error.found(state.contest(puzzle)))
    count = drawing.read().winners
    if tx.now < contest.closes_at {
      fail error.conflict("The contest is open until {contest.closes_at}.", code: "contest_open")
    }

    if state.winners.has(puzzle) {
      fail error.conflict("The contest has been drawn.", code: "already_drawn")
    }

    state.winners.insert(puzzle, Private(editors, pick_winners(state, viewer, puzzle, count)))
    http.json_of(200, report(state, viewer, contest))
  })

  without_withdrawn_contacts(response, editor, request, puzzle)
}

fn pick_winners(state: State, viewer: Viewer, puzzle: Str, count: WinnerCount) -> List<Winner> {
  readers = state.right_readers(puzzle, access.puzzle(state, viewer, puzzle).draft)
  if readers.is_empty() {
    fail error.conflict("Nobody sent the right phrase.", code: "no_right_entries")
  }

  pick(readers, count).map(reader => {
    Entry { name, town, .. } =
      access.entry(state, viewer, puzzle, reader) else panic("the index found their entry")
    Winner { reader, name, town }
  })
}

data Correction { name: LegibleLine?, town: LegibleLine? }
Correction is Json { null_is_none = false }

fn corrected(winners: [Winner], index: Int, correction: Correction) -> Private<List<Winner>> {
  claim result.read(private_rows.read_as(result.owner)) is some(later)
    and has_same_readers(winners, later)

  var changed = copy winners
  if correction.name is some(name) { changed[index].name = name }
  if correction.town is some(town) { changed[index].town = town }
  Private(editors, changed)
}

fn correct(
  editor: Editor,
  request: Request,
  puzzle: Str,
  place: Int,
  correction: http.Later<Correction>,
) -> Response {
  response = database.write(request, editor.caller, (state, tx) => {
    (viewer, contest) = (access.writer_for(tx), error.found(state.contest(puzzle)))
    winners = access.winners(state, viewer, puzzle)
    if not (1 <= place <= winners.size) { fail error.not_found() }

    sent = correction.read()
    if sent.name is none and sent.town is none {
      fail error.bad_request("Send a name, a town or both.")
    }

    if state.is_solution_released(puzzle) {
      fail error.conflict("The solution has been released.", code: "released")
    }

    state.winners.put(puzzle, corrected(winners, place - 1, sent))
    http.json_of(200, report(state, viewer, contest))
  })

  without_withdrawn_contacts(response, editor, request, puzzle)
}
