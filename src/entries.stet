// The routes by which readers enter a contest, and withdraw from it.
import error
import json { Json }
import server/http { Request, Response, SignedIn }
import server/private_rows { Private }
import server/verbs { Verbs }
import ./access { Subscriber, Viewer }
import ./alphabet
import ./contest { Contest, Entry }
import ./state { database, State }
import ./wording { LegibleLine }

pub fn add_routes(edit router: http.Router<Text>) {
  router.write("PUT /magazine/puzzles/:puzzle/entry", enter)
  router.read("GET /magazine/puzzles/:puzzle/entry", show)
  router.write("DELETE /magazine/puzzles/:puzzle/entry", withdraw)
}

pub data Form is Json { phrase: Text, name: LegibleLine, town: LegibleLine, contact: LegibleLine }

fn enter(
  subscriber: Subscriber,
  request: Request,
  puzzle: Str,
  form: http.Later<Form>,
) -> Response {
  database.write(request, subscriber.caller, (state, tx) => {
    contest = error.found(state.contest(puzzle))
    entry = accepted_entry(state, access.writer_for(tx), contest, form.read(), tx.now)
    state.entries.put((puzzle, tx.user_id), Private(tx.user_id, entry))
    http.json_of(200, entry)
  })
}

pub fn accepted_entry(
  state: State,
  viewer: Viewer,
  contest: Contest,
  form: Form,
  now: Moment,
) -> Entry {
  blank = access.released_issue(state, viewer, contest.issue).blank(state, contest.puzzle)
  letters = error.check_field(
    "phrase",
    spell_for(blank.numbered_squares.size, form.phrase),
    "must have a letter from A to Ö for each numbered square, and otherwise only spaces and hyphens",
  )

  if not access.may_enter(state, viewer, contest.puzzle) {
    fail error.forbidden(
      "Staff can't enter, and nor can the puzzle's setter.",
      code: "not_eligible",
    )
  }

  if not state.takes_entries(contest, now) {
    fail error.conflict("Entries closed at {contest.closes_at}.", code: "contest_closed")
  }

  Form { name, town, contact, .. } = form
  Entry { phrase: alphabet.text_of(letters), name, town, contact, entered_at: now }
}

fn spell_for(squares: Int, typed: Str) -> List<alphabet.Letter>? {
  letters = try alphabet.spell(typed)
  if letters.size == squares { letters } else { none }
}

fn show(subscriber: Subscriber, request: Request, puzzle: Str) -> Entry {
  database.read(request, state => own_entry(state, access.viewer_for(subscriber.caller), puzzle))
}

pub fn own_entry(state: State, viewer: Viewer, puzzle: Str) -> Entry {
  error.found(access.entry(state, viewer, puzzle, viewer.id))
}

// This needs no role, since many who ask have stopped subscribing.
fn withdraw(caller: SignedIn<Text>, request: Request, puzzle: Str) -> Response {
  database.write(request, caller, (state, tx) => {
    remove_own_entry(edit state, access.writer_for(tx), puzzle)

    // Otherwise a repeat of the request that made the entry would still show it.
    tx.withhold_stored_responses(tx.user_id)
    http.empty(204)
  })
}

fn remove_own_entry(edit state: State, viewer: Viewer, puzzle: Str) {
  // No role, deadline or draw stands in the way. With no entry, it's refused.
  claim if (old state.entries).row((puzzle, viewer.id))?.owner == viewer.id { succeeds }
  claim if (old state.entries).row((puzzle, viewer.id)) is none { fails }

  claim if succeeds { state.entries.row((puzzle, viewer.id)) is none }
  claim state.entries.differs_only_at(old state.entries, (puzzle, viewer.id))

  _ = own_entry(state, viewer, puzzle)
  state.entries.remove((puzzle, viewer.id))
}
