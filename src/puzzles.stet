// The routes by which setters draft puzzles.
import error
import json { Json }
import server/http { Created, Reply, Request, Response }
import server/private_rows { Private }
import server/verbs { Verbs }
import ./access { Puzzle, Setter, Viewer }
import ./alphabet
import ./crossword
import ./draft { Draft }
import ./grid { Arrow, Square }
import ./paging { Page }
import ./state { database, State }

pub fn add_routes(edit router: http.Router<Text>) {
  router.read("GET /puzzles", list)
  router.read("GET /puzzles/:id", show)
  router.write("DELETE /puzzles/:id", delete)
  router.with(http.Options { max_body: 2 << 20 }, group => {
    // allow(mass-assignment): a Draft is all the setter's, and its owner is kept outside it.
    group.write("POST /puzzles", create)

    // allow(mass-assignment): as above.
    group.write("PUT /puzzles/:id", revise)
  })
}

pub data ProblemView { at: Square, code: Text, message: Text }
pub data AnswerView { at: Square, arrow: Arrow, answer: Text, squares: List<Square> }

// A draft, and what the checker makes of it.
pub data Report is Json {
  id: Text,
  setter: Text,
  is_sound: Bool,
  problems: List<ProblemView>,
  images: List<Text>,
  missing_images: List<Text>,
  grid: List<Text>,
  prize_phrase: Text?,
  answers: List<AnswerView>,
  draft: Draft,
}

fn report(state: State, id: Str, puzzle: Puzzle) -> Report {
  checked = crossword.check(puzzle.draft)
  problems = checked.problems.map(problem => {
    (code, message) = problem.fault.describe()
    ProblemView { at: problem.at, code, message }
  })

  answers = checked.answers.map(answer => AnswerView {
    at: answer.clue.at,
    arrow: answer.clue.arrow,
    answer: alphabet.text_of(answer.letters),
    squares: answer.path.map(step => step.square),
  })

  Report {
    id,
    setter: puzzle.setter,
    is_sound: checked.is_sound(),
    problems,
    images: state.images.all().under(id).keys().map(((_, name)) => copy name),
    missing_images: state.missing_images(id, puzzle.draft),
    grid: checked.filled_rows(),
    prize_phrase: checked.prize_phrase(),
    answers,
    draft: puzzle.draft,
  }
}

fn create(setter: Setter, request: Request, draft: Draft) -> Response {
  database.write(request, setter.caller, (state, tx) => {
    id = tx.new_id()
    state.puzzles.insert(id, Private(tx.user_id, draft))
    Created(report(state, id, Puzzle { setter: tx.user_id, draft })).respond()
  })
}

fn show(setter: Setter, request: Request, id: Str) -> Report {
  database.read(request, state => report_for(state, access.viewer_for(setter.caller), id))
}

pub fn report_for(state: State, viewer: Viewer, id: Str) -> Report {
  report(state, id, access.puzzle(state, viewer, id))
}

// What an editor has put in an issue is what gets printed, so it can't change behind their back.
pub fn puzzle_to_change(state: State, viewer: Viewer, id: Str) -> Puzzle {
  puzzle = access.puzzle(state, viewer, id)
  if state.issue_with(id) is not none {
    fail error.conflict("The puzzle is in an issue, so it can't change.", code: "placed")
  }

  puzzle
}

fn revise(setter: Setter, request: Request, id: Str, draft: Draft) -> Response {
  database.write(request, setter.caller, (state, tx) => {
    owner = puzzle_to_change(state, access.writer_for(tx), id).setter
    state.puzzles.put(id, Private(owner, draft))
    http.json_of(200, report(state, id, Puzzle { setter: owner, draft }))
  })
}

fn delete(setter: Setter, request: Request, id: Str) -> Response {
  database.write(request, setter.caller, (state, tx) => {
    _ = puzzle_to_change(state, access.writer_for(tx), id)
    state.puzzles.remove(id)
    _ = state.images.remove_range(:under(id))
    http.empty(204)
  })
}

data Summary { id: Text, setter: Text, title: Text, has_prize: Bool, issue: Text? }
data Summaries is Json { puzzles: List<Summary>, next: Text? }

fn summary(state: State, viewer: Viewer, id: Str, stored: Private<Draft>) -> Summary? {
  draft = try access.read_draft(viewer, stored)
  Summary {
    id,
    setter: stored.owner,
    title: draft.title,
    has_prize: draft.has_prize(),
    issue: state.issue_with(id),
  }
}

fn list(setter: Setter, request: Request, page: Page) -> Summaries {
  database.read(request, state => {
    viewer = access.viewer_for(setter.caller)
    found = if viewer.sees_every_puzzle() {
      state.puzzles.all()
        .page(page.from, page.limit, (id, stored) => summary(state, viewer, id, stored))
    } else {
      own = state.puzzles.all_with_key(it => it.setter, viewer.id)
      own.page(page.from, page.limit, (id, stored) => summary(state, viewer, id, stored))
    }

    Summaries { puzzles: found.items, next: found.next }
  })
}
