// Who may do what. Handlers look inside a private row only through these functions.
import error
import server/http
import server/private_rows { Private }
import server/saved_state { Tx }
import server/verbs
import ./contest { Entry, PrintedWinner, Winner }
import ./draft { Draft }
import ./issue { Issue }
import ./print { Blank, Solved }
import ./roles { Role }
import ./state { Image, State }

// A handler's first parameter. The numbers are the ranks in roles.stet.
pub type Subscriber = verbs.HasRole<Text, 1>
pub type Setter = verbs.HasRole<Text, 2>
pub type Editor = verbs.HasRole<Text, 3>

// Who is asking. Handlers can't make one up, or test its role themselves.
pub check Viewer { pub readonly id: Text, rank: Int }

pub fn viewer_for(caller: http.SignedIn<Text>) -> Viewer {
  claim result.id == caller.id and result.rank == caller.role

  Viewer { id: caller.id, rank: caller.role }
}

// Who a change is for.
pub fn writer_for(tx: Tx) -> Viewer {
  claim result.id == tx.user_id and result.rank == tx.role

  Viewer { id: tx.user_id, rank: tx.role }
}

pub fn Viewer.sees_every_puzzle(self) -> Bool { @rank >= Role.editor.rank }

// A draft has its answers, so this returns none for anyone but its setter and the editors.
pub fn read_draft(viewer: Viewer, stored: Private<Draft>) -> Draft? {
  claim if result is not none {
    viewer.rank >= Role.editor.rank
      or (viewer.rank == Role.setter.rank and viewer.id == stored.owner)
  }

  if viewer.rank < Role.setter.rank { return none }
  stored.read(
    private_rows.read_as(if viewer.sees_every_puzzle() { stored.owner } else { viewer.id })
  )
}

pub data Puzzle { setter: Text, draft: Draft }

// Another setter's puzzle gets 404, as if it didn't exist.
pub fn puzzle(state: State, viewer: Viewer, id: Str) -> Puzzle {
  stored = error.found(state.puzzles.get(id))
  Puzzle { setter: stored.owner, draft: error.found(read_draft(viewer, stored)) }
}

// A subscriber's right to read one issue.
pub type Released { pub readonly issue: Issue }
  claim @issue.is_released()

// An issue that's still being planned gets 404, even for an editor.
pub fn released_issue(state: State, viewer: Viewer, id: Str) -> Released {
  claim succeeds
    == (viewer.rank >= Role.subscriber.rank and state.issues.row(id)?.released_at is not none)
  claim if succeeds { state.issues.row(id) == result.issue }

  if viewer.rank < Role.subscriber.rank { fail error.forbidden() }
  issue = error.found(state.issues.get(id))
  if not issue.is_released() { fail error.not_found() }
  Released { issue }
}

pub spec fn stored_draft(state: State, puzzle: Text) -> Draft? {
  stored = try state.puzzles.row(puzzle)
  stored.read(private_rows.read_as(stored.owner))
}

// Only the three functions below call this, and each gives out just the part that's printed.
fn open_for_print(state: State, puzzle: Str) -> Draft {
  stored = state.puzzles.get(puzzle) else panic("a puzzle that's in an issue exists")
  stored.read(private_rows.read_as(stored.owner)) else panic("a row can be read as its owner")
}

pub fn Released.blank(self, state: State, puzzle: Str) -> Blank {
  claim succeeds == @issue.puzzles.any(placement => placement.puzzle == puzzle)
  claim if succeeds {
    stored_draft(state, puzzle) is some(draft) and result == print.blank(draft)
  }

  _ = error.found(@issue.placement(puzzle))
  print.blank(open_for_print(state, puzzle))
}

// `position` is a picture's `image` in the blank, so an upload that no picture uses can't be had.
pub fn Released.image(self, state: State, puzzle: Str, position: Str) -> Image {
  claim if succeeds { @issue.puzzles.any(placement => placement.puzzle == puzzle) }

  index =
    error.found(@blank(state, puzzle).pictures.find_where(picture => picture.image == position))
  name =
    open_for_print(state, puzzle).pictures[index].image else panic("its blank has an image there")
  state.images.get((puzzle, name)) else panic("a placed puzzle has its images")
}

pub fn Released.solved(self, state: State, puzzle: Str) -> Solved {
  claim succeeds == @issue.solutions.any(solution => solution.puzzle == puzzle)
  claim if succeeds {
    stored_draft(state, puzzle) is some(draft) and result == print.solved(draft)
  }

  _ = error.found(@issue.solutions.find_where(solution => solution.puzzle == puzzle))
  print.solved(open_for_print(state, puzzle))
}

// A puzzle's setter knows its answers, even after losing that role.
pub fn may_enter(state: State, viewer: Viewer, puzzle: Str) -> Bool {
  viewer.rank == Role.subscriber.rank and state.puzzles.get(puzzle)?.owner != viewer.id
}

// Returns none for anyone but the entry's reader and the editors.
pub fn entry(state: State, viewer: Viewer, puzzle: Str, reader: Str) -> Entry? {
  claim if result is not none {
    viewer.rank >= Role.editor.rank or state.entries.row((puzzle, reader))?.owner == viewer.id
  }

  stored = try state.entries.get((puzzle, reader))
  stored.read(
    private_rows.read_as(if viewer.rank >= Role.editor.rank { stored.owner } else { viewer.id })
  )
}

pub spec fn stored_winners(state: State, puzzle: Text) -> List<Winner>? {
  stored = try state.winners.row(puzzle)
  stored.read(private_rows.read_as(stored.owner))
}

// They're in the order of their places, and there are none before the draw.
pub fn winners(state: State, viewer: Viewer, puzzle: Str) -> List<Winner> {
  claim succeeds == (viewer.rank >= Role.editor.rank)
  claim if succeeds { result == (stored_winners(state, puzzle) else []) }

  if viewer.rank < Role.editor.rank { fail error.forbidden() }
  open_winners(state, puzzle) else []
}

// Whether these are the contest's winners, each with their own place, name and town.
pub spec fn are_winners_of(state: State, puzzle: Text, printed: List<PrintedWinner>?) -> Bool {
  drawn = stored_winners(state, puzzle) else return printed is none
  printed is some(shown) and shown.size == drawn.size and every i, one in shown {
    one.place == i + 1 and one.name == drawn[i].name and one.town == drawn[i].town
  }
}

// Returns none if the puzzle has no contest, or it wasn't drawn.
pub fn Released.winners(self, state: State, puzzle: Str) -> List<PrintedWinner>? {
  claim succeeds == @issue.solutions.any(solution => solution.puzzle == puzzle)
  claim if succeeds { are_winners_of(state, puzzle, result) }

  _ = error.found(@issue.solutions.find_where(solution => solution.puzzle == puzzle))
  contest.printed(try open_winners(state, puzzle))
}

fn open_winners(state: State, puzzle: Str) -> List<Winner>? {
  stored = try state.winners.get(puzzle)
  stored.read(private_rows.read_as(stored.owner))
}
