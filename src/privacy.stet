// Proves that answers and entries make no difference to what an outsider is sent, or to how they're
// refused. Nothing calls this code. Its tests of who's an outsider mustn't use access.stet's, or
// one slip would change both.
import error
import server/http { SignedIn }
import server/private_rows { Private }
import ./access
import ./contest { Contest, Entry, Winner }
import ./draft { Draft }
import ./entries { Form }
import ./images
import ./magazine
import ./print
import ./puzzles
import ./roles { Role }
import ./state { State }

// Two drafts that a setter might have saved as one puzzle.
pub data Versions { puzzle: Text, setter: Text, one: Draft, other: Draft }

type Outcome<T> = replied(T) | refused(error.Error)

fn outcome<T>(reply: fn() -> T fails error.Error) -> Outcome<T> {
  :replied(reply() catch refusal { return :refused(refusal) })
}

// The stored data as it would be with each of the two drafts.
fn Versions.saved_in(self, state: State) -> (State, State) {
  claim access.stored_draft(result.0, @puzzle) == @one
  claim access.stored_draft(result.1, @puzzle) == @other

  var with_one = copy state, with_other = copy state
  with_one.puzzles.put(@puzzle, Private(@setter, @one))
  with_other.puzzles.put(@puzzle, Private(@setter, @other))
  (with_one, with_other)
}

// GET /magazine/:id, for any issue but a released one that has the puzzle's solution.
pub fn edition_hides_answers(
  state: State,
  versions: Versions,
  caller: SignedIn<Text>,
  id: Str,
) -> ProofOnly<Bool> fails nothing {
  proved require print.differ_only_in_answers(versions.one, versions.other)
  claim result

  if state.issues.get(id) is some(issue)
      and issue.released_at is not none
      and issue.solutions.any(solution => solution.puzzle == versions.puzzle) {
    return proof_only(true)
  }

  proof print.blank_is_free_of_answers(versions.one, versions.other)
  (with_one, with_other) = versions.saved_in(state)
  viewer = access.viewer_for(caller)
  first = outcome(() => magazine.edition(with_one, viewer, id))
  second = outcome(() => magazine.edition(with_other, viewer, id))
  if first is :replied(a) and second is :replied(b) {
    prove a.puzzles.size == b.puzzles.size and a.solutions.size == b.solutions.size
  }

  proof_only(identical(first, second))
}

// GET /magazine/puzzles/:puzzle/images/:name.
pub fn printed_image_hides_answers(
  state: State,
  versions: Versions,
  caller: SignedIn<Text>,
  puzzle: Str,
  position: Str,
) -> ProofOnly<Bool> fails nothing {
  proved require print.differ_only_in_answers(versions.one, versions.other)
  claim result

  // The route sees the draft only through its blank.
  proof print.blank_is_free_of_answers(versions.one, versions.other)
  (with_one, with_other) = versions.saved_in(state)
  viewer = access.viewer_for(caller)
  first = outcome(() => images.printed_image(with_one, viewer, puzzle, position))
  second = outcome(() => images.printed_image(with_other, viewer, puzzle, position))
  proof_only(identical(first, second))
}

// GET /puzzles/:id, for anyone but the puzzle's setter and the editors, however the drafts differ.
pub fn report_hides_draft(
  state: State,
  versions: Versions,
  caller: SignedIn<Text>,
  id: Str,
) -> ProofOnly<Bool> fails nothing {
  claim result

  is_its_setter = caller.id == versions.setter and caller.role == Role.setter.rank
  if is_its_setter or caller.role >= Role.editor.rank { return proof_only(true) }
  (with_one, with_other) = versions.saved_in(state)
  viewer = access.viewer_for(caller)
  first = outcome(() => puzzles.report_for(with_one, viewer, id))
  second = outcome(() => puzzles.report_for(with_other, viewer, id))
  proof_only(identical(first, second))
}

// PUT /magazine/puzzles/:puzzle/entry, so a reader can't tell whether their entry is right.
pub fn entering_hides_answers(
  state: State,
  versions: Versions,
  caller: SignedIn<Text>,
  contest: Contest,
  form: Form,
  now: Moment,
) -> ProofOnly<Bool> fails nothing {
  proved require print.differ_only_in_answers(versions.one, versions.other)
  claim result

  proof print.blank_is_free_of_answers(versions.one, versions.other)
  (with_one, with_other) = versions.saved_in(state)
  viewer = access.viewer_for(caller)
  first = outcome(() => entries.accepted_entry(with_one, viewer, contest, form, now))
  second = outcome(() => entries.accepted_entry(with_other, viewer, contest, form, now))
  proof_only(identical(first, second))
}

// GET /magazine/puzzles/:puzzle/entry, before and after someone else enters.
pub fn own_entry_hides_others(
  edit state: State,
  caller: SignedIn<Text>,
  asked: Str,
  puzzle: Str,
  entry: Private<Entry>,
) -> ProofOnly<Bool> fails nothing {
  claim result

  if entry.owner == caller.id { return proof_only(true) }
  viewer = access.viewer_for(caller)
  first = outcome(() => entries.own_entry(state, viewer, asked))
  state.entries.put((puzzle, entry.owner), entry)
  second = outcome(() => entries.own_entry(state, viewer, asked))
  proof_only(identical(first, second))
}

// GET /magazine/:id, before and after any entry is sent or withdrawn. The same goes for a draw or a
// change of a winner, unless the issue is released and has that puzzle's solution.
pub fn edition_hides_entries(
  edit state: State,
  caller: SignedIn<Text>,
  id: Str,
  puzzle: Str,
  entry: Private<Entry>,
  is_withdrawn: Bool,
  winners: Private<List<Winner>>,
) -> ProofOnly<Bool> fails nothing {
  claim result

  viewer = access.viewer_for(caller)
  first = outcome(() => magazine.edition(state, viewer, id))

  state.entries.put((puzzle, entry.owner), entry)
  if is_withdrawn { state.entries.remove((puzzle, entry.owner)) }
  prints_them = state.issues.get(id) is some(issue)
    and issue.released_at is not none
    and issue.solutions.any(solution => solution.puzzle == puzzle)
  if not prints_them { state.winners.put(puzzle, winners) }

  second = outcome(() => magazine.edition(state, viewer, id))
  if first is :replied(a) and second is :replied(b) {
    prove a.puzzles.size == b.puzzles.size and a.solutions.size == b.solutions.size
  }

  proof_only(identical(first, second))
}
