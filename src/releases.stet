// The route by which an editor releases an issue, and all that can stop one.
import error
import json { Json }
import server/http { Request, Response }
import server/private_rows { Private }
import server/verbs { Verbs }
import ./access { Editor, Viewer }
import ./contest { Winner }
import ./draft { Draft }
import ./issue { Issue }
import ./issue_search { Protected }
import ./planning { conflict_reply }
import ./state { database, State }

pub fn add_routes(edit router: http.Router<Text>) {
  // This searches the issue as its warnings do, and `allow` may have to list many long phrases.
  limits = http.Options { time_limit: 120s, cpu: 3s, memory: 1 << 30, max_body: 2 << 20 }
  router.with(limits, group => group.write("POST /issues/:id/release", release))
}

data Releasing is Json { allow: List<Text> = [] }

fn release(
  editor: Editor,
  request: Request,
  id: Str,
  body: http.Body,
  releasing: http.Later<Releasing>,
) -> Response {
  // Other writes wait for a change, so the long search comes first. Refusing is left to the write,
  // which has to answer a repeated request as it did the first.
  (viewer, now) = (access.viewer_for(editor.caller), Clock.now())
  earlier: PrizeSearch? = database.read(request, state => {
    issue = ready_issue(state, viewer, id, now) catch _ { return none }
    search_for_prizes(state, viewer, id, issue, now)
  })

  database.write(request, editor.caller, (state, tx) => {
    writer = access.writer_for(tx)
    issue = ready_issue(state, writer, id, tx.now) catch NotDrawn { puzzles } {
      return conflict_reply("not_drawn", "Draw these puzzles' winners first: {puzzles.join(", ")}.")
    }

    sent = if body.bytes.is_empty() { Releasing {} } else { releasing.read() }
    allowed = Set.of(sent.allow)
    found = search_for_prizes(state, writer, id, issue, tx.now, earlier)
    refused = found.words.filter(words => not allowed.has(words))
    if not refused.is_empty() {
      return conflict_reply(
        "prize_in_print",
        "The issue prints prize phrases that weren't allowed: {refused.join(", ")}.",
      )
    }

    planning.save(edit state, tx, id, Issue { ..issue, released_at: tx.now })
  })
}

// This refusal names puzzles, which an `error.Error` can't.
data NotDrawn { puzzles: List<Text> }

// Returns the issue if nothing but a prize giveaway could now stop its release.
fn ready_issue(state: State, viewer: Viewer, id: Str, now: Moment) -> Issue {
  issue = planning.issue_to_change(state, id)
  if now < issue.planned_at {
    fail error.conflict("The issue isn't due until {issue.planned_at}.", code: "not_due")
  }

  if issue.puzzles.is_empty() and issue.solutions.is_empty() {
    fail error.conflict("The issue has nothing in it.", code: "empty")
  }

  for solution in issue.solutions { planning.check_not_held(state, issue, solution, now) }

  solved = issue.solutions.map(solution => copy solution.puzzle)
  undrawn = solved.filter(puzzle => is_awaiting_draw(state, viewer, puzzle))
  if not undrawn.is_empty() { fail NotDrawn { puzzles: undrawn } }
  issue
}

// Whether the puzzle has a contest with a right entry, and no draw.
fn is_awaiting_draw(state: State, viewer: Viewer, puzzle: Str) -> Bool {
  if state.winners.has(puzzle) { return false }

  // A puzzle with no prize has no entries, and has to stop here, or `count_right` would panic.
  if state.entries.count_under(puzzle) == 0 { return false }
  state.count_right(puzzle, access.puzzle(state, viewer, puzzle).draft) > 0
}

// All that a search reads and that can still change. What's released can't, and that includes the
// puzzle and the issue of any solution that's free to go out now.
data Basis {
  issue: Issue,
  protected: List<Protected>,
  unreleased: List<Private<Draft>>,
  winners: List<Private<List<Winner>>?>,
}

fn basis_of(state: State, id: Str, issue: Issue, now: Moment) -> Basis {
  protected = issue_search.protected_puzzles(state, id, issue, now)
  unreleased =
    protected.filter(it => not it.is_released).filter_map(it => state.puzzles.get(it.puzzle))
  winners = issue.solutions.map(solution => state.winners.get(solution.puzzle))
  Basis { issue, protected, unreleased, winners }
}

// The `words` of the prize giveaways of an issue that's otherwise ready for release.
data PrizeSearch { words: List<Text>, basis: Basis }

// Returns `earlier` without searching, if nothing that it read has changed.
fn search_for_prizes(
  state: State,
  viewer: Viewer,
  id: Str,
  issue: Issue,
  now: Moment,
  earlier: PrizeSearch? = none,
) -> PrizeSearch {
  basis = basis_of(state, id, issue, now)
  if earlier is some(done) and done.basis == basis {
    return PrizeSearch { words: done.words, basis }
  }

  found = issue_search.prize_giveaways(state, viewer, id, issue, now)
  PrizeSearch { words: found.map(giveaway => giveaway.words), basis }
}
