// An issue as its editors see it.
import error
import json { Json }
import ./access { Viewer }
import ./state { State }

pub data PlannedPuzzle { id: Text, title: Text, entry_days: Int?, closes_at: Moment? }

pub data Plan {
  id: Text,
  title: Text,
  planned_at: Moment,
  released_at: Moment?,
  puzzles: List<PlannedPuzzle>,
}

pub Plan is Json

pub fn of(state: State, viewer: Viewer, id: Str, now: Moment) -> Plan {
  issue = error.found(state.issues.get(id))
  puzzles = issue.puzzles.map(placement => PlannedPuzzle {
    id: placement.puzzle,
    title: access.puzzle(state, viewer, placement.puzzle).draft.title,
    entry_days: placement.entry_days,
    closes_at: issue.closing_time(placement, now),
  })

  Plan {
    id,
    title: issue.title,
    planned_at: issue.planned_at,
    released_at: issue.released_at,
    puzzles,
  }
}
