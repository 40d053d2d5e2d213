// What readers send to a contest.
import json { Json }
import ./wording { Line }

// `phrase` has only letters, as a grid spells them. An entry isn't marked as it's taken, so nothing
// that its reader gets can depend on whether it's right.
pub data Entry is Json { phrase: Text, name: Line, town: Line, contact: Line, entered_at: Moment }
