// A contest, what readers send to it, and how its winners are picked.
import json { Json }
import ./wording { Line }

// A puzzle with a prize, once its issue is released.
pub data Contest { puzzle: Text, issue: Text, closes_at: Moment }

// `phrase` has only letters, as a grid spells them. An entry isn't marked as it's taken, so nothing
// that its reader gets can depend on whether it's right.
pub data Entry is Json { phrase: Text, name: Line, town: Line, contact: Line, entered_at: Moment }

// `name` and `town` are for print. They start as the entry's, and an editor can change them.
pub data Winner { reader: Text, name: Line, town: Line }

pub fn has_same_readers(a: [Winner], b: [Winner]) -> Bool {
  a.size == b.size and every i in 0..a.size { a[i].reader == b[i].reader }
}

pub data PrintedWinner { place: Int, name: Text, town: Text }

pub fn printed(winners: [Winner]) -> List<PrintedWinner> {
  List.filled_by(winners.size, i => PrintedWinner {
    place: i + 1,
    name: winners[i].name,
    town: winners[i].town,
  })
}

pub type WinnerCount = Int where 1 <= it <= 100

// Gives each reader the same chance of each place.
pub fn pick(take readers: List<Text>, count: WinnerCount) -> List<Text> {
  claim result.size == min(count, (old readers).size)
  claim every reader: Text {
    result.count(it => it == reader) <= (old readers).count(it => it == reader)
  }

  var picked = List<Text>()
  while picked.size < count and not readers.is_empty() {
    invariant every reader: Text {
      picked.count(it => it == reader) + readers.count(it => it == reader)
        == (old readers).count(it => it == reader)
    }

    picked.push(readers.swap_remove(Random.below(readers.size)))
  }

  picked
}
