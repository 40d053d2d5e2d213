// Tests of puzzles whose filled grids are equal.
import server/scenarios
import ./draft { Draft }
import ./samples { boat, readme_boat }
import ./scenes { add_issue, add_puzzle, add_to_issue, publisher, try_release, with_server }

with scenarios

fn plain_boat() -> Draft { Draft { ..boat(), title: "Ekan" } }

test "a copy with no prize can't be placed while the contest is open" {
  with_server(() => {
    eva = publisher()
    (first, second) = (add_issue(eva, "2027-03-01"), add_issue(eva, "2027-03-01"))
    _ = add_to_issue(eva, first, readme_boat())
    expect try_release(eva, first).status() == 200
    refused = eva.put("{second}/puzzles/{add_puzzle(eva, plain_boat())}", `{}`)
    expect refused.status() == 409 and refused.text_at("error") == "same_grid"
  })
}
