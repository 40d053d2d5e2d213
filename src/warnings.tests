import server/scenarios
import ./samples { boat }
import ./scenes {
  add_issue, add_to_issue, member, publisher, try_postpone, try_release, with_server,
}

with scenarios

test "editors are warned of answers that a recent issue has, until the two are far enough apart" {
  with_server(() => {
    eva = publisher()
    (first, second) = (add_issue(eva, "2027-03-01"), add_issue(eva, "2027-05-29"))
    _ = add_to_issue(eva, first, boat())
    expect eva.get("{first}/warnings").int_at("repeats.size") == 0

    id = add_to_issue(eva, second, boat())
    expect try_release(eva, first).status() == 200
    warnings = eva.get("{second}/warnings")
    expect warnings.int_at("repeats.size") == 6 and warnings.text_at("repeats.0.answer") == "SÄTE"
    expect warnings.text_at("repeats.0.puzzles.0") == id
    expect "/issues/{warnings.text_at("repeats.0.other_issues.0")}" == first
    expect member("sam", "setter").get("{second}/warnings").status() == 403

    expect try_postpone(eva, second, "2027-05-31").status() == 200
    expect eva.get("{second}/warnings").int_at("repeats.size") == 0
  })
}
