// `Random.below` gives each number the same chance, so `pick` is fair if every run of numbers that
// it can get leads to a different result, and every result can be reached.
test "each way to fill the places comes from exactly one run of random numbers" {
  (size, count) = (each(1..=5), each(1..=6))
  readers = List.filled_by(size, i => "{i}")
  choices = List.filled_by(min(size, count), place => size - place)
  var ways = 1, seen = Set<List<Text>>()
  for choice in choices { ways *= choice }
  for way in 0..ways {
    var rest = way
    for choice in choices {
      Random.below.answer_next(rest % choice)
      rest /= choice
    }

    picked = pick(readers, count)
    expect Random.below.calls.last_items(choices.size).map(call => call.args.n) == choices
    expect Set.of(picked).size == picked.size and picked.size == choices.size
    expect picked.all(reader => readers.has(reader))
    seen.add(picked)
  }

  expect seen.size == ways and Random.below.calls.size == ways * choices.size
}
