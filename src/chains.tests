fn dependencies_of(parents: [List<Size>]) -> Dependencies {
  var dependencies = Dependencies()
  for alternatives in parents { dependencies.add(alternatives) }
  dependencies
}

test "each chain that ends differently is an outcome, and no sibling is read" {
  diamond = dependencies_of([[], [0], [0], [0], [1, 3]])
  outcomes = diamond.follow(4, 0, (digits, at) => digits * 10 + at + 1)
  expect outcomes
    == [Outcome { state: 125, chain: [0, 1, 4] }, Outcome { state: 145, chain: [0, 3, 4] }]
}

test "chains that end alike are merged, however many there are" {
  any_preceding =
    dependencies_of(List.filled_by(80, at => List.filled_by(at, parent => Size(parent))))
  lengths = any_preceding.follow(79, 0, (length, _) => length + 1)
  expect lengths.map(outcome => outcome.state).sorted() == List.filled_by(79, at => at + 2)
  expect lengths.all(outcome => outcome.chain.size == outcome.state)
}
