import ./tokens { Place }

fn set_of(parents: [List<Size>]) -> ClaimSet {
  var set = ClaimSet()
  for at, alternatives in parents {
    place = Place { line: at + 1, column: 1 }
    set.add(Claim { number: at + 1, place, end: place, mentions: [], facts: [] }, alternatives)
  }

  set
}

test "each chain that ends differently is an outcome, and no sibling is read" {
  diamond = set_of([[], [0], [0], [0], [1, 3]])
  outcomes = diamond.follow(4, 0, (digits, next) => digits * 10 + next.number)
  expect outcomes
    == [Outcome { state: 125, chain: [0, 1, 4] }, Outcome { state: 145, chain: [0, 3, 4] }]
}

test "chains that end alike are merged, however many there are" {
  any_preceding = set_of(List.filled_by(80, at => List.filled_by(at, parent => Size(parent))))
  lengths = any_preceding.follow(79, 0, (length, _) => length + 1)
  expect lengths.map(outcome => outcome.state).sorted() == List.filled_by(79, at => at + 2)
  expect lengths.all(outcome => outcome.chain.size == outcome.state)
}
