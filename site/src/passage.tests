import ./samples { creek }

test "a release shrinks in each stretch, and the rest is shared at the inlet" {
  passage = follow(creek(), 200, 1100)
  expect passage.flows == [1100, 900, 680]
  expect passage.ledger == Ledger { released: 1100, lost: 420, wetland: 190, downstream: 490 }
}

test "a gentle release flows past the wetland" {
  expect follow(creek(), 200, 500).ledger == Ledger { released: 500, lost: 252, downstream: 248 }
}

test "a trickle is all lost on the way" {
  passage = follow(creek(), 200, 150)
  expect passage.flows == [150, 45, 0]
  expect passage.ledger == Ledger { released: 150, lost: 150 }
}
