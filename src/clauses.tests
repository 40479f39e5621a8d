const a = Fact { variable: 0, value: true }
const b = Fact { variable: 1, value: true }

// One clause rules out each way to choose a and b.
const impossible: List<Clause> = [
  [a, b],
  [a, b.opposite()],
  [a.opposite(), b],
  [a.opposite(), b.opposite()],
]

test "a sound refutation is accepted" {
  expect is_refutation([[]], [:forced(0)])
  expect is_refutation([[a], [a.opposite()]], [:forced(0), :forced(1)])
  expect is_refutation(impossible, [:learned([a], [0, 1]), :forced(4), :forced(2), :forced(3)])
}

test "a refutation with a gap is rejected" {
  expect not is_refutation(impossible, [])
  expect not is_refutation(impossible, [:forced(0)])
  expect not is_refutation(impossible, [:forced(4)])
  expect not is_refutation(impossible, [:learned([a], [0]), :forced(4), :forced(2), :forced(3)])
  expect not is_refutation(impossible, [:learned([a], [0, 1]), :forced(4), :forced(2)])
  expect not is_refutation(impossible, [:learned([], [4]), :forced(4)])
}
