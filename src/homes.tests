test "an estimate reads back as it was stored" (estimate: Estimate) {
  expect Columns("House 1", estimate).estimate() == estimate
}
