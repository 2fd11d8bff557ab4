test "neighbors stroke at different rates, and slow motion slows the arms" {
  index = each(0..16)
  expect cycle_ms(index, 1.0) != cycle_ms(index + 1, 1.0)
  expect cycle_ms(index, 0.5) == 2 * cycle_ms(index, 1.0)
}
