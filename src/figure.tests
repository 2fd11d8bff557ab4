test "neighbors stroke at different rates, and slow motion slows the arms" {
  lane = each(0..16)
  expect cycle_ms(lane, 1.0) != cycle_ms(lane + 1, 1.0)
  expect cycle_ms(lane, 0.5) == 2 * cycle_ms(lane, 1.0)
}
