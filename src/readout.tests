test "a thousand values need only each digit of each cell" {
  var counter = Readout(:plain, "0")
  for n in 0..1000 { counter.set(n, "{n}") }
  svg = counter.render(100, 0, 10, Playback { finish: 1000, speed: 1.0 }).xml()
  expect svg.count("<text") == 10 + 10 + 9
}

test "every character of an estimate is styled as one" {
  var gap = Readout(:plain)
  gap.set(0, "~+1.5")
  gap.set(10, "+1.5")
  svg = gap.render(100, 0, 10, Playback { finish: 1000, speed: 1.0 }).xml()
  expect (svg.count("class='estimate'"), svg.count("class='plain'")) == (5, 4)
}
