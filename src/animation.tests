// With its pauses, this lasts 20 s.
const playback = Playback { finish: 1050, speed: 1.0 }

test "a move rests through both pauses" {
  svg = playback.move(
    :x,
    [Keyframe { time: 0, value: 10.0 }, Keyframe { time: 1050, value: 20.5, haste: 0 }],
    "",
  ).xml()
  expect svg.starts_with("<g transform='translate(10 0)'>")
  expect svg.contains("dur='20s'")
  expect svg.contains("keyTimes='0;0.075;0.6;1' values='10 0;10 0;20.5 0;20.5 0'")
  expect svg.contains(";0.3333 0 0.6667 0.3333;")
}

test "speed shortens the race and not the pauses" {
  expect Playback { finish: 6000, speed: 4.0 }.toggle(true, [], "").xml().contains("dur='24.5s'")
}

test "a caption that comes back is drawn once" {
  var captions = timeline<Text>("a")
  captions.set(50, "a")
  captions.set(350, "b")
  captions.set(850, "a")
  svg = playback.show(captions, text => "<text>{text}</text>").xml()
  expect svg.count("<text>a") == 1
  expect svg.contains("keyTimes='0;0.25;0.5' values='1;0;1'")
}
