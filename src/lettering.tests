const bold = Font { size: 18, is_bold: true }

test "a word's width depends on its letters, its weight and its size" {
  expect ["WWW", "iii", "Zoe", "Zoë", "Zoe\u{308}", "山田"].map(word => bold.width(word))
    == [51, 15, 32, 32, 32, 36]
  expect Font { size: 36, is_bold: false }.width("iii") == 24
}

test "a name is only shortened if it doesn't fit, and never ends with a space" {
  expect [95, 94, 71, 51].map(room => bold.fit("Ada MOON", room))
    == ["Ada MOON", "Ada MO…", "Ada…", "Ad…"]
}

test "an accent stays with its letter" { expect bold.fit("Zoe\u{308}WW", 50) == "Zoe\u{308}…" }

type Room = Int where 18 <= it <= 300

test "any words are shortened to their own beginning" (words: Text, room: Room) {
  expect words.starts_with(bold.fit(words, room).trim_suffix("…"))
}
