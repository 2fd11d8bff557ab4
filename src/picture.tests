import ./player { Display }
import ./report
import ./samples { fifty }
import ./sheet

test "an estimate is never drawn without its mark" {
  svg = render(fifty("swimmer Ada: ? 53"), 1.0)
  expect svg.contains("~25.00<") and not svg.contains("~53.00")
  expect svg.count("25.00<") == svg.count("~25.00<")
}

test "names can't break the picture" {
  svg = render(fifty("title </title>\nheat <i>\nswimmer <script>&\u{1}: 14 30"), 1.0)
  expect not svg.contains(each("<script>", "<i>", "\u{1}"))
  expect svg.count("</title>") == 1
  expect svg.contains("&lt;script&gt;&amp;")
}

test "the shortest race can be drawn at any speed" {
  expect render(fifty("swimmer Ada: 0.01 0.02"), each(0.1, 100.0)).ends_with("</svg>\n")
}

test "the record's line is marked where its splits are estimated" {
  expect not render(fifty("swimmer Ada: 14 30"), 1.0).contains("RECORD")
  expect render(fifty("swimmer Ada: 14 30\nrecord Ida: 29"), 1.0).contains("~RECORD")
  with_splits = render(fifty("swimmer Ada: 14 30\nrecord Ida: 13 29"), 1.0)
  expect with_splits.contains("RECORD") and not with_splits.contains("~RECORD")
}

test "the replay waits for a record that everyone beat" {
  expect render(fifty("swimmer Ada: 14 30\nrecord Ida: 50"), 1.0).contains("dur='59.5s'")
}

test "a relay's takeover is shown, and marked if it's doubtful" {
  team = "legs 2\nteam Rays\nswimmer Ada: 14\nswimmer Bo:"
  expect render(fifty("{team} +0.3 29"), 1.0).contains(">+0.30 Bo<")
  expect render(fifty("{team} -0.3 29"), 1.0).contains(">-0.30! Bo<")
  expect render(fifty("{team} 29"), 1.0).contains(">Bo<")
}

test "the clock never stops on an estimated finish" {
  race = fifty("swimmer Ada: 12.5 ?")
  display = Display(clock(race, Playback { finish: 2650, speed: 1.0 }).xml(), 1.0)
  expect [0, 1250, 2649, 2650].map(time => display.at(time).join(""))
    == ["0.0", "12.5", "26.4", "FINAL"]
}

test "names in capitals are shortened in the replay, and whole in the printed result" {
  race = Race(sheet.parse("""
    pool 25m
    lengths 4
    heat 1
    swimmer WOODWARD-MAWSON Emma: 14.20 30.45 47.00 ?
    swimmer ALEXANDRA MONTGOMERY-HOWARD: 13.91 30.42 47.42 1:04.00
    """))

  shown = each("WOODWARD-MAWS…", "WOODWARD-MAWSON Emma", "ALEXANDRA MONTGOMERY-HO…")
  expect render(race, 1.0).count(">{shown}<") == 1
  expect report.render(race).count("ALEXANDRA MONTGOMERY-HOWARD") == 2
}

test "a long remark keeps its word in the replay, and is whole in the printed result" {
  reason = "left the block before her teammate had touched"
  race = fifty("legs 2\nteam Rays\nswimmer Ada: 14\nswimmer Bo: 29 DQ {reason}")
  expect render(race, 1.0).contains(">DQ (Bo): left the block before her t…<")
  expect report.render(race).contains("DQ (Bo): {reason}\n")
}

test "a reason can't break the picture or send codes to the terminal" {
  race = fifty("swimmer Ada: 14 DNF <script>\u{1B}[8m")
  expect render(race, 1.0).contains(">DNF: &lt;script&gt;\u{FFFD}[8m<")
  expect report.render(race).contains("DNF: <script>\u{FFFD}[8m")
}
