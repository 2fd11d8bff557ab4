import server/scenarios { CommandResult, run_command }
import ../main { with_sheet }
import ../samples { relay_lane }

test "an early or sleepy takeover is doubted, and a slower teammate isn't" {
  expect relay_lane("14 30, {each("-0.03", "+2")} 55 83").doubts.is_empty()
  expect relay_lane("14 30, +2.01 45 61").doubts[0].message == "waited 2.01 on the block"
  early = relay_lane("14 30, -0.04 44 60")
  expect early.doubts[0].message == "left 0.04 before the touch"
  expect early.label(2) == "44.00"
}

test "a long takeover before a missed wall is doubted, and not refused" with scenarios {
  team = "team Rays\nswimmer Ada: 14.00 30.00\nswimmer Bo: +20.00 ? 1:05"
  with_sheet("pool 25m\nlengths 4\nlegs 2\n{team}", () => {
    expect run_command("sheet -o saved")
      == CommandResult { stderr: "race-replay: line 6: check Bo: waited 20.00 on the block\n" }
  })
}
