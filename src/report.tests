import server/scenarios { CommandResult, run_command }
import ./main { heats, with_sheet }
import ./printout
import ./samples { Meet }
import ./sheet
import ./stopwatch

test "names the record and who broke it" with scenarios {
  with_sheet("{heats}\nrecord Ida, 2019: 1:03", () => {
    output = run_command("sheet --results").stdout
    expect output.lines()[2] == "Club record 1:03.00, Ida, 2019"
    expect printout.rows(output)[0] == "1 Cy 2 1:02.00 new club record"
    expect printout.rows(output)[3] == "- Bo 1 ~58.00 finish not timed"
  })
}

test "a record is broken by the winner alone, and others are inside it or equal it" with scenarios {
  text = """
    title Sprint night
    pool 25yd
    lengths 2
    stroke butterfly
    record Otters, 2019: 14.00 30.00
    heat 1
    swimmer Maya: 14.00 30.00
    swimmer Zoe: 13.80 29.60
    heat Final
    swimmer Tom: 13.60 29.10
    swimmer Ida: 14.05 30.01
    """
  stdout = """
    Sprint night
    50 yd butterfly, 25 yd pool
    Club record 30.00, Otters, 2019

    Place  Name  Heat    Time    Gap
        1  Tom   Final  29.10         new club record
        2  Zoe   1      29.60  +0.50  inside the old record
        3  Maya  1      30.00  +0.90  equals the record
        4  Ida   Final  30.01  +0.91

     Wall   Maya    Zoe    Tom    Ida
    25 yd  14.00  13.80  13.60  14.05
    50 yd  30.00  29.60  29.10  30.01

    {printout.legend}
    """
  with_sheet(text, () => {
    expect run_command("sheet --results") == CommandResult { stdout }
  })
}

test "the heading gives the pool's size as it was entered" with scenarios {
  with_sheet("pool 12.5m\nlengths 2\nswimmer Ada: 7 15", () => {
    expect run_command("sheet --results").stdout.lines()[1] == "25 m freestyle, 12.5 m pool"
  })
}

test "any pool's size can be read back from the heading" (meet: Meet) {
  named = meet.race().subtitle().split_text(", ").list()[1].trim_suffix(" pool")
  expect sheet.parse("pool {named}\nlengths 1\nswimmer Ada: 15").event.pool == meet.pool
}

test "any sound sheet is accepted, and its recorded times are printed unchanged" (meet: Meet) {
  columns = printout.columns(render(meet.race()))
  for index, team in meet.teams {
    cells = columns[index]
    times = team.times(meet.event())
    is_timed = team.is_timed(meet.event())
    expect cells[times.size..].all(cell => cell == "-")
    for wall, time in times {
      expect (cells[wall] == "?") == not is_timed
      expect cells[wall].starts_with("~") == (time is none and is_timed)
      expect stopwatch.parse(cells[wall].trim_suffix("!")) == time
    }
  }
}
