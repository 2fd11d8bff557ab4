// The result and the splits as plain text.
import printf
import unicode { Align }
import ./race { Race }

pub fn render(race: Race) -> Text {
  legend = "~ estimated, and never counted   ! doubtful, but used as recorded\n"
  [heading(race), results_table(race), splits_table(race), legend].join("\n")
}

fn heading(race: Race) -> Text {
  var lines: List<Text> = [race.title, race.subtitle()]
  if race.record_caption() is some(caption) { lines.push(caption) }
  lines.map(line => "{printf.replace_control_chars(line)}\n").join("")
}

fn results_table(race: Race) -> Text {
  var order = List.filled_by(race.lanes.size, lane => lane)
  order.sort_by(lane => (race.outcomes[lane]?.place else Int.max_value()))

  var rows: List<List<Text>> = [["Place", "Name", "Heat", "Time", "Gap"]]
  for index in order {
    lane = race.lanes[index]
    (place, gap): (Text, Text) = match race.outcomes[index] {
      some(outcome) => ("{outcome.place}", outcome.gap_label())
      none => ("-", "")
    }

    time = lane.label(lane.last_wall())
    rows.push([place, lane.entry.name, lane.entry.heat, time, gap, race.remark(index)])
  }

  unicode.format_table(rows, [:right, :left, :left, :right, :right])
}

fn splits_table(race: Race) -> Text {
  var rows: List<List<Text>> = [["Wall"]]
  for lane in race.lanes { rows[0].push(lane.entry.name) }
  for wall in 0..race.event.lengths {
    rows.push([race.event.wall_name(wall)] + race.lanes.map(lane => lane.label(wall)))
  }

  unicode.format_table(rows, List.filled(race.lanes.size + 1, Align.right))
}
