// Draws the live standings, with their top edge at y = 0. Each lane has a row, which slides up and
// down as places change.
import markup
import ./animation { Keyframe, Playback }
import ./drawing { margin, width }
import ./event { Event }
import ./lane { Lane }
import ./race { Race }
import ./readout { Readout }
import ./standings

const heading_height = 22
const row_height = 32
const baseline = 20
const slide_seconds = 0.3

// Where each column is.
const place_right = margin + 40
const name_left = margin + 90
const heat_left = 390
const strip_left = 510
const strip_width = 270
const wall_right = 860
const time_right = 960
const gap_right = 1070
const remark_left = 1094
const ruling_left = 984  // A DQ, DNF or DNS has no gap, so its remark takes that column too.

pub fn height(race: Race) -> Int { heading_height + race.lanes.size * row_height }

// What changes in a lane's row. `moves` has each time that it changes position, and where it goes.
type Row { moves: List<Keyframe>, place: Readout, gap: Readout }

pub fn render(race: Race, playback: Playback) -> Html {
  var view = headings()
  for index, row in follow(race) {
    keys = slides(row.moves, playback.race_time(slide_seconds))
    view.add(playback.move(:y, keys, draw_row(race, index, row, playback)))
  }

  view
}

fn headings() -> Html {
  Html.join([
    drawing.text(place_right + 4, 12, "PLACE", :small, :end),
    drawing.text(name_left, 12, "NAME", :small),
    drawing.text(strip_left, 12, "LENGTHS", :small),
    drawing.text(wall_right, 12, "WALL", :small, :end),
    drawing.text(time_right, 12, "TIME", :small, :end),
    drawing.text(gap_right, 12, "GAP", :small, :end),
  ])
}

fn top_of(position: Int) -> F64 { F64(heading_height + position * row_height) }

// Runs through the race, and returns each lane's row.
fn follow(race: Race) -> List<Row> {
  blank = Row { moves: [], place: Readout(:strong), gap: Readout(:plain) }
  var rows = List.filled(race.lanes.size, blank)
  for time in standings.moments(race) {
    for position, standing in standings.at(race, time) {
      edit row = rows[standing.index]
      value = top_of(position)
      if row.moves.last()?.value != value { row.moves.push(Keyframe { time, value }) }
      row.place.set(time, standing.status.place_label())
      row.gap.set(time, standing.status.gap_label())
    }
  }

  rows
}

// Turns each move into a slide, which is hurried if the next one is due.
fn slides(moves: [Keyframe], duration: Int) -> List<Keyframe> {
  var keys: List<Keyframe> = [moves[0]]
  for at in 1..moves.size {
    move = moves[at]
    var end = move.time + duration
    if moves.get(at + 1) is some(next) { end = min(end, next.time) }
    keys.push(Keyframe { time: move.time, value: moves[at - 1].value })
    keys.push(Keyframe { time: end, value: move.value })
  }

  keys
}

fn draw_row(race: Race, index: Int, row: Row, playback: Playback) -> Html {
  entry = race.entries[index]
  after_name = if entry.heat.is_empty() { strip_left } else { heat_left }
  times: Html = if race.lanes[index] is some(lane) { walls(race.event, lane, playback) } else { "" }
  """
    <g class='row'>
    <rect x='{margin}' width='{width - 2 * margin}' height='{row_height - 3}' rx='5' fill='#16304a'/>
    <g class='place'>{row.place.render(place_right, baseline, 9, playback)}</g>
    {drawing.badge(name_left - 22, baseline - 5, index)}
    {drawing.name(name_left, baseline, entry.name, after_name, :strong)}
    {drawing.name(heat_left, baseline, entry.heat_label(), strip_left, :small)}
    <rect x='{strip_left}' y='10' width='{strip_width}' height='9' fill='#0c1c2b'/>
    {times}
    <g class='gap'>{row.gap.render(gap_right, baseline, 9, playback)}</g>
    {remark(race, index, playback)}
    </g>
    """
}

// A remark appears at the finish, or is always there if the entry wasn't timed.
fn remark(race: Race, index: Int, playback: Playback) -> Html {
  text = remark_text(race, index)
  lane = race.lanes[index] else return text
  playback.toggle(false, [lane.last_split().time], text)
}

fn remark_text(race: Race, index: Int) -> Html {
  words = race.remark(index)
  if race.entries[index].ruling is not none {
    return drawing.name(ruling_left, baseline, words, width - margin, :strong)
  }

  style: drawing.Style = match race.lanes[index] {
    some(lane) => if lane.last_split().is_estimate { :estimate } else { :record }
    none => :quiet
  }

  drawing.text(remark_left, baseline, words, style)
}

// A block in the strip for each wall that's been touched, and the latest wall's distance and time.
fn walls(event: Event, lane: Lane, playback: Playback) -> Html {
  pitch = F64(strip_width) / F64(event.lengths)
  block_width = (pitch - min(pitch / 4.0, 3.0)).to_fixed(2)
  var view: Html = ""
  for wall, split in lane.splits {
    x = (F64(strip_left) + F64(wall) * pitch).to_fixed(2)
    style = drawing.split_style(lane, wall)
    block: Html =
      "<rect x='{x}' y='10' width='{block_width}' height='9' fill='#3aa7dc' class='{style}'/>"
    view.add(playback.toggle(false, [split.time], block))

    latest = Html.join([
      drawing.text(wall_right, baseline, event.wall_name(wall), :quiet, :end),
      drawing.split(time_right, baseline, lane, wall, :end),
    ])
    view.add(playback.toggle(false, lane.touch_and_next(wall), latest))
  }

  view
}
