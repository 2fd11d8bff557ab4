// Lays out the whole animated SVG.
import markup
import ./animation { Playback, Speed }
import ./board_view
import ./drawing { margin, width }
import ./pool_view
import ./race { Race }
import ./readout { Readout }
import ./standings
import ./stopwatch

const artwork: Html = embed "artwork.svg"
const pool_top = 116
const clock_pitch = 20
const final_width = 110  // The word FINAL, which replaces the clock.

pub fn render(race: Race, speed: Speed) -> Text {
  // If everyone beats the record, its line is the last thing to finish.
  finish = max(race.last_touch(), race.record?.last_split().time else 0)
  playback = Playback { finish, speed }
  board_top = pool_top + pool_view.height(race) + 26
  legend_top = board_top + board_view.height(race) + 26
  height = legend_top + 22
  svg: Html = """
    <svg xmlns='http://www.w3.org/2000/svg' viewBox='0 0 {width} {height}' style='background: #0c1c2b'>
    <title>{race.title}: {race.subtitle()}</title>
    {artwork}
    <rect width='{width}' height='{height}' fill='#0c1c2b'/>
    {heading(race)}
    <g id='clock'>{clock(race, playback)}</g>
    <g transform='translate(0 {pool_top})'>{pool_view.render(race, playback)}</g>
    <g transform='translate(0 {board_top})'>{board_view.render(race, playback)}</g>
    {legend(legend_top)}
    </svg>

    """
  svg.xml()
}

fn heading(race: Race) -> Html {
  digits_width = stopwatch.format_tenths(race.last_touch()).size * clock_pitch
  clock_left = width - margin - max(digits_width, final_width)
  Html.join([
    drawing.name(margin, 46, race.title, clock_left, :title),
    drawing.text(margin, 72, race.subtitle(), :quiet),
    drawing.name(440, 72, race.record_caption() else "", clock_left, :record),
  ])
}

// The clock goes out at the last touch. If it stopped there, it could show an unmarked estimate.
fn clock(race: Race, playback: Playback) -> Html {
  end = race.last_touch()
  var digits = Readout(:clock, stopwatch.format_tenths(0))
  for time in standings.moments(race) {
    digits.set(time, if time < end { stopwatch.format_tenths(time) } else { "" })
  }

  Html.join([
    digits.render(width - margin, 54, clock_pitch, playback),
    playback.toggle(false, [end], drawing.text(width - margin, 54, "FINAL", :clock, :end)),
  ])
}

fn legend(y: Int) -> Html {
  Html.join([
    drawing.text(margin, y, "~ or dashed outline: estimated, and never counted", :estimate),
    drawing.text(410, y, "! doubtful, but used as recorded", :doubtful),
    drawing.text(
      width - margin,
      y,
      "Everything between the walls is a reconstruction.",
      :quiet,
      :end,
    ),
  ])
}
