// A number that changes often, such as the clock or a gap. Like a scoreboard, it switches each
// character by itself, so it needs a few dozen elements however many values it shows.
import markup
import ./animation { Playback, Timeline, timeline }
import ./drawing { Style }

type Cell = blank | lit(Char, Style)

// The cells run from right to left.
pub type Readout { style: Style, cells: List<Timeline<Cell>> }

pub fn Readout.new(style: Style, initial: Str = "") -> Readout {
  cells = initial.char_list().reversed().map(character => timeline(Cell.lit(character, style)))
  Readout { style, cells }
}

// A text that begins with ~ is styled as an estimate.
pub fn Readout.set(edit self, time: Int, text: Str) {
  style: Style = if text.starts_with("~") { :estimate } else { @style }
  characters = text.char_list().reversed()
  while @cells.size < characters.size { @cells.push(timeline(Cell.blank)) }
  for at in 0..@cells.size {
    @cells[at].set(
      time,
      if characters.get(at) is some(character) { :lit(character, style) } else { :blank },
    )
  }
}

// `pitch` is the width of a cell.
pub fn Readout.render(self, right: Int, y: Int, pitch: Int, playback: Playback) -> Html {
  var view: Html = ""
  for at, changes in @cells {
    x = right - at * pitch - pitch / 2
    view.add(playback.show(changes, cell => match cell {
      :lit(character, style) => drawing.text(x, y, "{character}", style, :middle)
      :blank => ""
    }))
  }

  view
}
