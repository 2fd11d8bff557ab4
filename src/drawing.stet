// What the parts of the picture have in common. Styles are classes in artwork.svg.
import markup
import unicode
import ./doubts { blames }
import ./lane { Lane }

pub const width = 1280
pub const margin = 28

pub type Style =
  | plain
  | title
  | clock
  | strong
  | quiet
  | small
  | estimate
  | doubtful
  | record
  | badge

pub type Anchor = start | middle | end

pub fn text(x: Int, y: Int, words: Str, style: Style = :plain, anchor: Anchor = :start) -> Html {
  "<text x='{x}' y='{y}' class='{style}' text-anchor='{anchor}'>{words}</text>"
}

// Draws the coach's own words, shortened if they'd run into something else.
pub fn name(x: Int, y: Int, words: Str, columns: Int, style: Style) -> Html {
  text(x, y, unicode.truncate(words, columns), style)
}

const cap_colors = 8

pub fn cap_class(lane: Int) -> Text { "cap{lane % cap_colors}" }

// A lane's number, on its swimmer's color.
pub fn badge(x: Int, y: Int, lane: Int) -> Html {
  number = text(x, y + 4, "{lane + 1}", :badge, :middle)
  "<circle cx='{x}' cy='{y}' r='11' class='{cap_class(lane)}' fill='currentColor'/>{number}"
}

pub fn split_style(lane: Lane, wall: Size) -> Style {
  claim (result is :estimate) == (lane.entry.times[wall] is none)
  claim (result is :doubtful) == blames(lane.doubts, wall)

  if lane.splits[wall].is_estimate { return :estimate }
  if lane.is_doubted(wall) { :doubtful } else { :plain }
}

// Every wall's time in the picture is drawn here, so none can miss its mark.
pub fn split(x: Int, y: Int, lane: Lane, wall: Int, anchor: Anchor) -> Html {
  text(x, y, lane.label(wall), split_style(lane, wall), anchor)
}
