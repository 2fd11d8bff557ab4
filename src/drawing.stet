// What the parts of the picture have in common. Styles are classes in artwork.svg.
import markup
import ./doubts { blames }
import ./lane { Lane }
import ./lettering { Font }

pub const width = 1280
pub const margin = 28

pub type Style =
  | plain
  | title
  | clock
  | strong
  | quiet
  | small
  | estimate
  | doubtful
  | record
  | badge

pub type Anchor = start | middle | end

pub fn text(x: Int, y: Int, words: Str, style: Style = :plain, anchor: Anchor = :start) -> Html {
  "<text x='{x}' y='{y}' class='{style}' text-anchor='{anchor}'>{words}</text>"
}

// These have to agree with artwork.svg.
table font(style: Style) -> Font {
  :title                                   => Font { size: 26, is_bold: true }
  :clock                                   => Font { size: 36, is_bold: true }
  :strong or :doubtful                     => Font { size: 15, is_bold: true }
  :plain or :quiet or :estimate or :record => Font { size: 15, is_bold: false }
  :small                                   => Font { size: 12, is_bold: false }
  :badge                                   => Font { size: 12, is_bold: true }
}

// Holds a text to its measured width, even if the viewer's font is wider.
fn measured_text(x: Int, y: Int, words: Str, style: Style, anchor: Anchor) -> Html {
  """
    <text x='{x}' y='{y}' class='{style}' text-anchor='{anchor}'
      textLength='{font(style).width(words)}' lengthAdjust='spacingAndGlyphs'>{words}</text>
    """
}

const clear_space = 8

// Draws the coach's own words, shortened if they'd come close to whatever begins at `next_x`.
pub fn name(x: Int, y: Int, words: Str, next_x: Int, style: Style) -> Html {
  measured_text(x, y, font(style).fit(words, next_x - clear_space - x), style, :start)
}

const cap_colors = 8

pub fn cap_class(lane_index: Int) -> Text { "cap{lane_index % cap_colors}" }

// A lane's number, on its swimmer's color.
pub fn badge(x: Int, y: Int, lane_index: Int) -> Html {
  number = text(x, y + 4, "{lane_index + 1}", :badge, :middle)
  "<circle cx='{x}' cy='{y}' r='11' class='{cap_class(lane_index)}' fill='currentColor'/>{number}"
}

pub fn split_style(lane: Lane, wall: Size) -> Style {
  claim (result is :estimate) == (lane.entry.times[wall] is none)
  claim (result is :doubtful) == blames(lane.doubts, wall)

  if lane.splits[wall].is_estimate { return :estimate }
  if lane.is_doubted(wall) { :doubtful } else { :plain }
}

// Every wall's time in the picture is drawn here, so none can miss its mark.
pub fn split(x: Int, y: Int, lane: Lane, wall: Int, anchor: Anchor) -> Html {
  measured_text(x, y, lane.label(wall), split_style(lane, wall), anchor)
}

pub fn split_width(lane: Lane, wall: Int) -> Int {
  font(split_style(lane, wall)).width(lane.label(wall))
}
