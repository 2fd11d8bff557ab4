// Plays the text of an SVG as a browser would. It shares no code with what writes it.

// The value of the first attribute with this name.
fn attribute(svg: Str, name: Str) -> Text {
  rest = svg.cut_text(" {name}='").1 else panic("there's no such attribute")
  rest.cut('\'').0
}

fn number(text: Str) -> F64 { text.to_float() else panic("it isn't a number") }

fn groups(svg: Str, name: Str) -> List<List<F64>> {
  attribute(svg, name).split(';').map(group => group.words().map(word => number(word)))
}

// The first animation's key times, in hundredths on the race's clock.
fn key_times(svg: Str, speed: F64) -> List<Int> {
  seconds = number(attribute(svg, "dur").trim_suffix("s"))
  groups(svg, "keyTimes").map(share => {
    time = (share[0] * seconds - 1.5) * speed * 100.0
    if (time - time.round()).abs() > 0.1 { panic("a key is more than a millisecond out") }
    time.round().to_int() else panic("it's finite")
  })
}

// Any speed that the command allows, in tenths.
pub type Tenths = Int where 1 <= it <= 1000

pub type Track { times: List<Int>, values: List<List<F64>>, splines: List<List<F64>> }

// Reads the first animated transform.
pub fn Track.new(svg: Str, speed: F64) -> Track {
  element = svg.cut_text("<animateTransform").1 else panic("nothing moves")
  Track {
    times: key_times(element, speed),
    values: groups(element, "values"),
    splines: groups(element, "keySplines"),
  }
}

// `axis` is 0 for x and 1 for y.
pub fn Track.at(self, time: Int, axis: Int) -> F64 {
  next = @times.find_where(key => key > time) else panic("the replay is over")
  (from, to) = (@values[next - 1][axis], @values[next][axis])
  share = F64(time - @times[next - 1]) / F64(@times[next] - @times[next - 1])
  from + (to - from) * ease(@splines[next - 1], share)
}

fn ease(spline: [F64], x: F64) -> F64 {
  var low = 0.0, high = 1.0
  for _ in 0..40 {
    middle = (low + high) / 2.0
    if bezier(spline[0], spline[2], middle) <= x { low = middle } else { high = middle }
  }

  bezier(spline[1], spline[3], low)
}

fn bezier(a: F64, b: F64, t: F64) -> F64 {
  3.0 * t * (1.0 - t) * (a * (1.0 - t) + b * t) + t * t * t
}

// A text that's switched on and off.
type Caption { x: F64, words: Text, times: List<Int>, is_lit: List<Bool> }
pub type Display { captions: List<Caption> }

pub fn Display.new(svg: Str, speed: F64) -> Display {
  var captions = List<Caption>()
  for rest in svg.split_text("<g opacity=").list()[1..] {
    group = rest.cut_text("</g>").0
    for text in group.split_text("<text").list()[1..] {
      captions.push(Caption {
        x: number(attribute(text, "x")),
        words: text.cut('<').0.cut('>').1 else panic("the tag isn't closed"),
        times: key_times(group, speed),
        is_lit: groups(group, "values").map(opacity => opacity[0] == 1.0),
      })
    }
  }

  Display { captions: captions.sorted_by(caption => caption.x) }
}

// The texts that can be seen, from left to right.
pub fn Display.at(self, time: Int) -> List<Text> {
  @captions.filter_map(caption => {
    if caption.is_lit[caption.times.count(key => key <= time) - 1] {
      some(caption.words)
    } else {
      none
    }
  })
}
