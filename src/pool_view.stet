// Draws the pool from above, with its top edge at y = 0. The race starts at the left.
import markup
import ./animation { Keyframe, Playback, Timeline, timeline }
import ./drawing { margin }
import ./event { Event, Pool }
import ./figure { Pose, reach }
import ./lane { Lane }
import ./motion { Crossing, Phase, Progress, whole }
import ./race { Race }

const left_wall = 310
const right_wall = 1170
const span = right_wall - left_wall
const lane_height = 48
const rim = 6
const time_offset = 14  // From a wall to the time beside it.

pub fn height(race: Race) -> Int { race.lanes.size * lane_height }

pub fn render(race: Race, playback: Playback) -> Html {
  var view = water(race.event.pool, race.lanes.size)
  for index, swim in race.lanes {
    var parts = nameplate(race, index, playback)
    if swim is some(lane) {
      parts.add(wall_times(lane, playback))
      parts.add(swimmer(race.event, lane, index, playback))
    }

    parts.add(ruling_sign(race, index, playback))
    view.add("<g class='lane' transform='translate(0 {middle_of(index)})'>{parts}</g>\n")
  }

  if race.record is some(record) { view.add(record_line(record, height(race), playback)) }
  view
}

fn middle_of(index: Int) -> Int { index * lane_height + lane_height / 2 }

fn water(pool: Pool, lane_count: Int) -> Html {
  depth = lane_count * lane_height
  var view: Html = """
    <rect x='{left_wall - rim}' y='{-rim}' width='{span + 2 * rim}' height='{depth + 2 * rim}'
      rx='4' fill='#cfe0ea'/>
    <rect x='{left_wall}' width='{span}' height='{depth}' fill='url(#water)' id='pool'/>
    <rect x='{left_wall}' width='{span}' height='{depth}' fill='url(#tiles)'/>
    """
  for index in 0..lane_count {
    floor_line = "M{left_wall + 60} {middle_of(index) - 10}v20m0 -10H{right_wall - 60}m0 -10v20"
    view.add("<path d='{floor_line}' fill='none' stroke='#083f68' stroke-width='5' opacity='0.5'/>")
    if index > 0 { view.add(rope(pool, index * lane_height)) }
  }

  view
}

// A rope is red for the 5 m next to each wall, which in a tiny pool is all of it.
fn rope(pool: Pool, y: Int) -> Html {
  red = (F64(span) * 5.0 / pool.meters()).to_int_clamped(0, span / 2)
  """
    <g stroke-width='3' stroke-dasharray='5 2'>
    <path d='M{left_wall + red} {y}H{right_wall - red}' stroke='#d9ecf7'/>
    <path d='M{left_wall} {y}h{red}M{right_wall} {y}h{-red}' stroke='#e8504f'/></g>
    """
}

// Below the name is its heat, or in a relay that was timed, who is in the water.
fn nameplate(race: Race, index: Int, playback: Playback) -> Html {
  x = margin + 32
  next_x = nameplate_limit(race.lanes[index])
  entry = race.entries[index]
  detail = if race.event.is_relay() and race.lanes[index] is some(lane) {
    leg_labels(race.event, lane)
  } else {
    timeline(entry.heat_label())
  }

  Html.join([
    drawing.badge(margin + 11, 0, index),
    drawing.name(x, if detail.initial.is_empty() { 5 } else { -2 }, entry.name, next_x, :strong),
    playback.show(detail, words => drawing.name(x, 14, words, next_x, :small)),
  ])
}

// Where a lane's widest time at the left wall begins, or the pool's rim if it has none.
fn nameplate_limit(swim: Lane?) -> Int {
  var limit = left_wall - rim
  lane = swim else return limit
  for wall in 0..lane.splits.size {
    if heads_right(wall) { continue }
    limit = min(limit, left_wall - time_offset - drawing.split_width(lane, wall))
  }

  limit
}

fn leg_labels(event: Event, lane: Lane) -> Timeline<Text> {
  var labels = timeline<Text>(lane.entry.legs[0].swimmer)
  for leg in 1..lane.entry.legs.size {
    labels.set(lane.splits[event.starting_wall_of(leg)].time, lane.leg_label(event, leg))
  }

  labels
}

// Each time appears beside its wall at the touch, and stays until the next touch.
fn wall_times(lane: Lane, playback: Playback) -> Html {
  var view: Html = ""
  for wall in 0..lane.splits.size {
    label = if heads_right(wall) {
      drawing.split(right_wall + time_offset, 5, lane, wall, :start)
    } else {
      drawing.split(left_wall - time_offset, 5, lane, wall, :end)
    }

    view.add(playback.toggle(false, lane.touch_and_next(wall), label))
  }

  view
}

fn swimmer(event: Event, lane: Lane, index: Int, playback: Playback) -> Html {
  pose = playback.show(poses(event, lane), current => figure.draw(current, index, playback.speed))
  outline: Html = """
    <rect x='{-reach}' y='-17' width='{2 * reach}' height='34' rx='17' stroke='#ffc53d'
      stroke-width='2' stroke-dasharray='4 5'/>
    """
  mark =
    playback.show(estimated_lengths(lane), is_estimate => if is_estimate { outline } else { "" })
  body: Html = """
    <g class='swimmer {drawing.cap_class(index)}' fill='none' stroke='#efc6a2' stroke-width='3.5'
      stroke-linecap='round' stroke-linejoin='round'>{pose}{mark}</g>
    """
  playback.move(:x, path(lane), playback.move(:facing, turns(lane), body))
}

// A DQ, DNF or DNS appears at the last touch, or is always there if the entry wasn't timed. It's in
// the middle of the pool, since by then the swimmer is resting at a wall.
fn ruling_sign(race: Race, index: Int, playback: Playback) -> Html {
  ruling = race.entries[index].ruling else return ""
  x = left_wall + span / 2
  sign: Html = """
    <rect class='sign' x='{x - 32}' y='-13' width='64' height='26' rx='5' fill='#c62f35'/>
    {drawing.text(x, 5, ruling.code.word, :strong, :middle)}
    """
  lane = race.lanes[index] else return sign
  playback.toggle(false, [lane.last_split().time], sign)
}

// The line is where the record holder's fingertips would be. Its arrow shows which way it's going,
// since it may be on another length than the swimmers.
fn record_line(record: Lane, depth: Int, playback: Playback) -> Html {
  line = playback.show(estimated_lengths(record), is_estimate => {
    tag = drawing.text(0, -12, if is_estimate { "~RECORD" } else { "RECORD" }, :badge, :middle)
    """
      <path class='record-line' d='M0 -8V{depth}' stroke='#ff8fd0' stroke-width='2.5'
        stroke-dasharray='9 {if is_estimate { 5 } else { 0 }}'/>
      <rect x='-36' y='-25' width='72' height='18' rx='4' fill='#ff8fd0'/>{tag}
      """
  })

  fingertips = turns(record).map(key => Keyframe { ..key, value: key.value * F64(reach) })
  arrow = playback.move(:facing, turns(record), "<path d='M39 -23l9 7l-9 7z' class='record'/>")
  playback.move(:x, path(record), playback.move(:x, fingertips, "{arrow}{line}"))
}

// True during each length that ends at an estimated time.
fn estimated_lengths(lane: Lane) -> Timeline<Bool> {
  var is_estimate = timeline(lane.splits[0].is_estimate)
  for wall in 0..lane.last_wall() {
    is_estimate.set(lane.splits[wall].time, lane.splits[wall + 1].is_estimate)
  }

  is_estimate
}

fn poses(event: Event, lane: Lane) -> Timeline<Pose> {
  var pose = timeline(Pose.at_wall)
  for length, crossing in lane.crossings {
    pose.set(crossing.glide.start, :underwater)
    pose.set(crossing.swim.start, :swimming(event.stroke_of(length)))
    pose.set(crossing.touches(), :at_wall)
  }

  pose
}

fn heads_right(length: Int) -> Bool { length % 2 == 0 }

// Where the middle of a swimmer is. At the end of a length, their fingertips are on the wall.
fn x_of(length: Int, progress: Int) -> F64 {
  from_wall = F64(reach) + F64((span - 2 * reach) * progress) / F64(whole)
  if heads_right(length) { F64(left_wall) + from_wall } else { F64(right_wall) - from_wall }
}

// Whether going from `a` to `b` keeps still or heads for the wall that ends this length.
spec fn is_onward(length: Int, a: F64, b: F64) -> Bool {
  if length % 2 == 0 { a <= b } else { a >= b }
}

// Where the middle of a swimmer is when their fingertips are on a wall.
spec fn touching(wall: Int) -> F64 {
  if wall % 2 == 0 { F64(right_wall - reach) } else { F64(left_wall + reach) }
}

proof fn x_follows_progress(length: Size, a: Progress, b: Progress) {
  claim if a <= b { is_onward(length, x_of(length, a), x_of(length, b)) }
  claim (x_of(length, b) == touching(length)) == (b == whole)
}

// The keys go onward in time and space from one wall, and reach the other only at the touch.
spec fn draws_length(keys: [Keyframe], lane: Lane, length: Int) -> Bool {
  split = lane.splits.get(length) else return false
  [first, .., last] = keys else return false
  first.time >= (lane.splits.get(length - 1)?.time else 0)
    and first.value == touching(length + 1)
    and last.time == split.time
    and last.value == touching(length)
    and every at in 1..keys.size {
      keys[at - 1].time <= keys[at].time
        and is_onward(length, keys[at - 1].value, keys[at].value)
        and keys[at - 1].value != touching(length)
    }
}

const keys_per_length = 4

fn path(lane: Lane) -> List<Keyframe> {
  claim result.size == keys_per_length * lane.splits.size
  claim every length in 0..lane.splits.size {
    draws_length(result[keys_per_length * length..keys_per_length * (length + 1)], lane, length)
  }

  var keys = List<Keyframe>()
  for length in 0..lane.crossings.size { keys.extend(path_along(lane, length)) }

  keys
}

fn path_along(lane: Lane, length: Size) -> [Keyframe; keys_per_length] {
  claim draws_length(result, lane, length)

  crossing = lane.crossings[length]
  [push, glide, swim] = crossing.phases()
  proof motion.never_drifts_backward(crossing, push.end, glide.end)
  proof x_follows_progress(length, crossing.progress(push.end), crossing.progress(glide.end))
  proof x_follows_progress(length, crossing.progress(glide.end), whole)
  [
    Keyframe { time: crossing.leaves(), value: x_of(length, 0) },
    end_of(push, crossing, length),
    end_of(glide, crossing, length),
    end_of(swim, crossing, length),
  ]
}

fn end_of(phase: Phase, crossing: Crossing, length: Int) -> Keyframe {
  Keyframe {
    time: phase.end,
    value: x_of(length, crossing.progress(phase.end)),
    haste: phase.haste,
  }
}

// Which way the swimmer faces, where 1 is right and -1 is left. They turn during the push.
fn turns(lane: Lane) -> List<Keyframe> {
  var keys = List<Keyframe>(), facing = 1.0
  for length, crossing in lane.crossings {
    keys.push(Keyframe { time: crossing.push.start, value: facing })
    facing = if heads_right(length) { 1.0 } else { -1.0 }
    keys.push(Keyframe { time: crossing.push.end, value: facing })
  }

  keys
}
