// Draws a swimmer from above, facing right. The parts that all lanes share are in artwork.svg.
import markup
import ./animation { Speed, morph }
import ./event { Stroke }

// From the middle of a swimmer to their fingertips.
pub const reach = 29

pub type Pose = at_wall | underwater | swimming(Stroke)

pub fn draw(pose: Pose, lane_index: Int, speed: Speed) -> Html {
  match pose {
    :at_wall => "<use href='#streamline'/>"
    :underwater => "<use href='#streamline' opacity='0.65'/>"
    :swimming(stroke) => {
      face: Html = if stroke is :backstroke { "<use href='#face'/>" } else { "" }
      "<use href='#wake'/>{limbs(stroke, cycle_ms(lane_index, speed))}<use href='#body'/>{face}"
    }
  }
}

// Each lane has its own rhythm, or they'd look like synchronized swimmers. Beyond double speed,
// the arms would only be a blur.
fn cycle_ms(lane_index: Int, speed: Speed) -> Int {
  lifelike = 1150 + lane_index * 3 % 8 * 41
  (F64(lifelike) / min(speed, 2.0)).round().to_int() else panic("the speed is above zero")
}

fn limbs(stroke: Stroke, cycle: Int) -> Html {
  match stroke {
    :freestyle | :backstroke => "<path d='M-12 -2L-27 -3M-12 2L-27 3'/>{morph(crawl_arms(), cycle)}"
    :breaststroke => morph(breaststroke_limbs(), cycle)
    :butterfly => "<path d='M-12 -2L-27 -1M-12 2L-27 1'/>{morph(butterfly_arms(), cycle)}"
  }
}

fn crawl_arms() -> Literal {
  """
    M5 -5L16 -5L27 -3M5 5L-2 8L-11 7; M5 -5L9 -8L10 -5M5 5L4 14L11 10;
    M5 -5L-2 -8L-11 -7M5 5L16 5L27 3; M5 -5L4 -14L11 -10M5 5L9 8L10 5;
    M5 -5L16 -5L27 -3M5 5L-2 8L-11 7
    """
}

fn breaststroke_limbs() -> Literal {
  """
    M5 -5L15 -4L27 0M5 5L15 4L27 0M-12 -2L-19 -2L-27 -1M-12 2L-19 2L-27 1;
    M5 -5L12 -11L20 -15M5 5L12 11L20 15M-12 -2L-19 -2L-27 -1M-12 2L-19 2L-27 1;
    M5 -5L8 -9L16 -2M5 5L8 9L16 2M-12 -2L-16 -8L-21 -11M-12 2L-16 8L-21 11;
    M5 -5L15 -4L27 0M5 5L15 4L27 0M-12 -2L-19 -2L-27 -1M-12 2L-19 2L-27 1
    """
}

fn butterfly_arms() -> Literal {
  """
    M5 -5L16 -6L27 -5M5 5L16 6L27 5; M5 -5L-2 -7L-11 -7M5 5L-2 7L-11 7;
    M5 -5L6 -13L9 -20M5 5L6 13L9 20; M5 -5L16 -6L27 -5M5 5L16 6L27 5
    """
}
