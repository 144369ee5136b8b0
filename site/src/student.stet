// A student, who works the front whenever nobody else is. She has no state, since a seed and the
// number of the step say what she's doing.
import shading { random, smoothstep }
import ./casting { Casting }
import ./front { Hand, usual_pull }
import ./mold

// She works in strokes, each of which eases from one pose to the next.
const stroke_steps = 400

// She lets go for one stroke in every so many, and lets the front straighten.
const strokes_per_rest = 7

pub data Pose { pull: F64, hand: Hand, is_holding: Bool }

pub fn pose(seed: u32, step: Size) -> Pose {
  stroke = step / stroke_steps
  (from, to) = (pose_before(seed, stroke), pose_before(seed, stroke + 1))
  eased = F64(smoothstep(0, F32(stroke_steps), F32(step % stroke_steps)))
  Pose {
    pull: from.pull + (to.pull - from.pull) * eased,
    hand: Hand {
      y: from.hand.y + (to.hand.y - from.hand.y) * eased,
      lead: from.hand.lead + (to.hand.lead - from.hand.lead) * eased,
    },
    is_holding: from.is_holding,
  }
}

// She visits each half of the mold in turn, which swings the stripes into arches, and she pulls
// the front forward more often than she holds it back.
fn pose_before(seed: u32, stroke: Size) -> Pose {
  key = Int(seed) + 4 * stroke
  side = if stroke % 2 == 0 { -1.0 } else { 1.0 }
  direction = if random(key) < 0.72 { 1.0 } else { -1.0 }
  Pose {
    pull: usual_pull * (F64(random(key + 1)) * 2.2 - 0.9).exp2(),
    hand: Hand {
      y: mold.width * (0.5 + side * (0.1 + 0.34 * F64(random(key + 2)))),
      lead: direction * (80.0 + 110.0 * F64(random(key + 3))),
    },
    is_holding: stroke % strokes_per_rest != strokes_per_rest - 1,
  }
}

pub fn Pose.grip(self) -> Hand? {
  if @is_holding { @hand } else { none }
}

// A casting that she has already worked on, so that the first picture is full of stripes.
pub fn head_start(seed: u32, columns: F64) -> Casting {
  var cast = Casting(seed)
  while cast.front.furnace < columns {
    now = pose(seed, cast.steps)
    cast.step(now.pull, now.grip())
  }

  cast
}
