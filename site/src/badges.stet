// What's drawn over the alloy: the hand, and a mark for each fork and ending.
import shading { Quad, Rgba, Vec2, rgb, saturate, smoothstep, vec2 }
import ./camera { Camera, mold_width }
import ./casting { Casting, Mark }
import ./front { Hand }

const fork_color = rgb(0.02, 0.9, 0.62)
const ending_color = rgb(1, 0.06, 0.42)
const hand_color = rgb(1, 1, 1)

// A new fork or ending sends out a ripple for this many steps.
const ripple_steps: F32 = 50

// An outline, in pixels. `squareness` is 0.0 for a circle and 1.0 for a square.
pub data Badge { center: Vec2, radius: F32, stroke: F32, squareness: F32 = 0.0, color: Rgba }

pub fn all(cast: Casting, hand: Hand?, shows_marks: Bool, lens: Camera) -> List<Badge> {
  var badges = List<Badge>()
  unit = unit_of(lens)
  for mark in cast.marks {
    center = lens.to_window(vec2(F32(mark.column - cast.front.furnace), F32(mark.y)))
    age = F32(cast.steps - mark.step) / ripple_steps
    if age < 1 {
      badges.push(outline(mark, center, (3 + 15 * age.sqrt()) * unit, unit, 1 - age))
    }

    if shows_marks { badges.push(outline(mark, center, 6.5 * unit, unit, 1)) }
  }

  if hand is some(held) { add_hand(edit badges, held, lens) }
  badges
}

// The pixels in one unit of a badge's size. Badges shrink with the stripes, but grow more slowly.
fn unit_of(lens: Camera) -> F32 { min((lens.size.y / mold_width).sqrt(), 1) / lens.pixel }

// Forks are ringed and endings are boxed, much as a fingerprint examiner would chart them.
fn outline(mark: Mark, center: Vec2, radius: F32, stroke: F32, alpha: F32) -> Badge {
  is_fork = mark.fate == :splits
  Badge {
    center,
    radius: if is_fork { radius } else { radius * 0.85 },
    stroke: stroke * alpha,
    squareness: if is_fork { 0 } else { 1 },
    color: (if is_fork { fork_color } else { ending_color }).with_alpha(alpha),
  }
}

// The hand is a ring around a dot. It's drawn where it acts, which may be short of the pointer.
fn add_hand(edit badges: List<Badge>, hand: Hand, lens: Camera) {
  lead = hand.lead.clamp(-front.longest_lead, front.longest_lead)
  center = lens.to_window(vec2(F32(lead), F32(hand.y)))
  unit = unit_of(lens)
  badges.push(Badge { center, radius: 15 * unit, stroke: unit, color: hand_color.opaque() })
  badges.push(Badge { center, radius: 1.5 * unit, stroke: 2 * unit, color: hand_color.opaque() })
}

// A dark halo this many pixels wide keeps an outline clear against the stripes.
const halo: F32 = 2.5

pub fn Badge.quad(self) -> Quad { Quad.square(@center, @radius + @stroke + halo) }

pub fn Badge.color_at(self, at: Vec2) -> Rgba {
  offset = at - @center
  distance = offset.length() + (offset.max_abs_component() - offset.length()) * @squareness
  outside = (distance - @radius).abs() - @stroke
  line = saturate(0.5 - outside)
  (@color.rgb() * line).with_alpha(max(line, 0.6 * smoothstep(halo, 0, outside)) * @color.a)
}
