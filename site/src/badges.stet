// What's drawn over the alloy: the hand, the test lines, and a mark for each fork and ending.
import shading { Quad, Rgb, Rgba, Vec2, rgb, saturate, smoothstep, vec2 }
import ./camera { Camera, mold_width }
import ./casting { Casting, Mark }
import ./front { Hand }
import ./gauge { Line, Point }
import ./notebook { Entry }
import ./sight { Sight }

const fork_color = rgb(0.02, 0.9, 0.62)
const ending_color = rgb(1, 0.06, 0.42)
const hand_color = rgb(1, 1, 1)
const line_color = rgb(0.06, 0.45, 1)
const chosen_line_color = rgb(1, 0.85, 0.02)

// A new fork or ending sends out a ripple for this many steps.
const ripple_steps: F32 = 50

// An outline, in pixels. `squareness` is 0.0 for a circle and 1.0 for a square. It's drawn out by
// `reach` to each side of its center, so one with no radius is a dash.
pub data Badge {
  center: Vec2,
  reach: Vec2 = Vec2.zero(),
  radius: F32,
  stroke: F32,
  squareness: F32 = 0.0,
  color: Rgba,
}

pub fn all(cast: Casting, hand: Hand?, shows_marks: Bool, lens: Camera) -> List<Badge> {
  var badges = List<Badge>()
  unit = unit_of(lens)
  for mark in cast.marks {
    center = lens.to_window(vec2(F32(mark.column - cast.front.furnace), F32(mark.y)))
    age = F32(cast.steps - mark.step) / ripple_steps
    if age < 1 {
      badges.push(outline(mark, center, (3 + 15 * age.sqrt()) * unit, unit, 1 - age))
    }

    if shows_marks { badges.push(outline(mark, center, 6.5 * unit, unit, 1)) }
  }

  if hand is some(held) { add_hand(edit badges, held, lens) }
  badges
}

// The pixels in one unit of a badge's size. Badges shrink with the stripes, but grow more slowly.
fn unit_of(lens: Camera) -> F32 { min((lens.size.y / mold_width).sqrt(), 1) / lens.pixel }

// Forks are ringed and endings are boxed, much as a fingerprint examiner would chart them.
fn outline(mark: Mark, center: Vec2, radius: F32, stroke: F32, alpha: F32) -> Badge {
  is_fork = mark.fate == :splits
  Badge {
    center,
    radius: if is_fork { radius } else { radius * 0.85 },
    stroke: stroke * alpha,
    squareness: if is_fork { 0 } else { 1 },
    color: (if is_fork { fork_color } else { ending_color }).with_alpha(alpha),
  }
}

// The hand is a ring around a dot. It's drawn where it acts, which may be short of the pointer.
fn add_hand(edit badges: List<Badge>, hand: Hand, lens: Camera) {
  lead = hand.lead.clamp(-front.longest_lead, front.longest_lead)
  center = lens.to_window(vec2(F32(lead), F32(hand.y)))
  unit = unit_of(lens)
  badges.push(Badge { center, radius: 15 * unit, stroke: unit, color: hand_color.opaque() })
  badges.push(Badge { center, radius: 1.5 * unit, stroke: 2 * unit, color: hand_color.opaque() })
}

// `draft` is a line that's still being laid.
pub fn test_lines(entries: [Entry], chosen: Int?, draft: Line?, seen: Sight) -> List<Badge> {
  var badges = List<Badge>(), on_top = List<Badge>()
  for entry in entries {
    if entry.line.is_forgotten(seen.oldest) { continue }
    if entry.number == chosen {
      add_line(edit on_top, entry.line, entry.reading.edges, chosen_line_color, seen)
    } else {
      add_line(edit badges, entry.line, entry.reading.edges, line_color, seen)
    }
  }

  if draft is some(line) { add_line(edit on_top, line, [], hand_color, seen) }
  badges + on_top
}

fn add_line(edit badges: List<Badge>, line: Line, edges: [Point], color: Rgb, seen: Sight) {
  unit = unit_of(seen.lens)
  pieces = seen.lens.line_to_window(seen.place_of(line.from), seen.place_of(line.to))
  tick = (pieces[0].1 - pieces[0].0).normalize_or_zero().rotate(vec2(0, 1)) * max(5 * unit, 6)
  for edge in edges {
    badges.push(dash(seen.lens.to_window(seen.place_of(edge)), tick, max(0.7 * unit, 0.8), color))
  }

  for (from, to) in pieces {
    badges.push(dash((from + to) / 2, (to - from) / 2, max(0.7 * unit, 1), color))
  }
}

fn dash(center: Vec2, reach: Vec2, stroke: F32, color: Rgb) -> Badge {
  Badge { center, reach, radius: 0, stroke, color: color.opaque() }
}

// A dark halo this many pixels wide keeps an outline clear against the stripes.
const halo: F32 = 2.5

pub fn Badge.quad(self) -> Quad {
  margin = @radius + @stroke + halo
  if @reach == Vec2.zero() { return Quad.square(@center, margin) }
  Quad.stroke(@center - @reach, @center + @reach, margin)
}

pub fn Badge.color_at(self, at: Vec2) -> Rgba {
  along = (at - @center).dot(@reach) / max(@reach.dot(@reach), 1e-6)
  offset = at - @center - @reach * along.clamp(-1, 1)
  distance = offset.length() + (offset.max_abs_component() - offset.length()) * @squareness
  outside = (distance - @radius).abs() - @stroke
  line = saturate(0.5 - outside)
  (@color.rgb() * line).with_alpha(max(line, 0.6 * smoothstep(halo, 0, outside)) * @color.a)
}
