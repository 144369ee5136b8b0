// What happens at the tip of a stripe: how hungry it gets, how long it has been thin, and how it
// jostles with its neighbors.
import ./front { Front, stretch }
import ./melt { Melt, depth }
import ./mold { Lane, Solid, between_lanes, from_ticks, span, ticks_per_lane }
import ./stripes { Stripe, crowded, top_of }

// A tip's starvation times its spacing, at the spacing that suits it. Both grow with its width, and
// starvation grows with speed too, so a faster front is comfortable with finer stripes.
const comfortable_strain = 0.55
const greatest_hunger = 3.5

// Hunger follows the liquid with a lag of about this many columns.
const memory = 50.0

// `top` is the tick at which the stripe begins.
pub data Tip { stripe: Stripe, top: Size }

pub fn all(stripes: [Stripe]) -> List<Tip> {
  claim result.size == stripes.size
  claim every index in 0..stripes.size {
    identical(result[index].stripe, stripes[index]) and result[index].top == top_of(stripes, index)
  }

  var tips = List<Tip>(), top = 0
  for stripe in stripes {
    tips.push(Tip { stripe, top })
    top += stripe.width
  }

  tips
}

pub fn Tip.bottom(self) -> Int { @top + @stripe.width }

// The range of lanes whose middles it covers. Every lane belongs to just one tip.
pub fn Tip.own_lanes(self) -> (Int, Int) {
  claim @stripe.is_thin() or result.0 < result.1

  half = ticks_per_lane / 2
  ((@top - half).ceil_div(ticks_per_lane), (@bottom() - half).ceil_div(ticks_per_lane))
}

// A wall acts as a mirror, so a stripe that touches one is half of a stripe that's twice as wide.
// This gives the edges and the middle of that whole stripe, reflected back into the mold.
fn Tip.landmarks(self) -> (Int, Int, Int) {
  if @top == 0 { return (@bottom(), 0, @bottom()) }
  if @bottom() == span { return (@top, span, @top) }
  (@top, @top + @stripe.width / 2, @bottom())
}

pub fn Tip.middle(self) -> Int { @landmarks().1 }

// The tip's whole width, measured along the front.
fn Tip.spacing(self, front: Front) -> F64 {
  (top, middle, bottom) = @landmarks()
  from_ticks((middle - top).abs() + (bottom - middle).abs()) * stretch(front.slope_at(middle))
}

// How far a tick is from the nearer edge, not counting a wall. It's negative in a silver stripe.
pub fn Tip.inset_at(self, tick: Int) -> F64 {
  from_top = if @top == 0 { span } else { tick - @top }
  from_bottom = if @bottom() == span { span } else { @bottom() - tick }
  from_ticks(min(from_top, from_bottom)) * (if @stripe.solid == :copper { 1.0 } else { -1.0 })
}

// ## Hunger and thinness

// How much less of a solid's own ingredient the liquid has at this tick than an even mix has.
fn shortage(melt: Melt, solid: Solid, tick: Int) -> F64 {
  excess_copper = between_lanes(tick, lane => melt.excess_copper(lane, 0))
  if solid == :silver { excess_copper } else { -excess_copper }
}

// A stripe's edges are fed by what its neighbors reject. This is how much worse off its middle is.
fn Tip.starvation(self, melt: Melt) -> F64 {
  (top, middle, bottom) = @landmarks()
  at_edges = shortage(melt, @stripe.solid, top) + shortage(melt, @stripe.solid, bottom)
  shortage(melt, @stripe.solid, middle) - at_edges / 2.0
}

// The stripe's hunger after the front's latest step.
pub fn Tip.next_hunger(self, melt: Melt, front: Front) -> F64 {
  felt = (@starvation(melt) * @spacing(front) / comfortable_strain).clamp(0.0, greatest_hunger)
  grown = front.advance_at(@middle()) / stretch(front.slope_at(@middle()))
  @stripe.hunger + (felt - @stripe.hunger) * grown / memory
}

// How long the stripe has been thin, after the front's latest step.
pub fn Tip.next_thin_for(self, front: Front) -> Int {
  if @stripe.is_thin() {
    @stripe.thin_for + mold.to_ticks(front.advance_at(@middle()))
  } else {
    0
  }
}

spec fn touches(tip: Tip, lane: Lane) -> Bool {
  tip.top - 2 * ticks_per_lane <= lane * ticks_per_lane <= tip.bottom() + ticks_per_lane
}

// Two castings have the same liquid and front in the lanes that a tip touches, whatever the rest
// have.
spec fn looks_alike(tip: Tip, melt: Melt, front: Front, melt_2: Melt, front_2: Front) -> Bool {
  every lane: Lane {
    if touches(tip, lane) {
      melt.cells[lane * depth] == melt_2.cells[lane * depth]
        and identical(front.advance[lane], front_2.advance[lane])
        and identical(front.slope(lane), front_2.slope(lane))
    }
  }
}

// Nothing matters to a tip's hunger but the liquid and the front in the lanes that it touches.
pub proof fn hunger_is_local(tip: Tip, melt: Melt, front: Front, melt_2: Melt, front_2: Front) {
  require looks_alike(tip, melt, front, melt_2, front_2)
  require tip.bottom() <= span
  claim identical(tip.next_hunger(melt, front), tip.next_hunger(melt_2, front_2))
}

// The same goes for how long it has been thin.
pub proof fn thinness_is_local(tip: Tip, melt: Melt, front: Front, melt_2: Melt, front_2: Front) {
  require looks_alike(tip, melt, front, melt_2, front_2)
  require tip.bottom() <= span
  claim tip.next_thin_for(front) == tip.next_thin_for(front_2)
}

// ## Jostling

// How hard a tip pushes its edges outward. A narrow one pushes harder than a wide one, which evens
// out the spacing. But a crowded tip is too sharply curved to keep up, and its push collapses.
fn Tip.push(self, front: Front) -> F64 {
  health = min(@stripe.hunger / crowded, 1.0).powi(8) + 1e-9
  @stripe.vigor * health / (@spacing(front) + 2.0)
}

// How many ticks the edge between two tips moved toward the lower one in the front's latest step.
// An edge grows at right angles to the front, so stripes fan out over a bulge and crowd into a
// hollow. It also leans away from the tip that pushes harder, or that has more to feed on.
pub fn edge_shift(upper: Tip, lower: Tip, melt: Melt, front: Front) -> Int {
  (down, up) = (upper.push(front), lower.push(front))
  lean = 1.6 * (down - up) / (down + up) - 2.0 * shortage(melt, upper.stripe.solid, lower.top)
  slope = front.slope_at(lower.top)
  mold.to_ticks(
    front.advance_at(lower.top) * (lean.clamp(-1.0, 1.0) - slope) / (1.0 + slope * slope)
  )
}

// Nothing matters to an edge but the two tips beside it, and the lanes that they touch.
pub proof fn edge_shift_is_local(
  upper: Tip,
  lower: Tip,
  melt: Melt,
  front: Front,
  melt_2: Melt,
  front_2: Front,
) {
  require looks_alike(upper, melt, front, melt_2, front_2)
  require looks_alike(lower, melt, front, melt_2, front_2)
  require upper.bottom() == lower.top and lower.bottom() <= span
  claim edge_shift(upper, lower, melt, front) == edge_shift(upper, lower, melt_2, front_2)

  prove identical(upper.push(front), upper.push(front_2))
  prove identical(lower.push(front), lower.push(front_2))
}
