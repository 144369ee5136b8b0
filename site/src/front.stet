// The shape of the freezing front, which a furnace pulls along and a hand can bend.
import ./mold { Lane, between_lanes, lanes, nearest_lane }
import ./strip { top_speed }

// Speeds are in columns for each step. No lane ever stops, so nothing melts again.
pub const slowest_pull = 0.16
pub const usual_pull = 0.5
pub const fastest_pull = 1.4
const creep = 0.02

// A hand acts no farther than this from the furnace, in either direction. One that jumps from side
// to side can take the lanes beside it somewhat farther.
pub const longest_lead = 230.0

// A hand moves the lanes that are within about this distance of it.
pub const hand_radius = 105.0

// The front resists any slope that's much steeper than this.
const steep_slope = 1.6

// `lead` is how far the hand is ahead of the furnace, and is negative if it's behind.
pub data Hand { y: F64, lead: F64 }

// `furnace` is the column at which the front would be if it were left to straighten. `reach` has
// the column that each lane has got to, and `advance` has how far it went in the last step.
pub type Front {
  pub readonly furnace: F64 = 0.0,
  pub readonly pull: F64 = usual_pull,
  pub readonly reach: List<F64> = List.filled(lanes, 0.0),
  pub readonly advance: List<F64> = List.filled(lanes, 0.0),
} where reach.size == lanes and advance.size == lanes
  claim every method { @continues(old self) }

// No lane has gone back, which would look as if the strip had melted.
pub spec fn Front.continues(self, was: Front) -> Bool {
  every lane: Lane { not (@reach[lane] < was.reach[lane]) }
}

// Each lane has moved by just its `advance`, which is what the melt freezes by.
pub spec fn Front.has_advanced(self, was: Front) -> Bool {
  every lane: Lane { identical(@reach[lane], was.reach[lane] + @advance[lane]) }
}

pub fn Front.new() -> Front { Front {} }

pub fn Front.reach_at(self, tick: Int) -> F64 { between_lanes(tick, lane => @reach[lane]) }

pub fn Front.advance_at(self, tick: Int) -> F64 { between_lanes(tick, lane => @advance[lane]) }

// How many columns farther ahead the front is with each lane.
pub fn Front.slope(self, lane: Lane) -> F64 {
  (@reach[nearest_lane(lane + 1)] - @reach[nearest_lane(lane - 1)]) / 2.0
}

pub fn Front.slope_at(self, tick: Int) -> F64 { between_lanes(tick, lane => @slope(lane)) }

// The length of front that crosses one lane at this slope.
pub fn stretch(slope: F64) -> F64 { (1.0 + slope * slope).sqrt() }

// The furnace is heavy, so it takes a second or so to reach the pull that's wanted.
pub fn Front.step(edit self, wanted_pull: F64, hand: Hand?) {
  claim @has_advanced(old self)

  @pull += (wanted_pull.clamp(slowest_pull, fastest_pull) - @pull) * 0.02
  @furnace += @pull
  (tug, hand_y) = if hand is some(held) { (@tug(held), held.y) } else { (0.0, 0.0) }
  for lane in 0..lanes {
    straightening = @pull * (@furnace - @reach[lane]) * 0.003
    grip = (-((F64(lane) + 0.5 - hand_y) / hand_radius).powi(2)).exp()
    speed = @pull + straightening + tug * grip + @tension(lane)
    @advance[lane] = speed.clamp(creep, top_speed)
  }

  for lane in 0..lanes { @reach[lane] += @advance[lane] }
}

// The speed that a hand adds to the lanes that are right under it.
fn Front.tug(self, hand: Hand) -> F64 {
  goal = @furnace + hand.lead.clamp(-longest_lead, longest_lead)
  ((goal - @reach_at(mold.to_ticks(hand.y))) * 0.02).clamp(-1.5, 1.2)
}

// Each lane is drawn toward its neighbors. The far ones round off a bend, and the near ones keep
// it from wrinkling.
fn Front.tension(self, lane: Lane) -> F64 {
  (@draw_toward(lane, -8) + @draw_toward(lane, 8)) * 0.5
    + (@draw_toward(lane, -1) + @draw_toward(lane, 1)) * 0.05
}

fn Front.draw_toward(self, lane: Lane, offset: Int) -> F64 {
  slope = (@reach[nearest_lane(lane + offset)] - @reach[lane]) / F64(offset.abs())
  slope * min(1.0 + (slope / steep_slope).powi(4), 3.0)
}
