// The stripes along the front, and the rules by which one splits or ends.
//
// A stripe splits when it's starving and wide enough. It ends in either of two ways: when it's
// crowded and has been squeezed to a sliver, or when it has been thin for too long.
import shading { random }
import ./mold { Solid, span, ticks_per_lane }

// A stripe at a comfortable spacing has a hunger of about 1.0. It's starving above the first of
// these, and below the second it's crowded, and gives way to its neighbors.
pub const starving = 1.9
pub const crowded = 0.4

// Until it ends, no stripe is pressed narrower than this. That's less than a sliver or a new bud,
// but enough to freeze some atoms at the slowest creep.
pub const least_width = ticks_per_lane / 16

// A crowded stripe ends once it's no wider than this.
const sliver_width = ticks_per_lane / 6

// A stripe that's narrower than this is thin. It can fall between two lanes' middles, and so go
// unrecorded in the strip.
const surely_recorded_width = ticks_per_lane

// A starving stripe splits once it's this wide.
const splitting_width = 3 * ticks_per_lane

// A thin stripe may grow for eight columns, and then it ends, whatever its hunger. Thin stripes
// that are swept sideways together don't press each other down to slivers, and would pile up
// otherwise.
const growth_allowed_while_thin = 8 * ticks_per_lane

// A fork's branches start hungry, which gives them time to push their neighbors aside. Two stripes
// that have just joined start well fed, which gives them time to narrow.
const hunger_after_fork = 1.4
const hunger_after_join = 0.7

// `width` is in ticks. `vigor` is near 1.0, and says how hard the stripe pushes for room. If they
// were all alike, they'd all be the same width, and would all split at once. `thin_for` is how
// many ticks it has grown since it was last a lane wide.
pub data Stripe { solid: Solid, width: Size, hunger: F64, vigor: F64, thin_for: Int = 0 }

pub fn Stripe.is_thin(self) -> Bool { @width < surely_recorded_width }

pub fn Stripe.is_overdue(self) -> Bool { @is_thin() and @thin_for > growth_allowed_while_thin }

pub type Fate = carries_on | splits | ends

// A stripe's fate depends on nothing but its own width and hunger, and how long it has been thin.
pub fn Stripe.fate(self) -> Fate {
  claim (result == :splits) == (@hunger > starving and @width >= splitting_width)
  claim (result == :ends) == ((@hunger < crowded and @width <= sliver_width) or @is_overdue())

  if @hunger > starving and @width >= splitting_width { return :splits }
  if (@hunger < crowded and @width <= sliver_width) or @is_overdue() { :ends } else { :carries_on }
}

// They're listed from the wall at y = 0 to the other.
pub type Stripes { pub readonly all: List<Stripe> }
  // The two solids alternate, and fill the front from wall to wall.
  claim every index in 1..@all.size { @all[index - 1].solid != @all[index].solid }
  claim @all.sum(width_of) == span

  // Every stripe has some width, or its two neighbors would touch.
  claim every stripe in @all { stripe.width >= least_width > 0 }

  // Nothing but its fate can add a stripe, remove one, or change what it's made of.
  claim every method except [settle] {
    @all.size == (old @all).size
      and every index in 0..@all.size { @all[index].solid == (old @all)[index].solid }
  }

fn width_of(stripe: Stripe) -> Int { stripe.width }

// The tick at which a stripe begins. One past the last stripe, it's the far wall.
pub spec fn top_of(row: [Stripe], index: Int) -> Int {
  require 0 <= index <= row.size

  row[..index].sum(width_of)
}

// How much of the mold's width the copper stripes have, to the nearest whole percent.
pub fn Stripes.copper_share(self) -> Int {
  spec ticks = @all.filter(stripe => stripe.solid == :copper).sum(stripe => stripe.width)
  claim (result * span - 100 * ticks).abs() <= span / 2
  claim 0 <= result <= 100

  copper = @all.sum(stripe => if stripe.solid == :copper { stripe.width } else { 0 })
  (100 * copper + span / 2) / span
}

const first_stripe_count = 80

pub fn Stripes.new(seed: u32) -> Stripes {
  var all = List<Stripe>(), filled = 0
  for index in 0..first_stripe_count {
    invariant all.size == index and all.sum(width_of) == filled
    invariant every earlier in 0..index { (all[earlier].solid == :silver) == (earlier % 2 == 0) }

    width = span * (index + 1) / first_stripe_count - filled
    solid = if index % 2 == 0 { Solid.silver } else { :copper }
    all.push(Stripe { solid, width, hunger: 1.0, vigor: random_vigor(Int(seed) * 100 + index) })
    filled += width
  }

  Stripes { all }
}

fn random_vigor(seed: Int) -> F64 { 0.86 + 0.28 * F64(random(seed)) }

// Moves the edge between a stripe and the next, as far as they have room for.
pub fn Stripes.move_edge(edit self, index: Size, ticks: Int) {
  require index + 1 < @all.size
  spec was = old @all
  claim differ_only_in_width(was, @all)
  claim every other in 0..(was.size + 1) {
    other == index + 1 or top_of(@all, other) == top_of(was, other)
  }

  claim top_of(@all, index + 1) == min(
    max(top_of(was, index + 1) + ticks, top_of(was, index) + least_width),
    top_of(was, index + 2) - least_width,
  )

  moved = ticks.clamp(least_width - @all[index].width, @all[index + 1].width - least_width)
  @all[index].width += moved
  @all[index + 1].width -= moved
}

pub spec fn differ_only_in_width(was: [Stripe], now: [Stripe]) -> Bool {
  now.size == was.size and every index in 0..was.size {
    identical(now[index], Stripe { ..was[index], width: now[index].width })
  }
}

// A stripe's condition is what decides its fate, besides its width.
pub fn Stripes.set_condition(edit self, index: Size, hunger: F64, thin_for: Int) {
  require index < @all.size
  claim identical(@all[index], Stripe { ..(old @all)[index], hunger, thin_for })
  claim every other in 0..@all.size { other == index or identical(@all[other], (old @all)[other]) }

  @all[index].hunger = hunger
  @all[index].thin_for = thin_for
}

// Lets one stripe meet its fate.
pub fn Stripes.settle(edit self, index: Size) -> Fate {
  require index < @all.size
  spec was = old @all
  claim result == was[index].fate()
  claim match result {
    :carries_on => identical(@all, was)
    :splits => is_fork(was, @all, index)
    :ends => is_ending(was, @all, index)
  }

  claim identical(@all[..], after_fate(was, index))

  fate = @all[index].fate()
  match fate {
    :carries_on => {}
    :splits => split(edit @all, index)
    :ends => remove(edit @all, index)
  }

  prove @all.sum(width_of) == span
  prove index == 0 or @all[index - 1].width <= span

  fate
}

// One stripe has become three, of which the outer two are its own solid. No other has changed.
spec fn is_fork(was: [Stripe], now: [Stripe], index: Int) -> Bool {
  now.size == was.size + 2
    and now[index].solid == was[index].solid == now[index + 2].solid
    and (every branch in now[index..(index + 3)] { branch.hunger == hunger_after_fork })
    and (every before in 0..index { identical(now[before], was[before]) })
    and (every after in (index + 1)..was.size { identical(now[after + 2], was[after]) })
}

// One stripe has gone, and its neighbors have joined. No stripe beyond them has changed.
spec fn is_ending(was: [Stripe], now: [Stripe], index: Int) -> Bool {
  lost = if 0 < index < was.size - 1 { 2 } else { 1 }
  now.size == was.size - lost
    and (every before in 0..(index - 1) { identical(now[before], was[before]) })
    and (every after in (index + 2)..was.size { identical(now[after - lost], was[after]) })
}

fn split(edit all: List<Stripe>, index: Size) {
  (upper, bud, lower) = all[index].branches()
  all[index] = upper
  all.insert(index + 1, bud)
  all.insert(index + 2, lower)
}

// A bud of the other solid takes root in the starved middle.
fn Stripe.branches(self) -> (Stripe, Stripe, Stripe) {
  branch = @width * 31 / 64
  (
    newborn(@solid, branch, @width),
    newborn(@solid.other(), @width - 2 * branch, @width + 1),
    newborn(@solid, branch, @width + 2),
  )
}

fn newborn(solid: Solid, width: Size, seed: Int) -> Stripe {
  Stripe { solid, width, hunger: hunger_after_fork, vigor: random_vigor(seed) }
}

// The neighbors are of one solid, so they close over the gap and go on as one stripe. If that's
// still thin, it has no more time than either of them had.
fn remove(edit all: List<Stripe>, index: Size) {
  gap = all.remove(index).width
  heir = max(index - 1, 0)
  all[heir].width += gap
  if 0 < index < all.size {
    lower = all.remove(index)
    edit joined = all[heir]
    joined.width += lower.width
    joined.hunger = hunger_after_join
    joined.thin_for = max(joined.thin_for, lower.thin_for)
  }
}

// ## A model of the fates, for the claims about a whole step

// The whole row, once one stripe has met its fate.
spec fn after_fate(row: [Stripe], index: Int) -> [Stripe] {
  require 0 <= index < row.size

  (above, stripe, below) = (row[..index], row[index], row[(index + 1)..])
  match stripe.fate() {
    :carries_on => row
    :splits => {
      (upper, bud, lower) = stripe.branches()
      above + [upper, bud, lower] + below
    }
    :ends => match (above.last(), below.first()) {
      (some(upper), some(lower)) => {
        joined = Stripe {
          ..widened(widened(upper, stripe), lower),
          hunger: hunger_after_join,
          thin_for: max(upper.thin_for, lower.thin_for),
        }

        above[..(index - 1)] + [joined] + below[1..]
      }
      (some(upper), none) => above[..(index - 1)] + [widened(upper, stripe)]
      (none, some(lower)) => [widened(lower, stripe)] + below[1..]
      (none, none) => []
    }
  }
}

spec fn widened(heir: Stripe, gone: Stripe) -> Stripe {
  Stripe { ..heir, width: min(heir.width + gone.width, span) }
}

// The row once the stripes from `index` on have met their fates, each in its turn from the last.
pub spec fn settled_from(row: [Stripe], index: Int) -> [Stripe] {
  require 0 <= index <= row.size
  claim result.size >= index
  claim every later in index..result.size { not result[later].is_overdue() }
  decreases row.size - index

  if index == row.size { row } else { after_fate(settled_from(row, index + 1), index) }
}

// The fate that a stripe meets when its turn comes.
pub spec fn fate_in_turn(row: [Stripe], index: Int) -> Fate {
  require 0 <= index < row.size

  settled_from(row, index + 1)[index].fate()
}

// Taking turns lets no fate spread along the front. A stripe meets the fate that it had at the
// start, unless the very next one has just ended and left it wider. Even then, it can't split
// unless it's starving, or end unless it's a crowded sliver or has been thin for too long.
pub proof fn fates_are_local(row: [Stripe], index: Int) {
  require 0 <= index < row.size

  spec fate = fate_in_turn(row, index)
  claim fate == row[index].fate()
    or (index + 1 < row.size and fate_in_turn(row, index + 1) == :ends)
  claim if fate == :splits { row[index].hunger > starving }
  claim if fate == :ends { row[index].fate() == :ends }

  if index + 1 < row.size { waits_its_turn(row, index + 2) }
}

// Only the very next stripe can change one whose turn hasn't come.
proof fn waits_its_turn(row: [Stripe], index: Int) {
  require 0 <= index <= row.size
  claim every earlier in 0..(index - 1) {
    identical(settled_from(row, index)[earlier], row[earlier])
  }

  decreases row.size - index

  if index < row.size { waits_its_turn(row, index + 1) }
}
