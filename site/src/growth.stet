// How the row of stripes grows in a step, before any of them meets its fate: first the edges move,
// and then each stripe gets a new condition, which is its hunger and how long it has been thin.
import ./front { Front }
import ./melt { Melt }
import ./stripes { Stripe, Stripes, differ_only_in_width, least_width, top_of }
import ./tips

pub fn grow(edit row: Stripes, melt: Melt, front: Front) {
  claim has_grown(old row, row, melt, front)

  jostle(edit row, melt, front)
  update_conditions(edit row, melt, front)
}

// The edges have moved, the stripes then have new conditions, and nothing else has happened to
// them.
pub spec fn has_grown(was: Stripes, now: Stripes, melt: Melt, front: Front) -> Bool {
  any jostled: Stripes {
    has_jostled(was.all, jostled.all, melt, front)
      and has_updated_conditions(jostled.all, now.all, melt, front)
  }
}

// Each edge has gone where the two tips beside it sent it, unless it had to stop short of the next
// edge or a wall. Nothing has changed but the widths.
spec fn has_jostled(was: [Stripe], now: [Stripe], melt: Melt, front: Front) -> Bool {
  own_tips = tips.all(was)
  differ_only_in_width(was, now) and every index in 1..was.size {
    shift = tips.edge_shift(own_tips[index - 1], own_tips[index], melt, front)
    top_of(now, index) == stopped_short(was, now, index, shift)
  }
}

// Where a stripe's top edge gets to, if it's sent this far. The edge above it has already moved.
spec fn stopped_short(was: [Stripe], now: [Stripe], index: Int, shift: Int) -> Int {
  require 0 < index < was.size == now.size

  (highest, lowest) = (top_of(now, index - 1) + least_width, top_of(was, index + 1) - least_width)
  min(max(top_of(was, index) + shift, highest), lowest)
}

// Each stripe has the hunger that its own tip gave it, and knows how long it has been thin. Nothing
// else has changed.
spec fn has_updated_conditions(was: [Stripe], now: [Stripe], melt: Melt, front: Front) -> Bool {
  own_tips = tips.all(was)
  now.size == was.size and every index in 0..was.size {
    identical(now[index], Stripe {
      ..was[index],
      hunger: own_tips[index].next_hunger(melt, front),
      thin_for: own_tips[index].next_thin_for(front),
    })
  }
}

fn jostle(edit row: Stripes, melt: Melt, front: Front) {
  claim has_jostled(old row.all, row.all, melt, front)

  all = tips.all(row.all)
  for index in 1..all.size {
    invariant every later in index..(all.size + 1) {
      top_of(row.all, later) == top_of(old row.all, later)
    }

    invariant every done in 1..index {
      shift = tips.edge_shift(all[done - 1], all[done], melt, front)
      top_of(row.all, done) == stopped_short(old row.all, row.all, done, shift)
    }

    row.move_edge(index - 1, tips.edge_shift(all[index - 1], all[index], melt, front))
  }
}

fn update_conditions(edit row: Stripes, melt: Melt, front: Front) {
  claim has_updated_conditions(old row.all, row.all, melt, front)

  for index, tip in tips.all(row.all) {
    row.set_condition(index, tip.next_hunger(melt, front), tip.next_thin_for(front))
  }
}
