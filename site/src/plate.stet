// The GPU's copy of the casting, which the shaders read. It can be made afresh at any time.
import gpu
import graphics { Grid, Sampler, Texture }
import shading { Rgba, Vec2, mix, modulo, vec2 }
import ./casting { Casting }
import ./melt { Depth, Melt, depth }
import ./mold { lanes }
import ./strip { Strip, kept_columns }
import ./tips

const strip_size: Vec2 = vec2(F32(kept_columns), F32(lanes))
pub const liquid_columns: F32 = F32(depth) * F32(melt.cell_columns)

// The front in one lane. `lead` is how far it is ahead of the furnace, and `hunger` is that of the
// stripe that's there.
pub data Shore { lead: F32 = 0.0, slope: F32 = 0.0, hunger: F32 = 0.0 }
pub Shore is vector

// `frozen` wraps around as the strip does, and `scroll` is the furnace's column in it. `copied`
// says how much of each lane it has been given. `excesses` has each cell's excess of copper, and
// `start` is the lead at which the strip begins.
pub type Plate {
  frozen: Texture,
  copied: List<Size>,
  shores: Grid<Shore>,
  excesses: Grid<F32>,
  scroll: F32 = 0.0,
  pub readonly start: F32 = 0.0,
}

pub fn Plate.new() -> Plate {
  sampler = Sampler { srgb: false, mipmaps: false }
  frozen = graphics.create_writable_texture(kept_columns, lanes, format: :rgba8, sampler: sampler)
  Plate {
    frozen,
    copied: List.filled(lanes, 0),
    shores: Grid.filled(1, lanes, Shore {}),
    excesses: Grid.filled(depth, lanes, F32(0)),
  }
}

// ## Copying

pub fn Plate.catch_up(edit self, cast: Casting) {
  @scroll = F32(cast.front.furnace.floor_mod(F64(kept_columns)))
  @start = F32(-cast.length())
  @shores.cells = gpu.Buffer.of(shores_of(cast))
  @excesses.cells = gpu.Buffer.of(excesses_of(cast.melt))
  @copy_new_cells(cast.strip)
}

fn shores_of(cast: Casting) -> List<Shore> {
  var shores = List<Shore>()
  for tip in tips.all(cast.stripes.all) {
    (first, end) = tip.own_lanes()
    for lane in first..end {
      shores.push(Shore {
        lead: F32(cast.front.reach[lane] - cast.front.furnace),
        slope: F32(cast.front.slope(lane)),
        hunger: F32(tip.stripe.hunger),
      })
    }
  }

  shores
}

// How much richer in copper each cell is than the background at its depth.
fn excesses_of(melt: Melt) -> List<F32> {
  backgrounds = List.filled_by(depth, ahead => background(melt, ahead))
  List.filled_by(lanes * depth, cell => {
    (lane, ahead) = (cell / depth, cell % depth)
    F32(melt.excess_copper(lane, ahead) - backgrounds[ahead])
  })
}

// An uneven mix leaves an excess in every lane, which would drown the plumes in one color. An even
// one has none to take away.
fn background(melt: Melt, ahead: Depth) -> F64 {
  if melt.poured.copper == melt.poured.silver { return 0.0 }
  List.filled_by(lanes, lane => melt.excess_copper(lane, ahead)).sum() / mold.width
}

// A lane has `count` new cells. They begin at the texture's column `left`, and at `offset` in the
// list of all the new cells.
data Run { left: u32, count: u32, offset: u32 }

// Frozen cells never change, so each is sent just once.
fn Plate.copy_new_cells(edit self, strip: Strip) {
  var cells = List<u32>(), runs = List<Run>()
  for lane in 0..lanes {
    (from, to) = (max(@copied[lane], strip.oldest(lane)), strip.lengths[lane])
    runs.push(Run {
      left: u32(from % kept_columns),
      count: u32(to - from),
      offset: u32(cells.size),
    })

    for column in from..to {
      cells.push(strip.at(lane, column) else panic("it's remembered"))
    }
  }

  if cells.is_empty() { return }
  (first, last) = (@copied.min() else 0, strip.lengths.max() else 0)
  @write(gpu.Buffer.of(cells), gpu.Buffer.of(runs), first, last)
  @copied = strip.lengths
}

// Only the columns from `first` up to `last` have new cells. They may wrap around the texture's
// end.
fn Plate.write(self, cells: gpu.Buffer<u32>, runs: gpu.Buffer<Run>, first: Size, last: Size) {
  (start, count) = (first % kept_columns, min(last - first, kept_columns))
  before_wrap = min(count, kept_columns - start)
  for (left, width) in [(start, before_wrap), (0, count - before_wrap)] {
    @frozen.fill_part(left, 0, width, lanes, (column, lane) => {
      run = try runs.items().get(lane)
      along = (u32.wrap(column) -% run.left) % kept_columns
      if along >= run.count { return none }
      Rgba.from_bytes(try cells.items().get(run.offset +% along))
    })
  }
}

// ## Reading, in a shader

pub fn Plate.shore(self, y: F32) -> Shore {
  @shores.sample(vec2(0.5, y / F32(lanes)), (a, b, t) => a + (b - a) * t)
}

// The liquid's excess of copper, at a distance ahead of the front.
pub fn Plate.excess_copper(self, ahead: F32, y: F32) -> F32 {
  @excesses.sample(vec2(ahead / liquid_columns, y / F32(lanes)), mix)
}

// The same place, in coordinates that move with the strip. A texture that's drawn by them stays
// put.
pub fn Plate.on_strip(self, place: Vec2) -> Vec2 {
  vec2(modulo(place.x + @scroll, strip_size.x), place.y)
}

// The solid at one place. `inset` and `speed` are as in a strip's cell, and `gradient` is how the
// inset changes with the place.
pub data Grain { inset: F32, gradient: Vec2, speed: F32 }

// Four samples around the place round off the corners of the cells, and give the gradient too.
pub fn Plate.grain(self, place: Vec2) -> Grain {
  (a, b) = (@texel(place + vec2(-0.5, -0.5)), @texel(place + vec2(0.5, -0.5)))
  (c, d) = (@texel(place + vec2(-0.5, 0.5)), @texel(place + vec2(0.5, 0.5)))
  mean = (a + b + c + d) / 4
  deepest = F32(strip.deepest_inset)
  Grain {
    inset: (mean.r * 2 - 1) * deepest,
    gradient: vec2(b.r + d.r - a.r - c.r, c.r + d.r - a.r - b.r) * deepest,
    speed: mean.g * F32(strip.top_speed),
  }
}

fn Plate.texel(self, place: Vec2) -> Rgba {
  @frozen.sample(vec2(place.x + @scroll, place.y.clamp(0.5, strip_size.y - 0.5)) / strip_size)
}
