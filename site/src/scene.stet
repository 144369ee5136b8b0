// Draws the picture.
import browser
import gpu
import graphics { Extent, Frame, RenderPass, Sampler, Texture }
import shading { Rgb, Vec2, black, exp, noise, rgb, smoothstep, sqrt, vec2 }
import ./badges { Badge }
import ./camera { Camera, mold_width, wall_width }
import ./melt_shader
import ./plate { Grain, Plate }
import ./solid_shader { Look }
import ./stripes

// The newest cells have no frozen neighbors to be blended with, so the solid is drawn as ending
// this far behind the front.
const setback: F32 = 2.5

// How the alloy is being looked at. `time` is in seconds.
pub data Scene { lens: Camera, look: Look, time: F32 }

pub fn Scene.draw(self, canvas: HTMLCanvasElement, plate: Plate, overlay: [Badge]) {
  Frame.new(canvas).render_to_screen(black, (edit pass) => {
    @fill(edit pass, plate)
    pass.draw_quads(
      gpu.Buffer.of(overlay),
      :alpha,
      badge => badge.quad(),
      (pixel, badge) => badge.color_at(pixel.position_2d()),
    )
  })
}

pub fn Scene.to_texture(self, plate: Plate, width: Extent, height: Extent) -> Texture {
  graphics.create_texture_by_drawing(
    width,
    height,
    black.opaque(),
    (edit pass) => @fill(edit pass, plate),
    format: :rgba8,
    sampler: Sampler { mipmaps: false },
  )
}

fn Scene.fill(self, edit pass: RenderPass, plate: Plate) {
  pass.fill(pixel => expose(@light_at(@lens.place(pixel.uv), plate)))
}

fn Scene.light_at(self, place: Vec2, plate: Plate) -> Rgb {
  if place.y > mold_width { return wall_at(place.y - mold_width) }
  if place.x < plate.start + setback { return floor_at(place) }
  @alloy_at(place, plate)
}

// A wall is a rounded bar of graphite.
fn wall_at(across: F32) -> Rgb {
  rgb(0.075, 0.07, 0.075) * smoothstep(0, 7, min(across, wall_width - across))
    * (1.3 - across / wall_width)
}

// Before the strip begins, the mold is bare but for the scratches that machining left.
fn floor_at(place: Vec2) -> Rgb {
  shade = smoothstep(-20, 70, min(place.y, mold_width - place.y))
  rgb(0.04, 0.036, 0.038) * (0.7 + 0.5 * noise(vec2(place.x * 0.002, place.y * 0.25))) * shade
}

fn Scene.alloy_at(self, place: Vec2, plate: Plate) -> Rgb {
  pixel = @lens.pixel
  shore = plate.shore(place.y)
  stretch = sqrt(1 + shore.slope * shore.slope)
  ahead = (place.x - shore.lead) / stretch + setback
  foot = place.y + (ahead - setback).clamp(-10, 50) * shore.slope / stretch
  if ahead > pixel { return melt_shader.color(plate, place, ahead, foot, @time) }

  grain = plate.grain(place)
  behind = max(-ahead, 0)
  cooled = rgb(1 - exp(-behind / 40), 1 - exp(-behind / 50), 1 - exp(-behind / 75))
  frozen = solid_shader.color(@look, grain, plate.on_strip(place), pixel) * cooled
    + solid_shader.embers(grain, behind, pixel)
  if behind > 10 { return frozen }

  depth = -ahead - tip_dent(grain, plate.shore(foot).hunger)
  rim = rgb(2.5, 2, 1.4) * smoothstep(0.7 + pixel * 0.6, 0, depth.abs()).powi(2)
  melt_shader.color(plate, place, 0, foot, @time).mix(frozen, smoothstep(-pixel, pixel, depth))
    + rim
}

// How far the solid's surface lags behind the front. A tip is rounded at its edges, and sags in
// the middle as it starves.
fn tip_dent(grain: Grain, hunger: F32) -> F32 {
  inset = grain.inset.abs()
  0.7
    + exp(-inset * 0.8) * 3.2
    + smoothstep(1.35, F32(stripes.starving), hunger) * smoothstep(1.2, 4, inset) * 3
}

// Deepens the shadows, and lets bright colors fade gently to white.
fn expose(light: Rgb) -> Rgb {
  light.map(amount => (1 - exp(max(amount, 0) * -1.6)).pow(1.45))
}
