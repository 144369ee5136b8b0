// How the frozen stripes look.
import shading { Rgb, Vec2, Vec3, exp, noise, rgb, saturate, smoothstep, vec2, vec3 }
import ./plate { Grain }

const silver = rgb(1, 1.02, 1.06)
const copper = rgb(0.46, 0.15, 0.06)

// The metal is shown as if it had been etched, so the silver stands in ridges and the copper lies
// in troughs. `place` is fixed to the strip, and `pixel` is the size of one pixel.
pub fn metal(grain: Grain, place: Vec2, pixel: F32) -> Rgb {
  steepness = 1.05 * (1 - (grain.inset / 4).powi(2)).powi(3) / (1 + pixel * pixel * 0.15)
  normal = Vec3.of(grain.gradient * steepness, 1).normalize_or_zero()
  shadow = 1 - 0.6 * exp(-((grain.inset - 0.5) / 1.1).powi(2))
  color = silver.mix(copper, copper_share(grain, pixel))
  tarnish = 0.72 + 0.4 * noise(place * 0.011) + 0.1 * noise(place * 0.8)
  (color * lamplight(normal) + color * gleam(normal)) * (shadow * tarnish)
}

// How much of a pixel is in a copper stripe.
fn copper_share(grain: Grain, pixel: F32) -> F32 {
  smoothstep(-pixel * 0.7, pixel * 0.7, grain.inset)
}

// A cool lamp shines from the top left, and the melt adds a little warmth from the right.
fn lamplight(normal: Vec3) -> Rgb {
  rgb(0.85, 0.92, 1) * (0.17 + saturate(normal.dot(vec3(-0.3, -0.62, 0.72))).powi(2) * 0.95)
    + rgb(0.6, 0.25, 0.1) * saturate(normal.dot(vec3(0.9, 0.3, 0)))
}

fn gleam(normal: Vec3) -> F32 {
  saturate(normal.dot(vec3(-0.24, -0.4, 0.884))).powi(24) * 1.5
}

// The light that a solid gives off as it cools, at a distance behind the front.
pub fn embers(grain: Grain, behind: F32, pixel: F32) -> Rgb {
  fading = rgb(exp(-behind / 36), exp(-behind / 19), exp(-behind / 11))
  rgb(3.4, 1.9, 1.3).mix(rgb(1.5, 0.22, 0.02), copper_share(grain, pixel)) * fading
    * (1 - 0.55 * exp(-grain.inset * grain.inset))
}
