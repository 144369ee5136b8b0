// How the frozen stripes look.
import shading { Rgb, Vec2, Vec3, exp, log2, mix, noise, rgb, saturate, smoothstep, vec2, vec3 }
import ./front
import ./plate { Grain }

pub table Look | label: Str {
  metal        | "Metal"
  ink          | "Ink"
  tint         | "Speed tint"
}

// `place` is fixed to the strip, and `pixel` is the size of one pixel.
pub fn color(look: Look, grain: Grain, place: Vec2, pixel: F32) -> Rgb {
  match look {
    :metal => etched(silver, copper, grain, place, pixel)
    :ink => printed(grain, place, pixel)
    :tint => etched(tint_of(grain.speed) * 1.25, tint_of(grain.speed) * 0.1, grain, place, pixel)
  }
}

const silver = rgb(1, 1.02, 1.06)
const copper = rgb(0.46, 0.15, 0.06)

// The metal is shown as if it had been etched, so the silver stands in ridges and the copper lies
// in troughs.
fn etched(ridge: Rgb, trough: Rgb, grain: Grain, place: Vec2, pixel: F32) -> Rgb {
  steepness = 1.05 * (1 - (grain.inset / 4).powi(2)).powi(3) / (1 + pixel * pixel * 0.15)
  normal = Vec3.of(grain.gradient * steepness, 1).normalize_or_zero()
  shadow = 1 - 0.6 * exp(-((grain.inset - 0.5) / 1.1).powi(2))
  surface = ridge.mix(trough, copper_coverage(grain, pixel))
  tarnish = 0.72 + 0.4 * noise(place * 0.011) + 0.1 * noise(place * 0.8)
  surface * (lamplight(normal) + gleam(normal)) * (shadow * tarnish)
}

// How much of a pixel is in a copper stripe.
fn copper_coverage(grain: Grain, pixel: F32) -> F32 {
  smoothstep(-pixel * 0.7, pixel * 0.7, grain.inset)
}

// A cool lamp shines from the top left, and the melt adds a little warmth from the right.
fn lamplight(normal: Vec3) -> Rgb {
  rgb(0.85, 0.92, 1) * (0.17 + saturate(normal.dot(vec3(-0.3, -0.62, 0.72))).powi(2) * 0.95)
    + rgb(0.6, 0.25, 0.1) * saturate(normal.dot(vec3(0.9, 0.3, 0)))
}

fn gleam(normal: Vec3) -> F32 {
  saturate(normal.dot(vec3(-0.24, -0.4, 0.884))).powi(24) * 1.5
}

const paper = rgb(1.45, 1.25, 0.95)
const ink = rgb(0.035, 0.045, 0.09)

// A print that's taken from the copper, like a fingerprint. The ink spreads where it was pressed
// hardest, and misses the paper's pores.
fn printed(grain: Grain, place: Vec2, pixel: F32) -> Rgb {
  fibers = mix(noise(place * 0.9), 0.5, saturate(pixel - 0.6))
  pressure = noise(place * 0.009) * 0.7 + noise(place * 0.05) * 0.3
  spread = (pressure - 0.5) * 1.1 + (fibers - 0.5) * 0.6
  pores = smoothstep(0.7, 0.92, noise(place * 0.45 + 17) * 0.7 + fibers * 0.3)
  coverage = smoothstep(-0.15 - pixel * 0.6, 0.15 + pixel * 0.6, grain.inset + spread)
  (paper * (0.9 + fibers * 0.2)).mix(ink * (2.2 - pressure * 2), coverage * (1 - pores * 0.25))
}

// Runs from violet where the front crept, through teal at the usual pull, to red where it raced.
fn tint_of(speed: F32) -> Rgb {
  doublings = log2(max(speed, 0.01) / F32(front.usual_pull))
  rgb(0.42, 0.14, 0.95)
    .mix(rgb(0.08, 0.32, 1.1), smoothstep(-2.2, -1, doublings))
    .mix(rgb(0.08, 0.85, 0.62), smoothstep(-1, 0, doublings))
    .mix(rgb(1.3, 0.85, 0.14), smoothstep(0, 0.85, doublings))
    .mix(rgb(1.5, 0.16, 0.14), smoothstep(0.85, 1.6, doublings))
}

// The light that a solid gives off as it cools, at a distance behind the front.
pub fn embers(grain: Grain, behind: F32, pixel: F32) -> Rgb {
  fading = rgb(exp(-behind / 36), exp(-behind / 19), exp(-behind / 11))
  rgb(3.4, 1.9, 1.3).mix(rgb(1.5, 0.22, 0.02), copper_coverage(grain, pixel)) * fading
    * (1 - 0.55 * exp(-grain.inset * grain.inset))
}
