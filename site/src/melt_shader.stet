// How the melt looks.
import shading { Rgb, Vec2, exp, noise, rgb, saturate, smoothstep, tanh, vec2 }
import ./plate { Plate, liquid_columns }

const copper_rich = rgb(3, 0.8, 0.12)
const silver_rich = rgb(0.7, 1.3, 2.4)

// `ahead` is the distance from the front, and `foot` is the y of the nearest point on it.
pub fn color(plate: Plate, place: Vec2, ahead: F32, foot: F32, time: F32) -> Rgb {
  currents(place, max(place.x - plate.shore(place.y).lead, 0) * 0.85, time)
    + plumes(plate, ahead, foot, time)
}

// The melt gets hotter away from the front, and slowly churns. That's only for show.
fn currents(place: Vec2, ahead: F32, time: F32) -> Rgb {
  at = place * 0.012 + vec2(time * 0.2, 0)
  eddy = vec2(noise(at + vec2(0, time * 0.11)), noise(at + vec2(31, time * -0.09)))
  folded = (at + eddy * 1.9).rotate(vec2(0.8, 0.6))
  swirl = noise(folded * 0.8) * 0.82 + noise(folded * 2.9 + eddy * 2) * 0.18
  veins = (0.5 + 0.5 * (swirl * 44 + ahead * 0.16 - time * 0.9).sin()).powi(4)
  heat = (1 - exp(-ahead / 130)) * (0.42 + swirl * 0.7 + veins * eddy.x * 0.42)
  rgb(0.08, 0.008, 0.022) + rgb(1.9 * heat * heat, 0.62 * heat.powi(3), 0.1 * heat.powi(4))
}

// What each stripe rejects glows in front of it, in that ingredient's color.
fn plumes(plate: Plate, ahead: F32, foot: F32, time: F32) -> Rgb {
  flicker = (noise(vec2(ahead * 0.12 - time * 2.2, foot * 0.06)) - 0.5) * ahead * 0.16

  // The excess dies away quickly, so it's magnified with distance.
  excess = tanh(plate.excess_copper(ahead, foot + flicker) * (8 + ahead * 1.1))
  (copper_rich * saturate(excess).pow(1.6) + silver_rich * saturate(-excess).pow(1.6))
    * smoothstep(liquid_columns, 0, ahead).powi(2)
}
