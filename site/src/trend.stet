// How spacing follows speed: the least-squares line through the readings' logarithms.
import ./gauge { Reading }

pub const theory_slope = -0.5

// There's no trend until the fastest reading is this many times the slowest.
pub const least_spread = 1.5

// A straight line on logarithmic axes, through the point at `speed` and `spacing`.
pub data Trend { slope: F64, speed: F64, spacing: F64 }

pub fn Trend.spacing_at(self, speed: F64) -> F64 { @spacing * (speed / @speed).pow(@slope) }

pub fn fit(readings: [Reading]) -> Trend? {
  speeds = readings.map(reading => reading.speed)

  // A speed is the mean of thousands of floats, so an exact 1.5 can come out a hair short.
  if ((try speeds.max()) / (try speeds.min())).round_to(9) < least_spread { return none }

  logs = readings.map(reading => (reading.speed.ln(), reading.spacing().ln()))
  mean_x = logs.sum(((x, _)) => x) / F64(logs.size)
  mean_y = logs.sum(((_, y)) => y) / F64(logs.size)
  covariance = logs.sum(((x, y)) => (x - mean_x) * (y - mean_y))
  variance = logs.sum(((x, _)) => (x - mean_x).powi(2))
  Trend { slope: covariance / variance, speed: mean_x.exp(), spacing: mean_y.exp() }
}

// It has a true minus sign, unless it rounds to zero.
pub fn slope_text(slope: F64) -> Text {
  digits = slope.abs().to_fixed(2)
  if slope < 0.0 and digits != "0.00" { "−{digits}" } else { digits }
}
