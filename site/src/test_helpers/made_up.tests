// Values for tests that have no strip to measure.
import ../gauge { Point, Reading }

pub fn reading(spacing: F64, speed: F64, edges: Size = 4) -> Reading {
  length = spacing * F64(edges) / 2.0
  Reading { length, edges: List.filled(edges, Point { along: 0, across: 0 }), speed }
}
