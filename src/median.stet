// Medians, which the fit uses in place of means so that one wrong dot or panel can't move them.
import vectors { Vec2, vec2 }

pub fn median(values: [F64]) -> F64 {
  require values.size > 0

  ordered = values.sorted_by(value => value)
  (ordered[(ordered.size - 1) / 2] + ordered[ordered.size / 2]) / 2.0
}

// Like `median`, but always one of the values: of the middle two, the lower.
pub fn low_median<T: Copy + Ordered>(values: [T]) -> T {
  require values.size > 0

  values.sorted()[(values.size - 1) / 2]
}

pub fn median_point(points: [Vec2<F64>]) -> Vec2<F64> {
  require points.size > 0

  vec2(median(points.map(point => point.x)), median(points.map(point => point.y)))
}

expect median([9.0, 1.0, 2.0]) == 2.0
expect median([9.0, 1.0, 2.0, 3.0]) == 2.5
expect low_median([9.0, 1.0, 2.0, 3.0]) == 2.0
