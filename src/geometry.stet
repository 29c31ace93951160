// The geometry behind the shortcut over blank blocks, for floats as they really round. None of this
// runs. Lengths are in kilometers, and each claim leaves a little room for rounding.
import vectors { Vec3, vec3 }

pub spec fn is_within(v: Vec3<F64>, limit: F64) -> Bool {
  v.x.abs() <= limit and v.y.abs() <= limit and v.z.abs() <= limit
}

pub spec fn is_direction(v: Vec3<F64>) -> Bool { is_within(v, 1.001) and v.dot(v) <= 1.0 + 1e-12 }

// A cone has its tip at `origin`, and its side rises at an angle whose sine is `sine`. If `start`
// is far enough below it, then so is any `end` that's `travel` or less away.
pub proof fn stays_below_cone(
  origin: Vec3<F64>,
  up: Vec3<F64>,
  sine: F64,
  start: Vec3<F64>,
  end: Vec3<F64>,
  travel: F64,
) {
  require is_within(origin, 1e6), is_within(start, 2e6), is_within(end, 2e6), is_direction(up)
  require sine.abs() <= 1.0, 1.0 <= travel <= 9000.0, (end - start).length() <= travel
  require sine * (start - origin).length() - (start - origin).dot(up)
    > (travel + 0.5) * (1.0 + sine.abs())
  claim (end - origin).dot(up) < sine * (end - origin).length() - 0.1

  spec to_start = start - origin
  spec to_end = end - origin
  triangle_inequality(to_end, to_start, end - start, travel)
  prove (start - end).length() <= travel + 0.01
  triangle_inequality(to_start, to_end, start - end, travel + 0.01)
  step_changes_height_little(to_end, to_start, end - start, up, travel)
  depth_stays_positive(
    to_end.length(),
    to_start.length(),
    to_end.dot(up),
    to_start.dot(up),
    sine,
    travel,
  )
}

proof fn depth_stays_positive(
  range: F64,
  old_range: F64,
  height: F64,
  old_height: F64,
  sine: F64,
  travel: F64,
) {
  require 0.0 <= range <= 1e7, 0.0 <= old_range <= 1e7, height.abs() <= 2e7, old_height.abs() <= 2e7
  require sine.abs() <= 1.0, 1.0 <= travel <= 9000.0
  require range <= old_range + travel + 0.1, old_range <= range + (travel + 0.01) + 0.1
  require height <= old_height + travel + 0.01
  require sine * old_range - old_height > (travel + 0.5) * (1.0 + sine.abs())
  claim height < sine * range - 0.1
}

spec fn is_step(end: Vec3<F64>, start: Vec3<F64>, step: Vec3<F64>, travel: F64) -> Bool {
  is_within(end, 4e6)
    and is_within(start, 4e6)
    and is_within(step, 1e7)
    and is_within(end - start - step, 1e-6)
    and 1.0 <= travel <= 1e4
    and step.length() <= travel
}

// A vector's length is its height in its own direction, which the step changes little.
proof fn triangle_inequality(end: Vec3<F64>, start: Vec3<F64>, step: Vec3<F64>, travel: F64) {
  require is_step(end, start, step, travel)
  claim end.length() <= start.length() + travel + 0.1

  prove 0.0 <= start.length() <= 1e7
  prove 0.0 <= end.length() <= 1e7

  if end.length() >= 0.01 {
    spec along = direction_of(end)
    length_is_own_height(end)
    step_changes_height_little(end, start, step, along, travel)
    height_is_at_most_length(start, along, start.length() + 0.01)
    add_up_bounds(end.length(), start.length(), end.dot(along), start.dot(along), travel)
  }
}

proof fn add_up_bounds(range: F64, old_range: F64, height: F64, old_height: F64, travel: F64) {
  require 0.0 <= range <= 1e7, 0.0 <= old_range <= 1e7, height.abs() <= 2e7, old_height.abs() <= 2e7
  require 1.0 <= travel <= 1e4, height >= range - 0.001
  require height <= old_height + travel + 0.01, old_height <= old_range + 0.01 + 0.001
  claim range <= old_range + travel + 0.1
}

spec fn direction_of(v: Vec3<F64>) -> Vec3<F64> {
  vec3(v.x / v.length(), v.y / v.length(), v.z / v.length())
}

proof fn length_is_own_height(v: Vec3<F64>) {
  require is_within(v, 4e6), v.length() >= 0.01
  claim is_direction(direction_of(v)) and v.dot(direction_of(v)) >= v.length() - 0.001
}

proof fn step_changes_height_little(
  end: Vec3<F64>,
  start: Vec3<F64>,
  step: Vec3<F64>,
  up: Vec3<F64>,
  travel: F64,
) {
  require is_step(end, start, step, travel), is_direction(up)
  claim end.dot(up) <= start.dot(up) + travel + 0.01

  height_is_at_most_length(step, up, travel)

  // Heights add, apart from rounding.
  prove end.dot(up) <= start.dot(up) + step.dot(up) + 0.001
}

// This is the Cauchy-Schwarz inequality. It's the sum of `product_is_bounded` over the three axes.
proof fn height_is_at_most_length(v: Vec3<F64>, up: Vec3<F64>, limit: F64) {
  require is_within(v, 1e7), is_direction(up), 0.01 <= limit <= 2e7, v.length() <= limit
  claim v.dot(up) <= limit + 0.001

  prove v.dot(v) <= limit * limit * (1.0 + 1e-12)
  prove v.dot(v) / limit <= limit + 1e-4

  product_is_bounded(v.x, up.x, limit)
  product_is_bounded(v.y, up.y, limit)
  product_is_bounded(v.z, up.z, limit)
  prove v.x * v.x / limit + v.y * v.y / limit + v.z * v.z / limit <= limit + 2e-4
  prove limit * (up.x * up.x) + limit * (up.y * up.y) + limit * (up.z * up.z) <= limit + 2e-4
}

proof fn product_is_bounded(a: F64, b: F64, scale: F64) {
  require a.abs() <= 1e7, b.abs() <= 1.001, 0.01 <= scale <= 2e7, a * a / scale <= 3e7
  claim 2.0 * (a * b) <= a * a / scale + scale * (b * b) + 1e-5

  // Multiplying out this square gives the claim.
  prove (a - scale * b) * (a - scale * b) / scale >= 0.0
}
