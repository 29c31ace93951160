// The outline of the trees, roofs and hills around a station. All angles here are in degrees.

pub const max_points = 360

pub type Azimuth = F64 where 0.0 <= it < 360.0  // clockwise from north
pub type Elevation = F64 where -90.0 <= it <= 90.0

pub data Point { azimuth: Azimuth, elevation: Elevation }

// Straight lines join the points, and the last is joined to the first across north.
pub type Skyline { points: List<Point> } where 1 <= points.size <= max_points

pub fn Skyline.flat(elevation: Elevation) -> Skyline {
  Skyline { points: [Point { azimuth: 0.0, elevation }] }
}

// The points may be in any order. Returns none if there are none or too many, or if two have the
// same azimuth.
pub fn Skyline.through(points: [Point]) -> Skyline? {
  sorted = points.sorted_by(point => point.azimuth)
  if not (1 <= sorted.size <= max_points) { return none }
  for i in 1..sorted.size {
    if sorted[i - 1].azimuth == sorted[i].azimuth { return none }
  }

  Skyline { points: sorted }
}

pub fn Skyline.lowest(self) -> F64 {
  @points.map(point => point.elevation).min() else panic("a skyline has a point")
}

pub fn Skyline.elevation_at(self, azimuth: F64) -> F64 {
  passed = @points.partition_point(point => point.azimuth <= azimuth)
  left = @points[(passed - 1).floor_mod(@points.size)]
  right = @points[passed % @points.size]
  start = if passed == 0 { left.azimuth - 360.0 } else { left.azimuth }
  end = if passed == @points.size { right.azimuth + 360.0 } else { right.azimuth }
  left.elevation + (right.elevation - left.elevation) * ((azimuth - start) / (end - start))
}
