// How a volunteer describes an orbit.

// Mean elements, as a two-line element set gives them. Angles are in degrees.
pub data Elements {
  epoch: Moment,
  inclination: F64,
  node: F64,  // the right ascension of the ascending node
  eccentricity: F64,
  perigee: F64,  // the argument of perigee
  anomaly: F64,  // the mean anomaly
  revs_per_day: F64,
}
