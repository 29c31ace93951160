// How a volunteer describes an orbit.

pub const max_revs_per_day = 18.0
pub const max_drag = 1.0  // of either sign

// Mean elements, as a two-line element set gives them. Angles are in degrees.
pub data Elements {
  epoch: Moment,
  inclination: F64,
  node: F64,  // the right ascension of the ascending node
  eccentricity: F64,
  perigee: F64,  // the argument of perigee
  anomaly: F64,  // the mean anomaly
  revs_per_day: F64,
}

// What a two-line element set says. `drag` is its B*.
pub data ElementSet { elements: Elements, drag: F64 } where is_set_epoch(elements.epoch)

// These are the years 1971 to 9998, which leave room in the calendar for a span.
pub fn is_set_epoch(epoch: Moment) -> Bool { 31_536_000 <= epoch.seconds() < 253_370_764_800 }
