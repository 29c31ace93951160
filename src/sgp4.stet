// The model with drag: near-Earth SGP4, as in "Revisiting Spacetrack Report #3" (2006). Names such
// as c1, d2, eta and xi are the report's. So are the units, which are Earth radii, minutes and
// radians, except in what's public.
part sgp4_limits

import math { tau }
import vectors { Vec3, vec3 }
import ./earth
import ./elements { Elements }
import ./ellipse { rotate, solve_kepler }
import ./polynomial { Polynomial }

// Element sets are fitted with these constants of WGS-72, so earth.stet's won't do.
const radius = 6378.135  // in km
const ke = 60.0 / (radius.powi(3) / 398_600.8).sqrt()
const j2 = 0.001082616
const j3 = -0.00000253881
const j4 = -0.00000165597

const min_eccentricity = 1e-6  // The model uses this in place of any that's less.

// The ellipse at the epoch.
data Shape {
  motion: F64,
  major: F64,
  eccentricity: F64,
  cos: F64,  // of the inclination
  sin: F64,
}

// A set's mean motion includes part of the bulge's effect, which this takes out.
fn Shape.of(elements: Elements) -> Shape {
  e = elements.eccentricity
  inclination = elements.inclination.to_radians()
  cos = inclination.cos()
  given = elements.revs_per_day * tau / 1440.0
  bulge = 0.75 * j2 * (3.0 * cos * cos - 1.0) / (1.0 - e * e).pow(1.5)
  a1 = major_for(given)
  delta = bulge / (a1 * a1)
  a0 = a1 * (1.0 - delta / 3.0 - delta * delta - 134.0 / 81.0 * delta.powi(3))
  motion = given / (1.0 + bulge / (a0 * a0))
  Shape { motion, major: major_for(motion), eccentricity: e, cos, sin: inclination.sin() }
}

fn major_for(motion: F64) -> F64 { (ke / motion).pow(2.0 / 3.0) }

fn Shape.perigee_km(self) -> F64 { (@major * (1.0 - @eccentricity) - 1.0) * radius }

// How fast gravity alone changes each angle. `main_node` is the first-order part of `node`.
data Rates { anomaly: F64, perigee: F64, node: F64, main_node: F64 }

fn Shape.rates(self) -> Rates {
  beta2 = 1.0 - @eccentricity * @eccentricity
  p2 = (@major * beta2).powi(2)
  (cos2, cos4) = (@cos.powi(2), @cos.powi(4))
  first = 1.5 * j2 * @motion / p2
  second = 0.5 * first * j2 / p2
  fourth = -0.46875 * j4 * @motion / (p2 * p2)
  speedup = 0.5 * first * (3.0 * cos2 - 1.0) + 0.0625 * second * (13.0 - 78.0 * cos2 + 137.0 * cos4)
  Rates {
    anomaly: @motion + beta2.sqrt() * speedup,
    perigee: 0.5 * first * (5.0 * cos2 - 1.0)
      + 0.0625 * second * (7.0 - 114.0 * cos2 + 395.0 * cos4)
      + fourth * (3.0 - 36.0 * cos2 + 49.0 * cos4),
    node: @cos * (0.5 * second * (4.0 - 19.0 * cos2) + 2.0 * fourth * (3.0 - 7.0 * cos2) - first),
    main_node: -first * @cos,
  }
}

// The air's density falls with the fourth power of the distance above `s`. `pull` is B* times that
// density at the orbit's mean distance.
data Air { s: F64, xi: F64, eta: F64, pull: F64 }

fn Shape.air(self, drag: F64) -> Air {
  floor_km = (@perigee_km() - 78.0).clamp(20.0, 78.0)
  s = 1.0 + floor_km / radius
  xi = 1.0 / (@major - s)
  pull = drag * ((120.0 - floor_km) / radius * xi).powi(4)
  Air { s, xi, eta: @major * @eccentricity * xi, pull }
}

// The report's drag coefficients. Here each of them includes the factor B*.
data Decay { c1: F64, c4: F64, c5: F64 }

fn Shape.decay(self, air: Air, perigee: F64) -> Decay {
  (e, eta, eta2) = (@eccentricity, air.eta, air.eta * air.eta)
  psi2 = (1.0 - eta2).abs()
  pull = air.pull / psi2.pow(3.5)
  bulge = j2 * air.xi / psi2
  tilt = 3.0 * @cos * @cos - 1.0
  c1_round = @major * (1.0 + 1.5 * eta2 + e * eta * (4.0 + eta2))
  c1_bulge = 0.375 * tilt * (8.0 + 3.0 * eta2 * (8.0 + eta2))
  c4_round = eta * (2.0 + 0.5 * eta2) + e * (0.5 + 2.0 * eta2)
  c4_bulge = 3.0 * tilt * (1.0 - 2.0 * e * eta + eta2 * (1.5 - 0.5 * e * eta))
    - 0.75 * @sin * @sin * (2.0 * eta2 - e * eta * (1.0 + eta2)) * (2.0 * perigee).cos()
  scale = 2.0 * pull * @major * (1.0 - e * e)
  Decay {
    c1: pull * @motion * (c1_round + bulge * c1_bulge),
    c4: scale * @motion * (c4_round + bulge / @major * c4_bulge),
    c5: scale * (1.0 + 2.75 * (eta2 + e * eta) + e * eta * eta2),
  }
}

// `shrink` is the square root of the semi-major axis, as a share of that at the epoch. `lead` is
// how many minutes ahead of its schedule that has put the satellite.
data Sinking { shrink: Polynomial<5>, lead: Polynomial<6> }

fn Sinking.steady(c1: F64) -> Sinking {
  Sinking {
    shrink: Polynomial { terms: [1.0, -c1, 0.0, 0.0, 0.0] },
    lead: Polynomial { terms: [0.0, 0.0, 1.5 * c1, 0.0, 0.0, 0.0] },
  }
}

fn Sinking.quickening(c1: F64, major: F64, air: Air) -> Sinking {
  d2 = 4.0 * major * air.xi * c1 * c1
  d3 = d2 * air.xi * c1 * (17.0 * major + air.s) / 3.0
  d4 = d2 * major * (air.xi * c1).powi(2) * (221.0 * major + 31.0 * air.s) / 6.0
  l3 = d2 + 2.0 * c1 * c1
  l4 = 0.25 * (3.0 * d3 + c1 * (12.0 * d2 + 10.0 * c1 * c1))
  l5 = 0.2 * (3.0 * d4 + 12.0 * c1 * d3 + 6.0 * d2 * d2 + 15.0 * c1 * c1 * (2.0 * d2 + c1 * c1))
  Sinking {
    shrink: Polynomial { terms: [1.0, -c1, -d2, -d3, -d4] },
    lead: Polynomial { terms: [0.0, 0.0, 1.5 * c1, l3, l4, l5] },
  }
}

// What drag does within each revolution. The eccentricity swings by `c5` each way, and the perigee
// slips along the orbit, both steadily and to and fro.
data Wobble {
  c5: F64 = 0.0,
  sine_at_epoch: F64 = 0.0,
  slip_rate: F64 = 0.0,
  slip_size: F64 = 0.0,
  eta: F64 = 0.0,
  cube_at_epoch: F64 = 0.0,
}

fn Shape.wobble(self, air: Air, c5: F64, anomaly: F64, perigee: F64) -> Wobble {
  swing = Wobble { c5, sine_at_epoch: anomaly.sin() }
  if @eccentricity <= 1e-4 { return swing }
  Wobble {
    ..swing,
    slip_rate: -2.0 * air.pull * air.xi * j3 / j2 * @motion * @sin / @eccentricity * perigee.cos(),
    slip_size: -2.0 / 3.0 * air.pull / (@eccentricity * air.eta),
    eta: air.eta,
    cube_at_epoch: (1.0 + air.eta * anomaly.cos()).powi(3),
  }
}

pub type Sgp4 {
  epoch: F64,  // in Unix time
  shape: Shape,
  sinking: Sinking,
  wobble: Wobble,
  eccentricity: Polynomial<2>,
  anomaly: Polynomial<2>,
  perigee: Polynomial<2>,
  node: Polynomial<3>,  // in the Earth's frame, so it's a longitude
}

// `drag` is B*.
pub fn Sgp4.new(elements: Elements, drag: F64) -> Sgp4 {
  epoch = F64(elements.epoch.micros()) / 1e6
  (anomaly, perigee) = (elements.anomaly.to_radians(), elements.perigee.to_radians())
  shape = Shape.of(elements)
  (rates, air) = (shape.rates(), shape.air(drag))
  decay = shape.decay(air, perigee)

  // The model leaves out its finer terms for a low perigee.
  (sinking, wobble) = if shape.perigee_km() < 220.0 {
    (Sinking.steady(decay.c1), Wobble {})
  } else {
    (Sinking.quickening(decay.c1, shape.major, air), shape.wobble(air, decay.c5, anomaly, perigee))
  }

  node = [
    elements.node.to_radians() - earth.angle_at(epoch),
    rates.node - 60.0 * earth.spin,
    3.5 * (1.0 - shape.eccentricity.powi(2)) * rates.main_node * decay.c1,
  ]

  Sgp4 {
    epoch,
    shape,
    sinking,
    wobble,
    eccentricity: Polynomial { terms: [shape.eccentricity, -decay.c4] },
    anomaly: Polynomial { terms: [anomaly, rates.anomaly] },
    perigee: Polynomial { terms: [perigee, rates.perigee] },
    node: Polynomial { terms: node },
  }
}

// The mean elements at one time. The eccentricity may have been worn down to less than zero.
data Mean { shrink: F64, eccentricity: F64, anomaly: F64, perigee: F64 }

fn Sgp4.mean(self, minutes: F64) -> Mean {
  steady = @anomaly.at(minutes)
  cube = (1.0 + @wobble.eta * steady.cos()).powi(3)
  slip = @wobble.slip_rate * minutes + @wobble.slip_size * (cube - @wobble.cube_at_epoch)
  swing = @wobble.c5 * ((steady + slip).sin() - @wobble.sine_at_epoch)
  Mean {
    shrink: @sinking.shrink.at(minutes),
    eccentricity: @eccentricity.at(minutes) - swing,
    anomaly: steady + slip + @shape.motion * @sinking.lead.at(minutes),
    perigee: @perigee.at(minutes) - slip,
  }
}

// The Earth's pear shape pulls the ellipse off center, and moves the satellite along it. These two
// say how strongly.
fn Shape.pear_offset(self) -> F64 { -0.5 * j3 / j2 * @sin }

fn Shape.pear_lead(self) -> F64 {
  0.5 * @pear_offset() * (3.0 + 5.0 * @cos) / max(1.0 + @cos, 1.5e-12)
}

// Returns the satellite's position in the Earth's frame, in km. The model mustn't have broken down.
pub fn Sgp4.position(self, unix_time: F64) -> Vec3<F64> {
  minutes = (unix_time - @epoch) / 60.0
  mean = @mean(minutes)
  major = @shape.major * mean.shrink * mean.shrink
  mean_e = max(mean.eccentricity, min_eccentricity)
  mean_p = major * (1.0 - mean_e * mean_e)

  // This vector points to the perigee, and its length is the eccentricity.
  e_x = mean_e * mean.perigee.cos()
  e_y = mean_e * mean.perigee.sin() + @shape.pear_offset() / mean_p
  (e, perigee) = ((e_x * e_x + e_y * e_y).sqrt(), e_y.atan2(e_x))
  from_node = mean.anomaly + mean.perigee + @shape.pear_lead() * e_x / mean_p

  eccentric = solve_kepler((from_node - perigee).floor_mod(tau), e)
  beta = (1.0 - e * e).sqrt()
  (x, y) = rotate(major * (eccentric.cos() - e), major * beta * eccentric.sin(), perigee)
  @shape.place(x, y, major * beta * beta, beta, @node.at(minutes)).scale(radius)
}

// Takes a point in the orbit's plane, whose x axis is at the node, and adds the ripples that the
// bulge makes twice in each revolution.
fn Shape.place(self, x: F64, y: F64, p: F64, beta: F64, node: F64) -> Vec3<F64> {
  r2 = x * x + y * y
  (cos_2u, sin_2u) = ((x * x - y * y) / r2, 2.0 * x * y / r2)
  bulge = 0.5 * j2 / (p * p)
  stretch = 1.0
    - 1.5 * bulge * beta * (3.0 * @cos * @cos - 1.0)
    + 0.5 * bulge * p * @sin * @sin * cos_2u / r2.sqrt()
  (along, across) = rotate(x, y, -0.25 * bulge * (7.0 * @cos * @cos - 1.0) * sin_2u)
  (level, z) = rotate(across * @cos, across * @sin, 1.5 * bulge * @cos * @sin * cos_2u)
  (fixed_x, fixed_y) = rotate(along, level, node + 1.5 * bulge * @cos * sin_2u)
  vec3(fixed_x, fixed_y, z).scale(stretch)
}
