// How long SGP4 holds up, and how fast it can move a satellite. These are worked out by the task
// that answers commands, so they bound whole stretches of time at once, and don't try each second.
part of sgp4

const min_perigee = 1.0 + 100.0 / radius
const max_growth = 1.1                  // of the semi-major axis
const least_worn_eccentricity = -0.001  // The model fails below this.

// How far the mean elements may be from given values, either way.
data Slack { shrink: F64 = 0.0, eccentricity: F64 = 0.0 }

// Returns true if nothing within `slack` of these elements is a breakdown. The model can also fail
// by taking the satellite underground or out of orbit, but not while the perigee is this high.
fn Sgp4.is_sound(self, mean: Mean, slack: Slack) -> Bool {
  (least, most) = (mean.shrink - slack.shrink, mean.shrink + slack.shrink)
  e = max(mean.eccentricity + slack.eccentricity, min_eccentricity)
  least > 0.0
    and most * most <= max_growth
    and mean.eccentricity - slack.eccentricity >= least_worn_eccentricity
    and @shape.major * least * least * (1.0 - e) >= min_perigee
}

// The sound pairs of a shrink and an eccentricity make a convex set. So if both ends of a stretch
// are sound with some slack, so is the straight line between them. A curve strays from that line by
// at most an eighth of its second derivative times the square of the stretch's length.
fn Sgp4.is_sound_between(self, near: F64, far: F64) -> Bool {
  bend = (far - near).powi(2) / 8.0
  slack = Slack {
    shrink: bend * @sinking.shrink.derivative().derivative().limit(far),
    eccentricity: @wobble.c5.abs() * min(bend * @swing_bend_limit(), 2.0),
  }

  @is_sound(@mean(near), slack) and @is_sound(@mean(far), slack)
}

fn Sgp4.slip_rate_limit(self) -> F64 {
  cube_rate = 3.0 * @wobble.eta * (1.0 + @wobble.eta).powi(2) * @anomaly.terms[1]
  @wobble.slip_rate.abs() + @wobble.slip_size.abs() * cube_rate
}

// Bounds the second derivative of the sine in the eccentricity's swing.
fn Sgp4.swing_bend_limit(self) -> F64 {
  (steady, slip) = (@anomaly.terms[1], @slip_rate_limit())
  (steady + slip).powi(2) + 2.0 * steady * slip
}

pub type Seconds = Int where 0 <= it <= 1 << 32

pub table Way | sign: F64 {
  back        | -1.0
  forward     | 1.0
}

// Returns for how many whole seconds from the epoch the model is sure not to break down, up to
// `limit`. A breakdown may be brief and then heal, so only a stretch that's sound throughout is
// passed over.
pub fn Sgp4.lifetime(self, way: Way, limit: Seconds) -> Seconds {
  claim result <= limit

  // These count milliseconds. With strong drag, a second's slack could make a near miss look like a
  // breakdown.
  end = 1000 * limit
  minutes_per_ms = way.sign / 60_000.0
  var reached = 0, step = end
  while step > 0 {
    if @is_sound_between(F64(reached) * minutes_per_ms, F64(reached + step) * minutes_per_ms) {
      reached += step
      step = min(2 * step, end - reached)
    } else {
      step /= 2
    }
  }

  reached / 1000
}

// Returns a speed in km/s that the satellite doesn't exceed in the Earth's frame, at any time
// that's in its lifetime and within `seconds` of the epoch. Strong drag can make that many times
// the speed of a real orbit.
pub fn Sgp4.speed_limit(self, seconds: Seconds) -> F64 {
  minutes = F64(seconds) / 60.0
  major = max_growth * @shape.major
  e = @shape.pear_offset().abs()
    + min(@eccentricity.limit(minutes) + 2.0 * @wobble.c5.abs(), 1.0 - min_perigee / major)

  // This is how fast the ellipse changes, as it's squeezed, turned and shrunk.
  slip = @slip_rate_limit()
  reshaping = @eccentricity.terms[1].abs()
    + @wobble.c5.abs() * (@anomaly.terms[1] + slip)
    + e * (@perigee.terms[1].abs() + slip)
    + 3.0 * @sinking.shrink.derivative().limit(minutes)

  // This is how fast the satellite goes around it. The slip cancels out here.
  going_around = (@anomaly.terms[1] + @perigee.terms[1]).abs()
    + @shape.motion * @sinking.lead.derivative().limit(minutes)
    + 2.0 * @shape.pear_lead().abs() * reshaping

  // Each rate is weighted by the most that it can move the satellite. The ripples add under 1%.
  at_perigee = going_around * ((1.0 + e) / (1.0 - e)).sqrt()
  sweep = @node.derivative().limit(minutes) * (1.0 + e)
  1.01 * (at_perigee + sweep + reshaping * 3.0 / (1.0 - e)) * major * radius / 60.0
}
