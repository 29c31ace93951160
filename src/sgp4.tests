import ./samples { Dragged, epoch }

// A set's numbers in the order of its second line, and then B*. The epoch makes no difference to a
// position in a frame that doesn't turn.
fn model_of(numbers: [F64; 7]) -> Sgp4 {
  [inclination, node, eccentricity, perigee, anomaly, revs_per_day, drag] = numbers
  elements = Elements {
    epoch: Moment.from_seconds(epoch),
    inclination,
    node,
    eccentricity,
    perigee,
    anomaly,
    revs_per_day,
  }

  Sgp4(elements, drag)
}

// Returns how many meters the model is from a position in a frame that doesn't turn.
fn miss(model: Sgp4, minutes: F64, expected: Vec3<F64>) -> F64 {
  at = model.epoch + 60.0 * minutes
  (x, y) = rotate(expected.x, expected.y, -earth.angle_at(at))
  (model.position(at) - vec3(x, y, expected.z)).length() * 1000.0
}

// The next five are test cases of "Revisiting Spacetrack Report #3", by their catalog numbers.
test "00005, an oval orbit, is within a meter of its published positions" {
  model = model_of([34.2682, 348.7242, 0.1859667, 331.7664, 19.3264, 10.82419157, 0.28098e-4])
  expect miss(model, 0.0, vec3(7022.4653, -1400.0830, 0.0400)) < 1.0
  expect miss(model, 360.0, vec3(-7154.0312, -3783.1768, -3536.1941)) < 1.0
  expect miss(model, 1440.0, vec3(-938.5592, -6268.1875, -4294.0292)) < 1.0
  expect miss(model, 4320.0, vec3(-9060.4737, 4658.7095, 813.6867)) < 1.0
}

test "06251, with ordinary drag, is within a meter of its published positions" {
  model = model_of([58.0579, 54.0425, 0.0030035, 139.1568, 221.1854, 15.56387291, 0.12808e-3])
  expect miss(model, 0.0, vec3(3988.3102, 5498.9666, 0.9006)) < 1.0
  expect miss(model, 120.0, vec3(-3935.6980, 409.1098, 5471.3358)) < 1.0
}

test "28057, which is all but circular, is within a meter of its published positions" {
  model = model_of([98.4283, 247.6961, 0.0000884, 88.1964, 271.9322, 14.35478080, 0.35940e-4])
  expect miss(model, 0.0, vec3(-2715.2824, -6619.2644, -0.0134)) < 1.0
  expect miss(model, 120.0, vec3(-1816.8792, -1835.7876, 6661.0793)) < 1.0
}

test "88888, with a perigee under 220 km, is within a meter of its published positions" {
  model = model_of([72.8435, 115.9689, 0.0086731, 52.6988, 110.5714, 16.05824518, 0.66816e-4])
  expect miss(model, 0.0, vec3(2328.9698, -5995.2205, 1719.9730)) < 1.0
  expect miss(model, 360.0, vec3(2456.1071, -6071.9386, 1222.8977)) < 1.0
}

test "28350, with a perigee under 156 km, is within a meter of its published positions" {
  model = model_of([64.9977, 345.6130, 0.0024870, 260.7578, 99.9590, 16.47856722, 0.18678e-3])
  expect miss(model, 0.0, vec3(6333.0812, -1580.8285, 90.6936)) < 1.0
  expect miss(model, 120.0, vec3(-3990.9385, 3052.9834, 4155.3270)) < 1.0
  expect miss(model, 1440.0, vec3(-4527.9087, -723.2920, -4527.4461)) < 1.0
}

// These are from a separate program that follows the report's listing. Each is a month from its
// epoch, or a minute from a breakdown, where the smallest terms count for most.
test "strong drag is followed to within a meter, long before and after the epoch" {
  coming_down = model_of([97.4, 40.0, 0.001, 120.0, 240.0, 16.0, 0.001])
  expect miss(coming_down, -43_200.0, vec3(-5691.1220, -317.4950, -3354.3184)) < 1.0
  expect miss(coming_down, 30_174.0, vec3(-1767.0100, -4733.4780, 4066.6161)) < 1.0

  oval = model_of([63.0, 10.0, 0.45, 30.0, 100.0, 6.5, 0.5])
  expect miss(oval, -10_899.0, vec3(-13_192.0380, -1157.8876, 4551.4145)) < 1.0
  expect miss(oval, 10_053.0, vec3(-5296.0279, -6087.5325, -11_134.1404)) < 1.0

  pushed = model_of([28.0, 300.0, 0.0002, 200.0, 80.0, 15.0, -0.3])
  expect miss(pushed, -8848.0, vec3(-4465.2061, -3957.5083, -2741.6589)) < 1.0
  expect miss(pushed, 16_424.0, vec3(4361.7342, 4779.4615, 166.9363)) < 1.0

  westward = model_of([180.0, 5.0, 0.02, 45.0, 45.0, 15.2, 0.01])
  expect miss(westward, 43_200.0, vec3(-6315.9850, 2325.6577, 0.0)) < 1.0

  circle = model_of([10.0, 5.0, 0.0, 45.0, 45.0, 14.0, 1.0])
  expect miss(circle, 24_892.0, vec3(-6829.0934, 62.4216, -1153.2509)) < 1.0
}

const month = 30 * 86_400

// The plain version, which looks at one moment.
fn has_broken_down(model: Sgp4, way: Way, seconds: Int, ms: Int = 0) -> Bool {
  mean = model.mean(way.sign * (F64(seconds) + F64(ms) / 1000.0) / 60.0)
  growth = mean.shrink * mean.shrink
  perigee = model.shape.major * growth * (1.0 - max(mean.eccentricity, 1e-6))
  not (-0.001 <= mean.eccentricity < 1.0) or (perigee - 1.0) * 6378.135 < 100.0 or growth > 1.1
}

// Looks all through the lifetime, and closely at its last few revolutions.
fn check_lifetime(model: Sgp4) {
  for way in Way.all {
    lifetime = model.lifetime(way, month)
    if lifetime < month {
      expect List.filled_by(1002, ms => ms).any(ms => has_broken_down(model, way, lifetime, ms))
    }

    for seconds in 0..lifetime by lifetime / 500 + 1 {
      expect not has_broken_down(model, way, seconds)
    }

    for seconds in max(lifetime - 30_000, 0)..lifetime by 20 {
      expect not has_broken_down(model, way, seconds)
    }
  }
}

test "a lifetime ends at the first breakdown" (set: Dragged) {
  check_lifetime(Sgp4(set.elements(), set.drag()))
}

test "so do those of assorted sets" {
  for set in samples.assorted(400) { check_lifetime(Sgp4(set.elements(), set.drag())) }
}

// The separate program tried every five seconds, and then each second.
test "each kind of breakdown is found to the second" {
  (numbers, back, forward) = each(
    ([51.64, 200.0, 0.0005, 90.0, 270.0, 15.5, each(0.0, 0.0003)], month, month),
    ([97.4, 40.0, 0.001, 120.0, 240.0, 16.0, 0.001], month, 1_810_519),
    ([63.0, 10.0, 0.45, 30.0, 100.0, 6.5, 0.5], 653_977, 603_284),
    ([28.0, 300.0, 0.0002, 200.0, 80.0, 15.0, -0.3], 530_927, 985_550),
    ([120.0, 5.0, 0.3, 45.0, 45.0, 9.7, 0.02], 17_530, 57_360),
    ([10.0, 5.0, 0.0, 45.0, 45.0, 14.0, 1.0], month, 1_493_597),
  )
  model = model_of(numbers)
  expect (model.lifetime(:back, month), model.lifetime(:forward, month)) == (back, forward)
}

// With the stronger drag, the eccentricity dips too low for four seconds. With the weaker, it just
// misses, and the model holds for another revolution.
test "a breakdown counts however brief it is, and a near miss doesn't" {
  (drag, lifetime) = each((0.2942778, 51_654), (0.2942776, 56_155))
  model = model_of([10.0, 5.0, 0.0, 45.0, 0.0, 15.5, drag])
  expect model.lifetime(:forward, month) == lifetime
  expect not has_broken_down(model, :forward, 51_660)
}

test "a breakdown may come and go between two whole seconds" {
  set = Dragged { height: 6, oval: 1, tilt: 7, strength: 0, is_pushed: true, angles: [0, 51, 166] }
  model = Sgp4(set.elements(), set.drag())
  expect model.lifetime(:forward, month) == 557
  expect [0, 100, 1000].map(ms => has_broken_down(model, :forward, 557, ms)) == [false, true, false]
}
