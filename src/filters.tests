fn reach(radius: Radius) -> Int { Kernel.new(:box, radius).reach }

test reach {
  0.5  => 0
  0.51 => 1
  1.5  => 1
  1.51 => 2
  16.0 => 16
}

test "each filter has its usual shape" {
  expect Filter.box.weight(0.99) == 1.0 and Filter.tent.weight(0.25) == 0.75
  expect Filter.gaussian.weight(1.0 / 3.0).is_near(0.60653 - 0.01111, 1e-5)
  expect Filter.blackman_harris.weight(0.0).is_near(1.0, 1e-9)
  expect Filter.blackman_harris.weight(0.5).is_near(0.21747, 1e-9)
  expect Filter.all.all(filter => filter.weight(1.0) == 0.0)
}

test "weights are symmetric, are from 0 to 1, and never miss a sample's own pixel" {
  kernel = Kernel.new(each(Filter.all), each(0.5, 0.7, 1.0, 1.5, 2.0, 16.0))
  for phase in 0..phases {
    weights = kernel.weights(phase)
    if phase > 0 {
      expect weights == kernel.weights(phases - phase).reversed()
    } else {
      // A sample on a pixel's edge is halfway between two centers.
      expect weights[..2 * kernel.reach] == weights[..2 * kernel.reach].reversed()
    }

    expect weights.all(weight => 0.0 <= weight <= 1.0) and weights[kernel.reach] > 0.0
  }
}

test "a run's share is the area under the filter there" {
  (from, to, fraction) = each((0, 5, 2.0 / 9.0), (5, 6, 5.0 / 9.0), (5, 32, 7.0 / 9.0))
  tent = Kernel.new(:tent, 1.5)
  expect (tent.share(5, from, to) / tent.share(5, 0, 32)).is_near(fraction, 1e-9)
}

// Where a curve meets zero, rounding could take a weight below it, and Kernel.new would panic.
test "a radius that only just reaches a pixel's center gives no negative weight" {
  distance = each(0.5, 1.5, 3.5, 15.5) + each(0.0, 0.5, 1.0, 1.5, 77.5, 127.5) / F64(steps)
  kernel = Kernel.new(each(Filter.all), distance.nextafter(17.0))
  expect kernel.table.all(weight => weight >= 0.0)
}
