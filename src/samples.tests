import ./phases { steps }

const white = Color { red: 1.0, green: 1.0, blue: 1.0 }

fn verdict(x: F64, y: F64, color: Color = white) -> Verdict { Sample { x, y, color }.check(4, 2) }

test "a position is split into a pixel and a phase" {
  expect verdict(2.5, 0.0) is :usable(sample)
    and sample.x == Place { pixel: 2, phase: 256 }
    and sample.y == Place { pixel: 0, phase: 0 }
}

test "a multiple of 1/256 has a phase of its own, between those of the steps beside it" {
  step = each(1..steps)
  x = 2.0 + F64(step) / 256.0
  (position, phase) =
    each((x.nextafter(0.0), 2 * step - 1), (x, 2 * step), (x.nextafter(4.0), 2 * step + 1))
  expect verdict(position, 0.0) is :usable(sample) and sample.x == Place { pixel: 2, phase }
}

test "the picture includes its top and left edges, and not the other two" {
  expect verdict(-0.0, 0.0) is :usable(_)
  expect verdict(F64(4).nextafter(0.0), 1.0) is :usable(sample)
    and sample.x == Place { pixel: 3, phase: 511 }

  for (x, y) in [(4.0, 1.0), (1.0, 2.0), (-1e-300, 1.0), (1.0, -0.5), (1e300, 1.0)] {
    expect verdict(x, y) is :outside
  }
}

test "a position that isn't finite is invalid" {
  bad = each(F64.nan(), F64.infinity(), -F64.infinity())
  expect verdict(bad, 1.0) is :invalid and verdict(1.0, bad) is :invalid
}

test "a channel that's negative or not finite is invalid, even outside the picture" {
  bad = each(F32.nan(), F32.infinity(), -F32.infinity(), -F32.smallest_normal())
  color =
    each(Color { ..white, red: bad }, Color { ..white, green: bad }, Color { ..white, blue: bad })
  expect verdict(each(1.0, 9.0), 1.0, color) is :invalid
}

test "both zeros and the largest float are valid" {
  expect verdict(1.0, 1.0, Color { red: 0.0, green: -0.0, blue: F32.max_value() }) is :usable(_)
}
