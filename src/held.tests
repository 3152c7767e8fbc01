import ./helpers { checked, gray }

test "removing a pixel's samples leaves the others" {
  own = [checked(1.2, 2.5, gray(10.0)), checked(1.8, 2.5, gray(20.0))]
  other = checked(2.5, 1.5, gray(30.0))
  var held = Held.new()
  for sample in [own[0], other, own[1]] { held.push(sample) }
  expect held.remove_at(1, 2) == own
  expect held.size == 1 and held.at(1, 2).is_empty() and held.at(2, 1) == [other]
}
