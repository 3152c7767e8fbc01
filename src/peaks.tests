test "a pixel's lowest peak is the third highest value that it was given" (given: [(Bool, u8)]) {
  var peaks = Peaks.new(2, 1, 3)
  for (is_right, value) in given { _ = peaks.raise(Int(is_right), 0, F32(value)) }
  for x in 0..2 {
    own = given.filter(pair => Int(pair.0) == x).map(pair => pair.1).sorted().reversed()
    expect peaks.lowest(x, 0) == F32(own.get(2) else 0)
  }
}
