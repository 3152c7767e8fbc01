import ./src/helpers { gray }

fn at(x: F64, y: F64, level: F32) -> Sample { Sample { x, y, color: gray(level) } }

test "bad samples are counted, and leave the picture as the good ones make it" {
  good = [at(1.5, 0.5, 0.25), at(2.25, 1.5, 1.0)]
  var clean = Film.new(default_settings(4, 2)), mixed = Film.new(default_settings(4, 2))
  expect clean.add(good) == 0
  expect mixed.add([at(1.5, 0.5, F32.nan()), good[0], at(4.0, 0.5, 1.0)]) == 2
  expect mixed.add([at(F64.nan(), 0.5, 1.0), at(2.5, 1.5, F32.infinity()), good[1]]) == 2
  expect mixed.preview() == clean.preview()
  expect mixed.tally().received == 6 and mixed.tally().accepted == 2
  expect mixed.tally().rejected == Rejections { invalid: 3, outside: 1 }
}

test "a new film is black" {
  expect Film.new(default_settings(3, 2)).preview() == [gray(0.0); 6]
}
