// Tests that a bad sample is counted, and that no pixel gets an invalid number.

import /film { Film, Rejections, Settings, default_settings }
import /src/filters { Filter }
import /src/outliers { Outliers }
import /src/samples { Color, Sample }
import ./film_helpers { at, fill, small }

test "bad samples are counted, and leave the picture as the good ones make it" {
  good = [at(1.5, 0.5, 0.25), at(2.25, 1.5, 1.0)]
  var clean = Film.new(default_settings(4, 2)), mixed = Film.new(default_settings(4, 2))
  expect clean.add(good) == 0
  expect mixed.add([at(1.5, 0.5, F32.nan()), good[0], at(4.0, 0.5, 1.0)]) == 2
  expect mixed.add([at(F64.nan(), 0.5, 1.0), at(2.5, 1.5, F32.infinity()), good[1]]) == 2
  expect mixed.preview() == clean.preview()
  expect mixed.tally().received == 6 and mixed.tally().accepted == 2
  expect mixed.tally().rejected == Rejections { invalid: 3, outside: 1 }
}

type Spoiled = x | y | red | green | blue

fn spoil(sample: Sample, part: Spoiled) -> Sample {
  var bad = sample
  match part {
    :x => bad.x = F64.nan()
    :y => bad.y = F64.infinity()
    :red => bad.color.red = F32.nan()
    :green => bad.color.green = F32.infinity()
    :blue => bad.color.blue = -1.0
  }

  bad
}

test "invalid samples anywhere in a batch change nothing but the counts" (
  drawn: [(u8, u8, u8, Spoiled?)],
) {
  var all = List<Sample>(), good = List<Sample>()
  for (x, y, level, spoiled) in drawn {
    sample = at(F64(x % 24) / 4.0, F64(y % 8) / 4.0, F32(level))
    if spoiled is some(part) {
      all.push(spoil(sample, part))
    } else {
      all.push(sample)
      good.push(sample)
    }
  }

  settings = small(6, 2, filter: :gaussian, filter_radius: 1.5, max_samples: 6)
  var clean = Film.new(settings), mixed = Film.new(settings)
  expect clean.add(good) == 0 and mixed.add(all) == all.size - good.size
  expect mixed.preview() == clean.preview() and mixed.tally().held == clean.tally().held

  // A review only shows a tile's noise once each pixel has two samples.
  fill(edit clean, [0, 1, 2], [0.0, 1.0])
  fill(edit mixed, [0, 1, 2], [0.0, 1.0])
  expect mixed.review() == clean.review()
}

test "whatever bits the colors have, every pixel is finite and not negative" (bits: [[u32; 3]]) {
  settings = default_settings(3, 3)
  outliers = Outliers { ..settings.outliers, threshold: F64.infinity() }
  var film = Film.new(Settings { ..settings, tile_size: 2, filter: each(Filter.all), outliers })
  for i, [red, green, blue] in bits {
    color = Color {
      red: F32.from_bits(red),
      green: F32.from_bits(green),
      blue: F32.from_bits(blue),
    }

    _ = film.add([Sample { x: F64(i % 7) * 0.49, y: F64(i % 5) * 0.7, color }])
  }

  for color in film.preview() {
    expect [color.red, color.green, color.blue].all(
      channel => channel.is_finite() and channel >= 0.0
    )
  }
}
