// Tests which tiles a review lists, and that a finished tile never changes.

import /film { Film, Rejections }
import /src/helpers { gray }
import /src/noise { Shortfall }
import ./film_helpers { at, fill, final_pixels, progress, push, shortfalls, small }

test "the work list has the noisiest tiles first, and follows new samples" {
  var film = Film.new(small(6, 2, noise_target: 0.1))
  expect progress(edit film) == ([0, 1, 2], [])
  fill(edit film, [0], [1.0, 1.3])
  fill(edit film, [1], [0.0, 1.0])
  expect progress(edit film) == ([2, 1, 0], [])
  expect progress(edit film) == ([2, 1, 0], [])
  fill(edit film, [0], [1.15])
  expect progress(edit film) == ([2, 1], [0])
}

test "one pixel below the minimum keeps a tile on the list, and rejected samples don't help" {
  var film = Film.new(small(6, 2))
  fill(edit film, [0], [1.0, F32.nan(), -1.0], rejected: 2)
  for _ in 0..9 {
    _ = film.add([at(0.5, 0.5, 1.0), at(1.5, 0.5, 1.0), at(0.5, 1.5, 1.0)])
  }

  expect progress(edit film) == ([0, 1, 2], [])
  push(edit film, 1, 1, [1.0])
  expect progress(edit film) == ([1, 2], [0])
}

test "a pixel's first sample only meets an infinite noise target" {
  (noise_target, is_met) = each((1e300, false), (F64.infinity(), true))
  var film = Film.new(small(1, 1, min_samples: 1, noise_target: noise_target))
  push(edit film, 0, 0, [1.0])
  if is_met {
    expect progress(edit film) == ([], [0]) and final_pixels(film, 0) == [gray(1.0)]
  } else {
    expect shortfalls(edit film)
      == [Shortfall { unsettled_pixels: 1, fewest_samples: 1, worst_noise: F64.infinity() }]
  }
}

test "a noisy tile leaves the list at the maximum count, and then takes no more" {
  var film = Film.new(small(6, 2, filter: :gaussian, filter_radius: 1.5, max_samples: 6))
  fill(edit film, [0], [0.0, 1.0, 0.0, 1.0, 0.0])
  expect progress(edit film) == ([1, 2, 0], [])
  fill(edit film, [0], [1.0])
  expect progress(edit film) == ([1, 2], [])

  before = film.preview()
  expect film.add([at(1.9, 0.5, 1.0)]) == 1
  expect film.tally().rejected == Rejections { late: 1 } and film.preview() == before
}

test "a finished tile stays the same, in previews too" {
  var film = Film.new(small(6, 2, filter: :gaussian, filter_radius: 1.5))
  fill(edit film, [0], [0.25, 0.25])
  fill(edit film, [1], [0.5, 0.5])
  _ = film.review()
  first = film.final_tile(0) else panic("the tile is finished")
  fill(edit film, [0, 1], rejected: 2)
  fill(edit film, [2])
  _ = film.review()
  expect film.final_tile(0) == first
  expect [0, 1, 6, 7].map(pixel => film.preview()[pixel]) == first.pixels
}

test "there's no final tile outside the grid" {
  expect Film.new(small(6, 2)).final_tile(each(-1, 3, Int.max_value())) is none
}
