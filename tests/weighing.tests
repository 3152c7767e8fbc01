// Tests that with `weigh_by_pixel` on, no pixel leans toward a neighbor that has more samples.

import /film { Film, Settings, default_settings }
import /src/filters { Filter }
import /src/helpers { gray }
import ./film_helpers {
  at, drawn_sample, expect_same_picture, final_pixels, progress, push, reported, small, wanted,
}

expect not default_settings(1, 1).weigh_by_pixel

test "a pixel only leans toward a neighbor with more samples if it isn't weighed by pixel" {
  (weigh_by_pixel, levels) = each((true, [F32(3), 2.0, 0.0]), (false, [F32(4.8), 4.0, 0.0]))
  var film =
    Film.new(small(3, 1, tile_size: 32, filter_radius: 1.5, weigh_by_pixel: weigh_by_pixel))
  push(edit film, 0, 0, [6.0; 8])
  for x in 1..3 { push(edit film, x, 0, [0.0, 0.0]) }
  expect progress(edit film) == ([], [0])
  expect final_pixels(film, 0) == levels.map(gray)
  expect reported(film, 0).map(pixel => pixel.accepted) == [8, 2, 2] and wanted(film) == []
}

test "a pixel's own samples are averaged with the filter's weights" {
  (weigh_by_pixel, left, right) = each((true, 18.0 / 7.0, 2.0 / 7.0), (false, 1.5, 2.0 / 19.0))
  settings = small(2, 1, tile_size: 32, filter: :tent, filter_radius: 1.0)
  var film = Film.new(Settings { ..settings, weigh_by_pixel })
  _ = film.add([at(0.25, 0.5, 4.0), at(0.75, 0.5, 2.0)])
  _ = film.add([at(1.25, 0.5, 0.0); 6])
  expect F64(film.preview()[0].red).is_near(left, 1e-6)
  expect F64(film.preview()[1].red).is_near(right, 1e-6)
}

test "weighing by pixel gives the colors that tiles of one pixel do" (
  drawn: [(u8, u8, u8)],
  tile_size: u8,
  filter: Filter,
) {
  settings = small(8, 8, 1 + tile_size % 9, filter, each(0.7, 1.5, 3.0), weigh_by_pixel: true)
  var film = Film.new(settings)
  var tiny = Film.new(Settings { ..settings, tile_size: 1, weigh_by_pixel: false })

  // Half of the levels are above the threshold.
  batch = drawn.map(numbers => drawn_sample(numbers, white: 16.0))
  expect film.add(batch) == 0 and tiny.add(batch) == 0
  expect_same_picture(film.preview(), tiny.preview())
}

test "accepting each of a pixel's samples more than once changes no color" (
  drawn: [(u8, u8, u8)],
  copies: [u8; 64],
  tile_size: u8,
  filter: Filter,
) {
  // Copies would be witnesses for each other, so nothing is held.
  settings = small(
    width: 8,
    height: 8,
    tile_size: 1 + tile_size % 9,
    filter: filter,
    filter_radius: each(0.7, 1.5, 3.0),
    threshold: F64.infinity(),
    weigh_by_pixel: true,
  )

  var plain = Film.new(settings), crowded = Film.new(settings)
  for (x, y, level) in drawn {
    sample = drawn_sample((x, y, level), white: 16.0)
    expect plain.add([sample]) == 0
    expect crowded.add(List.filled(1 + copies[y / 32 * 8 + x / 32] % 4, sample)) == 0
  }

  expect_same_picture(crowded.preview(), plain.preview())
}
