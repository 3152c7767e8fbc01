// Tests that light crosses a tile's edge evenly, and that a tile waits for its neighbors' light.

import /film { Film, Rejections, Review, Settings, default_settings }
import /src/filters { Filter }
import /src/grid { Grid }
import /src/helpers { gray }
import ./film_helpers { at, drawn_sample, fill, progress, push, small }

// Positions that are spread evenly across a pixel.
fn across(pixel: Int, count: Int) -> List<F64> {
  List.filled_by(count, i => F64(pixel) + (F64(i) + 0.5) / F64(count))
}

test "a sample at a corner lights all four tiles" {
  var film = Film.new(Settings { ..default_settings(4, 4), tile_size: 2, filter_radius: 1.0 })
  _ = film.add([at(each(1.9, 2.0), each(1.9, 2.0), 1.0)])
  expect film.preview()
    == List.filled_by(16, i => gray(if i is 5 | 6 | 9 | 10 { 1.0 } else { 0.0 }))
}

test "a ramp has no seam where one tile has far more samples than the next" {
  var film = Film.new(Settings { ..default_settings(8, 1), tile_size: 4 })
  for pixel in 0..8 {
    count = if pixel < 4 { 1024 } else { 16 }
    _ = film.add(across(pixel, count).map(x => at(x, 0.5, F32(x))))
  }

  for pixel in 1..7 {
    expect film.preview()[pixel].red.is_near(F32(pixel) + 0.5, 0.005)
  }
}

// Two tiles of 16 by 1 pixels, one black and one white, with this many samples in each pixel.
fn step_edge(count_at: fn(Int) -> Int) -> Film {
  var film = Film.new(Settings { ..default_settings(32, 1), tile_size: 16 })
  for pixel in 0..32 {
    _ = film.add(across(pixel, count_at(pixel)).map(x => at(x, 0.5, F32(pixel / 16))))
  }

  film
}

// The default filter has 15% of its weight beyond each edge of a pixel.
test "a tile that has only just been started leaves no seam in a preview" {
  picture = step_edge(pixel => if pixel <= 16 { 16 } else { 0 }).preview()
  expect picture[15].red.is_near(0.15, 0.005) and picture[16].red.is_near(0.85, 0.005)
}

test "extra samples in the middle of a tile leave no seam at its edge" {
  var film = step_edge(pixel => if pixel is 22..=25 { 1024 } else { 16 })
  expect film.review().finished == [0, 1]
  expect film.final_tile(0) is some(black) and black.pixels[15].red.is_near(0.15, 0.005)
  expect film.final_tile(1) is some(white) and white.pixels[0].red.is_near(0.85, 0.005)
}

test "neither samples out of its reach nor a tile's density change a pixel" (
  drawn: [(u8, u8, u8)],
  pixel: (u8, u8),
  tile_size: u8,
  filter: Filter,
) {
  settings = Settings {
    ..default_settings(8, 8),
    tile_size: 1 + tile_size % 5,
    filter,
    filter_radius: each(1.0, 1.5, 3.0),
  }

  grid = Grid { width: 8, height: 8, tile_size: settings.tile_size }
  (column, row) = (Int(pixel.0 % 8), Int(pixel.1 % 8))
  var plain = Film.new(settings), crowded = Film.new(settings)
  for (x, y, level) in drawn {
    sample = drawn_sample((x, y, level), white: 255.0)
    distance = max((sample.x - F64(column) - 0.5).abs(), (sample.y - F64(row) - 0.5).abs())
    if distance < settings.filter_radius { _ = plain.add([sample]) }

    tile = grid.tile_at(x / 32, y / 32)
    _ = crowded.add(List.filled(1 + tile % 7, sample))
  }

  index = row * 8 + column
  expect crowded.preview()[index].red.is_near(plain.preview()[index].red, 1e-6)
}

test "a tile waits for its neighbors, and takes in their light" {
  var film = Film.new(small(6, 2, filter: :gaussian, filter_radius: 1.5))
  fill(edit film, [0], [0.0, 0.0])
  expect film.review().finished == [] and film.final_tile(0) is none

  fill(edit film, [1])
  expect film.review().finished == [0] and film.final_tile(1) is none
  expect film.final_tile(0) is some(tile) and tile.pixels[0].red == 0.0 and tile.pixels[1].red > 0.0

  fill(edit film, [2])
  expect film.review() == Review { work: [], finished: [1, 2] }
  expect film.review() == Review { work: [], finished: [] }
}

test "a tile waits for just the tiles that the filter reaches" {
  (filter_radius, finished) = each((0.5, 2), (2.5, 1), (2.6, 0))
  var film = Film.new(small(6, 2, filter: :gaussian, filter_radius: filter_radius))
  fill(edit film, [0, 1])
  expect film.review().finished.size == finished
}

test "a tile waits for a neighbor that holds a sample" {
  var film = Film.new(small(8, 1, filter: :gaussian, filter_radius: 1.5, max_samples: 2))
  fill(edit film, [0, 1])
  push(edit film, 3, 0, [100.0])
  expect progress(edit film) == ([2, 3], [])

  fill(edit film, [2])
  expect progress(edit film) == ([3], [0, 1])
  expect film.tally().held == 0 and film.tally().rejected == Rejections { uncorroborated: 1 }
}
