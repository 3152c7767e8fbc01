// Tests what a report says of each pixel, and which pixels are wanted.

import random

import /film { Film, Settings }
import /src/grid { Area }
import /src/helpers { gray }
import /src/reports { PixelReport, TileReport }
import /src/samples { Sample }
import ./film_helpers {
  all_tiles, at, fill, final_pixels, progress, push, reported, small, wanted, wanted_in,
}

test "there's no report outside the grid" {
  film = Film.new(small(3, 1, tile_size: 32, weigh_by_pixel: true))
  expect film.report(each(Int.min_value(), -1, 1, Int.max_value())) is none
}

test "a held sample makes the pixels around it wanted, but keeps no other tile on the list" {
  var film = Film.new(small(6, 1, tile_size: 3, weigh_by_pixel: true))
  fill(edit film, [0, 1])
  push(edit film, 2, 0, [100.0])
  expect reported(film, 0)[2] == PixelReport { accepted: 2, held: 1, noise: 0.0, is_wanted: true }
  expect wanted(film) == [1, 2, 3]
  expect progress(edit film) == ([0], [1]) and wanted(film) == [1, 2]
}

test "a pixel that only gets invalid samples stays wanted, and its neighbors until the maximum" {
  var film = Film.new(small(3, 1, tile_size: 32, max_samples: 4, weigh_by_pixel: true))
  empty = PixelReport { accepted: 0, held: 0, noise: F64.infinity(), is_wanted: true }
  expect film.report(0) == TileReport {
    area: Area { left: 0, top: 0, right: 3, bottom: 1 },
    pixels: [empty, empty, empty],
  }

  for round in 0..2 {
    for x in [0, 2] { push(edit film, x, 0, [1.0, 1.0]) }
    push(edit film, 1, 0, [F32.nan()], rejected: 1)
    if round == 0 { expect wanted(film) == [0, 1, 2] }
  }

  expect wanted(film) == [1] and reported(film, 0)[1] == empty
}

test "a pixel is wanted for one across a tile's corner, unless its own tile has left the list" {
  var film = Film.new(small(6, 6, tile_size: 3, weigh_by_pixel: true))
  for y in 0..6 {
    for x in 0..6 {
      if not (x == y and x is 2 | 5) { push(edit film, x, y, [1.0, 1.0]) }
    }
  }

  expect film.review().work.map(item => (item.tile, item.shortfall.unsettled_pixels))
    == [(0, 1), (3, 1)]
  expect wanted_in(film, 0) == [(1, 1), (2, 1), (1, 2), (2, 2)]
  expect wanted_in(film, 3) == [(3, 3), (4, 4), (5, 4), (4, 5), (5, 5)]
  expect wanted_in(film, 1) == [] and wanted_in(film, 2) == []
}

test "a sample for an unwanted pixel is taken, and a report shows it before any review" {
  var film = Film.new(small(5, 1, tile_size: 32, weigh_by_pixel: true))
  for x in 1..5 { push(edit film, x, 0, [1.0, 1.0]) }
  expect progress(edit film) == ([0], []) and wanted(film) == [0, 1]

  push(edit film, 4, 0, [4.0])
  pixel = reported(film, 0)[4]
  expect pixel.accepted == 3 and pixel.noise.is_near(0.5, 1e-12)
  expect wanted(film) == [0, 1, 3, 4]
}

test "a sample that's accepted after its tile has closed is weighed and reported in its pixel" {
  var film = Film.new(small(4, 1, filter_radius: 1.5, max_samples: 2, weigh_by_pixel: true))
  fill(edit film, [0])
  push(edit film, 1, 0, [100.0])
  expect progress(edit film) == ([1], []) and wanted(film) == [2, 3]
  expect reported(film, 0)[1] == PixelReport { accepted: 2, held: 1, noise: 0.0, is_wanted: false }

  push(edit film, 2, 0, [100.0; 3])
  push(edit film, 3, 0, [1.0, 1.0])
  expect progress(edit film) == ([], [0, 1])
  expect final_pixels(film, 0) == [gray(17.5), gray(45.0)]
  expect final_pixels(film, 1) == [gray(45.0), gray(50.5)]

  pixels = reported(film, 0) + reported(film, 1)
  expect pixels.map(pixel => (pixel.accepted, pixel.held)) == [(2, 0), (3, 0), (3, 0), (2, 0)]
  expect pixels[1].noise.is_near(33.0 / 34.0, 1e-12)
}

test "following the reports ends a render, in the same steps however it's weighed" (seed: u32) {
  var rng = random.new(seed)
  settings = small(
    width: 1 + rng.below(12),
    height: 1 + rng.below(9),
    tile_size: 1 + rng.below(6),
    filter_radius: 0.5 + F64(rng.below(3)),
    max_samples: 2 + rng.below(12),
    weigh_by_pixel: true,
  )

  var film = Film.new(settings), other = Film.new(Settings { ..settings, weigh_by_pixel: false })
  var finals = Map<Size, TileReport?>()
  loop {
    review = film.review()
    expect other.review() == review and other.tally() == film.tally()
    for tile in review.finished { finals[tile] = film.report(tile) }
    for tile, report in finals { expect film.report(tile) == report }

    var batch = List<Sample>(), pixels = List<PixelReport>()
    for tile in all_tiles(film) {
      expect other.report(tile) == film.report(tile)
      expect wanted_in(film, tile).is_empty() != review.work.any(item => item.tile == tile)
      pixels.append(reported(film, tile))
      for (x, y) in wanted_in(film, tile) {
        level = if rng.below(20) == 0 { F32(2 << rng.below(6)) } else { 1.0 }
        batch.push(at(F64(x) + rng.float() / 2.0, F64(y) + rng.float() / 2.0, level))
      }
    }

    expect pixels.sum(pixel => pixel.accepted) == film.tally().accepted
    expect pixels.sum(pixel => pixel.held) == film.tally().held
    if review.work.is_empty() { break }
    expect film.add(batch) == 0 and other.add(batch) == 0
  }
}
