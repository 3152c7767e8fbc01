// Tests that a bright sample is held until its witnesses come, or until none can.

import random

import /film { Film, Rejections, Review, Tally }
import /src/helpers { gray }
import /src/noise { Shortfall }
import /src/samples { Color, Sample }
import ./film_helpers {
  all_tiles, at, expect_same_picture, fill, final_pixels, progress, push, shortfalls, small,
}

test "a lone firefly is held, counts for nothing, and is rejected when its tile closes" {
  var film = Film.new(small(6, 2, filter: :gaussian, filter_radius: 1.5, max_samples: 6))
  fill(edit film, [0], [0.5])
  for (x, y) in [(1, 0), (0, 1), (1, 1)] { push(edit film, x, y, [0.5]) }
  before = film.preview()
  expect film.add([Sample { x: 0.5, y: 0.5, color: Color { ..gray(0.0), blue: 1e6 } }]) == 0
  expect progress(edit film) == ([0, 1, 2], []) and film.tally().held == 1

  push(edit film, 0, 0, [0.5; 4])
  expect progress(edit film) == ([1, 2, 0], [])
  push(edit film, 0, 0, [0.5])
  expect progress(edit film) == ([1, 2], []) and film.preview() == before
  expect film.tally()
    == Tally { received: 13, accepted: 12, held: 0, rejected: Rejections { uncorroborated: 1 } }
}

test "witnesses in the next tile release a held sample, but not a far brighter one" {
  var film = Film.new(small(6, 2, filter: :gaussian))
  _ = film.add([at(1.5, 0.5, 100.0), at(1.5, 1.5, 1e6), at(2.5, 0.5, 90.0)])
  expect film.tally().held == 3 and film.preview()[1] == gray(0.0)
  _ = film.add([at(2.5, 1.5, 80.0)])
  expect film.tally().held == 1 and film.tally().accepted == 3
  expect film.preview()[1] == gray(100.0) and film.preview()[7] == gray(0.0)
}

test "a scene that's bright all over loses nothing" {
  var film = Film.new(small(6, 2, filter: :gaussian, filter_radius: 1.5))
  fill(edit film, [0, 1, 2], [F32.max_value(); 2])
  expect film.review().finished == [0, 1, 2] and film.tally().accepted == 24
  expect film.preview() == [gray(F32.max_value()); 12]
}

test "with a threshold of 0, the faintest light is held and black isn't" {
  var film = Film.new(small(1, 1, max_samples: 2, threshold: 0.0))
  push(edit film, 0, 0, [0.0, 1e-30])
  expect film.tally().accepted == 1 and film.tally().held == 1 and film.preview() == [gray(0.0)]
}

// One pixel, which has no noise and holds a sample of 100.
fn star() -> Film {
  var film = Film.new(small(1, 1))
  push(edit film, 0, 0, [0.5, 0.5, 100.0])
  expect shortfalls(edit film)
    == [Shortfall { unsettled_pixels: 1, fewest_samples: 2, worst_noise: 0.0 }]
  expect film.tally().held == 1
  film
}

test "a pixel that holds a sample stays on the list, so that its witnesses can come" {
  var film = star()
  push(edit film, 0, 0, [100.0, 100.0, 100.0, 0.5, 0.5])
  expect film.review() == Review { work: [], finished: [0] }
  expect final_pixels(film, 0) == [gray(50.25)]
  expect film.tally() == Tally { received: 8, accepted: 8, held: 0, rejected: Rejections {} }
}

test "a true firefly keeps its pixel on the list until the maximum count" {
  var film = star()
  push(edit film, 0, 0, [0.5; 5])
  expect shortfalls(edit film)
    == [Shortfall { unsettled_pixels: 1, fewest_samples: 7, worst_noise: 0.0 }]

  push(edit film, 0, 0, [0.5])
  expect film.review() == Review { work: [], finished: [0] }
  expect final_pixels(film, 0) == [gray(0.5)]
  expect film.tally()
    == Tally { received: 9, accepted: 8, held: 0, rejected: Rejections { uncorroborated: 1 } }
}

test "holding a sample unsettles a pixel that the last review found settled" {
  var film = Film.new(small(2, 1))
  push(edit film, 0, 0, [1.0, 1.0])
  expect shortfalls(edit film).map(shortfall => shortfall.unsettled_pixels) == [1]
  push(edit film, 0, 0, [100.0])
  expect shortfalls(edit film).map(shortfall => shortfall.unsettled_pixels) == [2]
}

// Two tiles, of which the first has closed, and holds a sample of 100 beside the second.
fn highlight_at_edge() -> Film {
  var film = Film.new(small(4, 1, max_samples: 2))
  fill(edit film, [0])
  push(edit film, 1, 0, [100.0])
  expect progress(edit film) == ([1], []) and film.tally().held == 1
  film
}

test "a sample at a closed tile's edge waits for witnesses in the next tile" {
  var film = highlight_at_edge()
  push(edit film, 1, 0, [100.0], rejected: 1)

  push(edit film, 2, 0, [100.0; 3])
  push(edit film, 3, 0, [1.0, 1.0])
  expect film.tally()
    == Tally { received: 11, accepted: 10, held: 0, rejected: Rejections { late: 1 } }
  expect progress(edit film) == ([], [0, 1])
  expect final_pixels(film, 0) == [gray(1.0), gray(34.0)]
  expect final_pixels(film, 1) == [gray(100.0), gray(1.0)]
}

test "a sample at an edge is rejected once the next tile closes without a witness" {
  var film = highlight_at_edge()
  fill(edit film, [1])
  expect progress(edit film) == ([], [0, 1])
  expect film.tally()
    == Tally { received: 9, accepted: 8, held: 0, rejected: Rejections { uncorroborated: 1 } }
  expect final_pixels(film, each(0, 1)) == [gray(1.0), gray(1.0)]
}

test "a sample that touches no other tile is rejected as its own closes" {
  var film = Film.new(small(4, 1, max_samples: 2))
  fill(edit film, [0])
  push(edit film, 0, 0, [100.0])
  expect progress(edit film) == ([1], [0])
  expect film.tally().held == 0 and film.tally().rejected == Rejections { uncorroborated: 1 }
}

test "a sample at a corner waits for the tile across it" {
  var film = Film.new(small(4, 4, max_samples: 2))
  fill(edit film, [0, 1, 2])
  push(edit film, 1, 1, [100.0])
  expect progress(edit film) == ([3], [1, 2]) and film.tally().held == 1

  push(edit film, 2, 2, [100.0; 3])
  expect progress(edit film) == ([3], [0])
  expect final_pixels(film, 0) == [gray(1.0), gray(1.0), gray(1.0), gray(34.0)]
}

test "a rejected firefly is still a witness" {
  var film = Film.new(small(4, 1, max_samples: 2))
  for x in 0..2 { push(edit film, x, 0, [1.0, 1.0, 100.0]) }
  expect progress(edit film) == ([1], [])
  expect film.tally()
    == Tally { received: 6, accepted: 4, held: 1, rejected: Rejections { uncorroborated: 1 } }

  push(edit film, 2, 0, [100.0, 100.0])
  expect film.tally()
    == Tally { received: 8, accepted: 5, held: 2, rejected: Rejections { uncorroborated: 1 } }
  expect film.preview() == [gray(1.0), gray(34.0), gray(0.0), gray(0.0)]
}

test "a late sample is no witness" {
  var film = highlight_at_edge()
  push(edit film, 1, 0, [100.0], rejected: 1)
  push(edit film, 2, 0, [100.0, 100.0])
  expect film.tally()
    == Tally { received: 8, accepted: 4, held: 3, rejected: Rejections { late: 1 } }
  expect film.preview() == [gray(1.0), gray(1.0), gray(0.0), gray(0.0)]
}

test "the same samples give the same final picture, whenever the reviews come" (seed: u32) {
  var rng = random.new(seed)
  settings = small(
    width: 1 + rng.below(7),
    height: 1 + rng.below(5),
    tile_size: 1 + rng.below(3),
    filter: :gaussian,
    filter_radius: 0.5 + F64(rng.below(3)),
    max_samples: 2 + rng.below(4),
  )

  // Each batch goes to a tile that's on the list, so no sample is late.
  var often = Film.new(settings), once = Film.new(settings), work = often.review().work
  while not work.is_empty() {
    area = work[rng.below(work.size)].area
    batch = List.filled_by(
      3 * area.pixel_count(),
      _ => at(
        F64(area.left) + F64(area.width()) * rng.float(),
        F64(area.top) + F64(area.height()) * rng.float(),
        if rng.below(10) == 0 { F32(10 << rng.below(5)) } else { 1.0 },
      ),
    )

    expect often.add(batch) == 0 and once.add(batch) == 0
    work = often.review().work
  }

  expect once.review().work.is_empty() and once.tally() == often.tally()
  for tile in all_tiles(once) {
    expect_same_picture(final_pixels(often, tile), final_pixels(once, tile))
  }
}
