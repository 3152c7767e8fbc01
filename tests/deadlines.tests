// Tests that a deadline ends a render with the picture that it had, and never waives the minimum.

import random

import /film { Film, Rejections, Tally, default_settings }
import /src/helpers { gray }
import /src/noise { Shortfall }
import /src/reports { PixelReport }
import /src/samples { Color }
import ./film_helpers {
  all_tiles, area_of, at, fill, final_pixels, progress, push, reported, shortfalls, small, wanted,
}

test "once time is up, the next review finishes a noisy tile" {
  var film = Film.new(small(2, 1, tile_size: 1))
  push(edit film, 0, 0, [1.0, 3.0])
  fill(edit film, [1])
  expect progress(edit film) == ([0], [1])

  film.declare_time_up()
  expect film.final_tile(0) is none
  expect reported(film, 0) == [PixelReport { accepted: 2, held: 0, noise: 0.5, is_wanted: false }]
  expect progress(edit film) == ([], [0]) and final_pixels(film, 0) == [gray(2.0)]
}

// Three pixels, of which the middle one still holds a sample of 100 when time runs out.
fn star_at_deadline() -> Film {
  var film = Film.new(small(3, 1, tile_size: 32))
  fill(edit film, [0])
  push(edit film, 1, 0, [100.0])
  expect progress(edit film) == ([0], [])

  film.declare_time_up()
  expect film.tally().held == 1 and wanted(film) == []
  film
}

test "once time is up, a tile no longer waits for witnesses" {
  var film = star_at_deadline()
  expect progress(edit film) == ([], [0]) and final_pixels(film, 0) == [gray(1.0); 3]
  expect film.tally()
    == Tally { received: 7, accepted: 6, held: 0, rejected: Rejections { uncorroborated: 1 } }
}

test "witnesses may still come between the deadline and the next review" {
  var film = star_at_deadline()
  for _ in 0..3 {
    push(edit film, 1, 0, [100.0])
    expect wanted(film) == []
  }

  expect progress(edit film) == ([], [0])
  expect final_pixels(film, 0) == [gray(1.0), gray(67.0), gray(1.0)]
  push(edit film, 1, 0, [100.0], rejected: 1)
  expect film.tally()
    == Tally { received: 11, accepted: 10, held: 0, rejected: Rejections { late: 1 } }
}

test "a deadline frees the tiles that a noisy one held up" {
  var film = Film.new(small(4, 1, filter_radius: 1.5, weigh_by_pixel: each(false, true)))
  for x in 0..3 { push(edit film, x, 0, [1.0, 1.0]) }
  push(edit film, 3, 0, [0.0, 8.0])
  expect progress(edit film) == ([1], [])

  film.declare_time_up()
  expect progress(edit film) == ([], [0, 1])
  expect final_pixels(film, 0) == [gray(1.0), gray(1.0)]
  expect final_pixels(film, 1) == [gray(2.0), gray(2.5)] and reported(film, 1)[1].noise == 1.0
}

test "saying again that time is up changes nothing" {
  var film = Film.new(small(1, 1))
  fill(edit film, [0])
  for _ in 0..2 { film.declare_time_up() }
  push(edit film, 0, 0, [7.0])
  expect progress(edit film) == ([], [0]) and final_pixels(film, 0) == [gray(3.0)]

  film.declare_time_up()
  expect progress(edit film) == ([], []) and final_pixels(film, 0) == [gray(3.0)]
}

test "a deadline after the render has ended changes nothing" {
  var film = Film.new(small(2, 1))
  fill(edit film, [0])
  expect progress(edit film) == ([], [0])

  before = (film.final_tile(0), film.report(0), film.tally())
  film.declare_time_up()
  expect progress(edit film) == ([], [])
  expect (film.final_tile(0), film.report(0), film.tally()) == before
}

// Every tile is finished, with exactly its pixels of a picture that's this wide.
fn expect_finished_as(film: Film, picture: [Color], width: Int) {
  for tile in all_tiles(film) {
    area = area_of(film, tile)
    shown = List.filled_by(area.pixel_count(), index => {
      picture[area.y_of(index) * width + area.x_of(index)]
    })

    expect final_pixels(film, tile) == shown
  }
}

test "the tiles that a deadline finishes have exactly the preview's pixels" {
  var film = Film.new(default_settings(128, 128)), rng = random.new(6)
  for y in 0..128 {
    for x in 0..128 {
      batch =
        List.filled_by(32, i => at(F64(x) + rng.float(), F64(y) + rng.float(), F32(i % 2 * 4)))
      expect film.add(batch) == 0
    }
  }

  expect film.review().work.size == 16
  preview = film.preview()
  film.declare_time_up()
  expect progress(edit film) == ([], List.filled_by(16, tile => tile))
  expect_finished_as(film, preview, 128)
}

test "a deadline finishes no tile of an empty film" {
  var film = Film.new(small(4, 1))
  film.declare_time_up()
  expect progress(edit film) == ([0, 1], []) and wanted(film) == [0, 1, 2, 3]
}

test "once time is up, just the pixels below the minimum are wanted, and keep their tiles listed" {
  var film = Film.new(small(4, 1))
  for x in [0, 1, 3] { push(edit film, x, 0, [1.0, 3.0]) }
  push(edit film, 2, 0, [1.0, 100.0])
  expect shortfalls(edit film).map(shortfall => shortfall.unsettled_pixels) == [2, 2]

  film.declare_time_up()
  expect wanted(film) == [2] and progress(edit film) == ([1], [0])
  expect shortfalls(edit film)
    == [Shortfall { unsettled_pixels: 1, fewest_samples: 1, worst_noise: F64.infinity() }]

  push(edit film, 2, 0, [7.0])
  expect wanted(film) == [] and progress(edit film) == ([], [1])
  expect final_pixels(film, 1) == [gray(4.0), gray(2.0)]
}

test "a held sample doesn't make up the minimum at a deadline" {
  var film = Film.new(default_settings(1, 1))
  push(edit film, 0, 0, [1.0; 15])
  push(edit film, 0, 0, [100.0])
  film.declare_time_up()
  expect progress(edit film) == ([0], []) and wanted(film) == [0] and film.tally().held == 1

  push(edit film, 0, 0, [1.0])
  expect progress(edit film) == ([], [0]) and final_pixels(film, 0) == [gray(1.0)]
}

test "after a deadline, a sample still waits for witnesses in a tile that's below the minimum" {
  var film = Film.new(small(4, 1))
  fill(edit film, [0])
  push(edit film, 1, 0, [100.0])
  film.declare_time_up()
  expect progress(edit film) == ([1], []) and film.tally().held == 1

  push(edit film, 2, 0, [100.0; 3])
  push(edit film, 3, 0, [1.0, 1.0])
  expect progress(edit film) == ([], [0, 1]) and final_pixels(film, 0) == [gray(1.0), gray(34.0)]
}

test "a deadline ends any render that has its minimum, with the picture that it had" (seed: u32) {
  var rng = random.new(seed)
  settings = small(
    width: 1 + rng.below(9),
    height: 1 + rng.below(7),
    tile_size: 1 + rng.below(4),
    filter: :gaussian,
    filter_radius: 0.5 + F64(rng.below(3)),
    weigh_by_pixel: each(false, true),
  )

  // Earlier reviews leave some tiles finished, and some closed with samples that they hold.
  var film = Film.new(settings)
  fill(edit film, all_tiles(film))
  for _ in 0..rng.below(4) {
    _ = film.add(
      List.filled_by(
        rng.below(3 * settings.width * settings.height),
        _ => at(
          F64(settings.width) * rng.float(),
          F64(settings.height) * rng.float(),
          if rng.below(4) == 0 { F32(2 << rng.below(7)) } else { 1.0 },
        ),
      )
    )

    _ = film.review()
  }

  (preview, before) = (film.preview(), film.tally())
  film.declare_time_up()
  expect film.review().work == []
  expect film.tally().accepted == before.accepted and film.tally().held == 0
  expect film.tally().rejected.uncorroborated == before.rejected.uncorroborated + before.held
  expect_finished_as(film, preview, settings.width)
}
