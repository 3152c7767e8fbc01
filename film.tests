import random

import ./src/helpers { gray }
import ./src/reports { PixelReport }

fn at(x: F64, y: F64, level: F32) -> Sample { Sample { x, y, color: gray(level) } }

// Gives each of a tile's pixels one sample at each level.
fn Film.cover(edit self, tile: Size, levels: [F32]) {
  area = @grid.area(tile)
  for y in area.top..area.bottom {
    for x in area.left..area.right {
      _ = @add(levels.map(level => at(F64(x) + 0.5, F64(y) + 0.5, level)))
    }
  }
}

fn Film.work_list(edit self) -> List<Size> { @review().work.map(item => item.tile) }

// Tiles of 2 by 2 pixels, in which a sample lights only its own pixel.
fn small(width: Side, height: Side, max_samples: Int) -> Settings {
  settings = default_settings(width, height)
  quality = Quality { ..settings.quality, min_samples: 2, max_samples }
  Settings { ..settings, tile_size: 2, filter: :box, filter_radius: 0.5, quality }
}

// Puts a sample of each level at a pixel's center.
fn Film.push(edit self, x: Int, y: Int, levels: [F32]) {
  expect @add(levels.map(level => at(F64(x) + 0.5, F64(y) + 0.5, level))) == 0
}

fn Film.shortfalls(edit self) -> List<Shortfall> { @review().work.map(item => item.shortfall) }

fn Film.final_pixels(self, tile: Int) -> List<Color>? { @final_tile(tile)?.pixels }

// Gives each of the tiles' pixels two samples of 1.
fn Film.fill(edit self, tiles: [Size]) {
  for tile in tiles { @cover(tile, [1.0, 1.0]) }
}

// The tiles that a review lists, and those that it finishes.
fn Film.progress(edit self) -> (List<Size>, List<Size>) {
  review = @review()
  (review.work.map(item => item.tile), review.finished)
}

fn Film.reported(self, tile: Int) -> List<PixelReport> {
  @report(tile)?.pixels else panic("the tile exists")
}

// The columns and rows of a tile's wanted pixels.
fn Film.wanted_in(self, tile: Size) -> List<(Int, Int)> {
  area = @grid.area(tile)
  var wanted = List<(Int, Int)>()
  for index, pixel in @reported(tile) {
    if pixel.is_wanted { wanted.push((area.x_of(index), area.y_of(index))) }
  }

  wanted
}

// The wanted pixels of a picture that's one row.
fn Film.wanted(self) -> List<Int> {
  List.filled_by(@tiles.size, tile => @wanted_in(tile)).flat_map(own => own.map(pixel => pixel.0))
}

test "once time is up, the next review finishes a noisy tile" {
  var film = Film.new(Settings { ..small(2, 1, 8), tile_size: 1 })
  film.push(0, 0, [1.0, 3.0])
  film.fill([1])
  expect film.progress() == ([0], [1])

  film.declare_time_up()
  expect film.final_tile(0) is none
  expect film.reported(0) == [PixelReport { accepted: 2, held: 0, noise: 0.5, is_wanted: false }]
  expect film.progress() == ([], [0]) and film.final_pixels(0) == [gray(2.0)]
}

// Three pixels, of which the middle one still holds a sample of 100 when time runs out.
fn star_at_deadline() -> Film {
  var film = Film.new(Settings { ..small(3, 1, 8), tile_size: 32 })
  film.fill([0])
  film.push(1, 0, [100.0])
  expect film.progress() == ([0], [])

  film.declare_time_up()
  expect film.tally().held == 1 and film.wanted() == []
  film
}

test "once time is up, a tile no longer waits for witnesses" {
  var film = star_at_deadline()
  expect film.progress() == ([], [0]) and film.final_pixels(0) == [gray(1.0); 3]
  expect film.tally()
    == Tally { received: 7, accepted: 6, held: 0, rejected: Rejections { uncorroborated: 1 } }
}

test "witnesses may still come between the deadline and the next review" {
  var film = star_at_deadline()
  for _ in 0..3 {
    film.push(1, 0, [100.0])
    expect film.wanted() == []
  }

  expect film.progress() == ([], [0])
  expect film.final_pixels(0) == [gray(1.0), gray(67.0), gray(1.0)]
  expect film.add([at(1.5, 0.5, 100.0)]) == 1
  expect film.tally()
    == Tally { received: 11, accepted: 10, held: 0, rejected: Rejections { late: 1 } }
}

test "a deadline frees the tiles that a noisy one held up" {
  var film =
    Film.new(Settings { ..small(4, 1, 8), filter_radius: 1.5, weigh_by_pixel: each(false, true) })
  for x in 0..3 { film.push(x, 0, [1.0, 1.0]) }
  film.push(3, 0, [0.0, 8.0])
  expect film.progress() == ([1], [])

  film.declare_time_up()
  expect film.progress() == ([], [0, 1])
  expect film.final_pixels(0) == [gray(1.0), gray(1.0)]
  expect film.final_pixels(1) == [gray(2.0), gray(2.5)] and film.reported(1)[1].noise == 1.0
}

test "saying again that time is up changes nothing" {
  var film = Film.new(small(1, 1, 8))
  film.fill([0])
  for _ in 0..2 { film.declare_time_up() }
  film.push(0, 0, [7.0])
  expect film.progress() == ([], [0]) and film.final_pixels(0) == [gray(3.0)]

  film.declare_time_up()
  expect film.progress() == ([], []) and film.final_pixels(0) == [gray(3.0)]
}

test "a deadline after the render has ended changes nothing" {
  var film = Film.new(small(2, 1, 8))
  film.fill([0])
  expect film.progress() == ([], [0])

  before = (film.final_tile(0), film.report(0), film.tally())
  film.declare_time_up()
  expect film.progress() == ([], [])
  expect (film.final_tile(0), film.report(0), film.tally()) == before
}

test "the tiles that a deadline finishes have exactly the preview's pixels" {
  var film = Film.new(default_settings(128, 128)), rng = random.new(6)
  for y in 0..128 {
    for x in 0..128 {
      batch =
        List.filled_by(32, i => at(F64(x) + rng.float(), F64(y) + rng.float(), F32(i % 2 * 4)))
      expect film.add(batch) == 0
    }
  }

  expect film.work_list().size == 16
  preview = film.preview()
  film.declare_time_up()
  expect film.progress() == ([], List.filled_by(16, tile => tile))
  for tile in 0..16 {
    area = film.grid.area(tile)
    expect film.final_pixels(tile)
      == List.filled_by(32 * 32, index => preview[area.y_of(index) * 128 + area.x_of(index)])
  }
}

test "a deadline finishes no tile of an empty film" {
  var film = Film.new(small(4, 1, 8))
  film.declare_time_up()
  expect film.progress() == ([0, 1], []) and film.wanted() == [0, 1, 2, 3]
}

test "once time is up, just the pixels below the minimum are wanted, and keep their tiles listed" {
  var film = Film.new(small(4, 1, 8))
  for x in [0, 1, 3] { film.push(x, 0, [1.0, 3.0]) }
  film.push(2, 0, [1.0, 100.0])
  expect film.shortfalls().map(shortfall => shortfall.unsettled_pixels) == [2, 2]

  film.declare_time_up()
  expect film.wanted() == [2] and film.progress() == ([1], [0])
  expect film.shortfalls()
    == [Shortfall { unsettled_pixels: 1, fewest_samples: 1, worst_noise: F64.infinity() }]

  film.push(2, 0, [7.0])
  expect film.wanted() == [] and film.progress() == ([], [1])
  expect film.final_pixels(1) == [gray(4.0), gray(2.0)]
}

test "a held sample doesn't make up the minimum at a deadline" {
  var film = Film.new(default_settings(1, 1))
  film.push(0, 0, [1.0; 15])
  film.push(0, 0, [100.0])
  film.declare_time_up()
  expect film.progress() == ([0], []) and film.wanted() == [0] and film.tally().held == 1

  film.push(0, 0, [1.0])
  expect film.progress() == ([], [0]) and film.final_pixels(0) == [gray(1.0)]
}

test "after a deadline, a sample still waits for witnesses in a tile that's below the minimum" {
  var film = Film.new(small(4, 1, 8))
  film.fill([0])
  film.push(1, 0, [100.0])
  film.declare_time_up()
  expect film.progress() == ([1], []) and film.tally().held == 1

  film.push(2, 0, [100.0; 3])
  film.push(3, 0, [1.0, 1.0])
  expect film.progress() == ([], [0, 1]) and film.final_pixels(0) == [gray(1.0), gray(34.0)]
}

test "a deadline ends any render that has its minimum, with the picture that it had" (seed: u32) {
  var rng = random.new(seed)
  settings = Settings {
    ..small(1 + rng.below(9), 1 + rng.below(7), 8),
    tile_size: 1 + rng.below(4),
    filter: :gaussian,
    filter_radius: 0.5 + F64(rng.below(3)),
    weigh_by_pixel: each(false, true),
  }

  // Earlier reviews leave some tiles finished, and some waiting with samples that they hold.
  var film = Film.new(settings)
  for tile in 0..film.tiles.size { film.cover(tile, [1.0, 1.0]) }
  for _ in 0..rng.below(4) {
    _ = film.add(
      List.filled_by(
        rng.below(3 * settings.width * settings.height),
        _ => at(
          F64(settings.width) * rng.float(),
          F64(settings.height) * rng.float(),
          if rng.below(4) == 0 { F32(2 << rng.below(7)) } else { 1.0 },
        ),
      )
    )

    _ = film.review()
  }

  (preview, before) = (film.preview(), film.tally())
  film.declare_time_up()
  expect film.work_list() == []
  expect film.tally().accepted == before.accepted and film.tally().held == 0
  expect film.tally().rejected.uncorroborated == before.rejected.uncorroborated + before.held
  for tile in 0..film.tiles.size {
    area = film.grid.area(tile)
    expect film.final_pixels(tile) == List.filled_by(area.pixel_count(), index => {
      preview[area.y_of(index) * settings.width + area.x_of(index)]
    })
  }
}
