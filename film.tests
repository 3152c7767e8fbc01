import random

import ./src/helpers { gray }
import ./src/reports { PixelReport }

fn at(x: F64, y: F64, level: F32) -> Sample { Sample { x, y, color: gray(level) } }

// Gives each of a tile's pixels one sample at each level.
fn Film.cover(edit self, tile: Size, levels: [F32]) {
  area = @grid.area(tile)
  for y in area.top..area.bottom {
    for x in area.left..area.right {
      _ = @add(levels.map(level => at(F64(x) + 0.5, F64(y) + 0.5, level)))
    }
  }
}

fn Film.work_list(edit self) -> List<Size> { @review().work.map(item => item.tile) }

// Tiles of 2 by 2 pixels, in which a sample lights only its own pixel.
fn small(width: Side, height: Side, max_samples: Int) -> Settings {
  settings = default_settings(width, height)
  quality = Quality { ..settings.quality, min_samples: 2, max_samples }
  Settings { ..settings, tile_size: 2, filter: :box, filter_radius: 0.5, quality }
}

// Puts a sample of each level at a pixel's center.
fn Film.push(edit self, x: Int, y: Int, levels: [F32]) {
  expect @add(levels.map(level => at(F64(x) + 0.5, F64(y) + 0.5, level))) == 0
}

fn Film.shortfalls(edit self) -> List<Shortfall> { @review().work.map(item => item.shortfall) }

fn Film.final_pixels(self, tile: Int) -> List<Color>? { @final_tile(tile)?.pixels }

// Gives each of the tiles' pixels two samples of 1.
fn Film.fill(edit self, tiles: [Size]) {
  for tile in tiles { @cover(tile, [1.0, 1.0]) }
}

// The tiles that a review lists, and those that it finishes.
fn Film.progress(edit self) -> (List<Size>, List<Size>) {
  review = @review()
  (review.work.map(item => item.tile), review.finished)
}

// The same as `small`, but weighed by pixel.
fn by_pixel(width: Side, height: Side, tile_size: Side = 32, max_samples: Int = 8) -> Settings {
  Settings { ..small(width, height, max_samples), tile_size, weigh_by_pixel: true }
}

expect not default_settings(1, 1).weigh_by_pixel

test "a pixel only leans toward a neighbor with more samples if it isn't weighed by pixel" {
  (weigh_by_pixel, levels) = each((true, [F32(3), 2.0, 0.0]), (false, [F32(4.8), 4.0, 0.0]))
  var film = Film.new(Settings { ..by_pixel(3, 1), filter_radius: 1.5, weigh_by_pixel })
  film.push(0, 0, [6.0; 8])
  for x in 1..3 { film.push(x, 0, [0.0, 0.0]) }
  expect film.progress() == ([], [0])
  expect film.final_pixels(0) == levels.map(gray)
  expect film.reported(0).map(pixel => pixel.accepted) == [8, 2, 2] and film.wanted() == []
}

test "a pixel's own samples are averaged with the filter's weights" {
  (weigh_by_pixel, left, right) = each((true, 18.0 / 7.0, 2.0 / 7.0), (false, 1.5, 2.0 / 19.0))
  var film =
    Film.new(Settings { ..by_pixel(2, 1), filter: :tent, filter_radius: 1.0, weigh_by_pixel })
  _ = film.add([at(0.25, 0.5, 4.0), at(0.75, 0.5, 2.0)])
  _ = film.add([at(1.25, 0.5, 0.0); 6])
  expect F64(film.preview()[0].red).is_near(left, 1e-6)
  expect F64(film.preview()[1].red).is_near(right, 1e-6)
}

// A sample that's somewhere in a picture of 8 by 8 pixels. Half of the levels are above 8.
fn drawn_sample(drawn: (u8, u8, u8)) -> Sample {
  at((F64(drawn.0) + 0.5) / 32.0, (F64(drawn.1) + 0.5) / 32.0, F32(drawn.2) / 16.0)
}

fn expect_same_picture(film: Film, other: Film) {
  given = film.preview()
  for index, color in other.preview() {
    expect given[index].red.is_near(color.red, 1e-6 * color.red)
  }
}

test "weighing by pixel gives the colors that tiles of one pixel do" (
  drawn: [(u8, u8, u8)],
  tile_size: u8,
  filter: Filter,
) {
  settings = Settings {
    ..by_pixel(8, 8, 1 + tile_size % 9),
    filter,
    filter_radius: each(0.7, 1.5, 3.0),
  }

  var film = Film.new(settings)
  var tiny = Film.new(Settings { ..settings, tile_size: 1, weigh_by_pixel: false })
  expect film.add(drawn.map(drawn_sample)) == 0 and tiny.add(drawn.map(drawn_sample)) == 0
  expect_same_picture(film, tiny)
}

test "accepting each of a pixel's samples more than once changes no color" (
  drawn: [(u8, u8, u8)],
  copies: [u8; 64],
  tile_size: u8,
  filter: Filter,
) {
  // Copies would be witnesses for each other, so nothing is held.
  settings = Settings {
    ..by_pixel(8, 8, 1 + tile_size % 9),
    filter,
    filter_radius: each(0.7, 1.5, 3.0),
    outliers: Outliers { threshold: F64.infinity(), ratio: 4.0, witnesses: 3 },
  }

  var plain = Film.new(settings), crowded = Film.new(settings)
  for (x, y, level) in drawn {
    sample = drawn_sample((x, y, level))
    expect plain.add([sample]) == 0
    expect crowded.add(List.filled(1 + copies[y / 32 * 8 + x / 32] % 4, sample)) == 0
  }

  expect_same_picture(crowded, plain)
}

fn Film.reported(self, tile: Int) -> List<PixelReport> {
  @report(tile)?.pixels else panic("the tile exists")
}

// The columns and rows of a tile's wanted pixels.
fn Film.wanted_in(self, tile: Size) -> List<(Int, Int)> {
  area = @grid.area(tile)
  var wanted = List<(Int, Int)>()
  for index, pixel in @reported(tile) {
    if pixel.is_wanted { wanted.push((area.x_of(index), area.y_of(index))) }
  }

  wanted
}

// The wanted pixels of a picture that's one row.
fn Film.wanted(self) -> List<Int> {
  List.filled_by(@tiles.size, tile => @wanted_in(tile)).flat_map(own => own.map(pixel => pixel.0))
}

test "a held sample makes the pixels around it wanted, but keeps no other tile on the list" {
  var film = Film.new(by_pixel(6, 1, 3))
  film.fill([0, 1])
  film.push(2, 0, [100.0])
  expect film.reported(0)[2] == PixelReport { accepted: 2, held: 1, noise: 0.0, is_wanted: true }
  expect film.wanted() == [1, 2, 3]
  expect film.progress() == ([0], [1]) and film.wanted() == [1, 2]
}

test "there's no report outside the grid" {
  expect Film.new(by_pixel(3, 1)).report(each(Int.min_value(), -1, 1, Int.max_value())) is none
}

test "a pixel that only gets invalid samples stays wanted, and its neighbors until the maximum" {
  var film = Film.new(by_pixel(3, 1, max_samples: 4))
  empty = PixelReport { accepted: 0, held: 0, noise: F64.infinity(), is_wanted: true }
  expect film.report(0) == TileReport {
    area: Area { left: 0, top: 0, right: 3, bottom: 1 },
    pixels: [empty, empty, empty],
  }

  for round in 0..2 {
    for x in [0, 2] { film.push(x, 0, [1.0, 1.0]) }
    expect film.add([at(1.5, 0.5, F32.nan())]) == 1
    if round == 0 { expect film.wanted() == [0, 1, 2] }
  }

  expect film.wanted() == [1] and film.reported(0)[1] == empty
}

test "a pixel is wanted for one across a tile's corner, unless its own tile has left the list" {
  var film = Film.new(by_pixel(6, 6, 3))
  for y in 0..6 {
    for x in 0..6 {
      if not (x == y and x is 2 | 5) { film.push(x, y, [1.0, 1.0]) }
    }
  }

  expect film.review().work.map(item => (item.tile, item.shortfall.unsettled_pixels))
    == [(0, 1), (3, 1)]
  expect film.wanted_in(0) == [(1, 1), (2, 1), (1, 2), (2, 2)]
  expect film.wanted_in(3) == [(3, 3), (4, 4), (5, 4), (4, 5), (5, 5)]
  expect film.wanted_in(1) == [] and film.wanted_in(2) == []
}

test "a sample for an unwanted pixel is taken, and a report shows it before any review" {
  var film = Film.new(by_pixel(5, 1))
  for x in 1..5 { film.push(x, 0, [1.0, 1.0]) }
  expect film.work_list() == [0] and film.wanted() == [0, 1]

  film.push(4, 0, [4.0])
  pixel = film.reported(0)[4]
  expect pixel.accepted == 3 and pixel.noise.is_near(0.5, 1e-12)
  expect film.wanted() == [0, 1, 3, 4]
}

test "a sample that's accepted after its tile has closed is weighed and reported in its pixel" {
  var film = Film.new(Settings { ..by_pixel(4, 1, 2, 2), filter_radius: 1.5 })
  film.fill([0])
  film.push(1, 0, [100.0])
  expect film.progress() == ([1], []) and film.wanted() == [2, 3]
  expect film.reported(0)[1] == PixelReport { accepted: 2, held: 1, noise: 0.0, is_wanted: false }

  film.push(2, 0, [100.0; 3])
  film.push(3, 0, [1.0, 1.0])
  expect film.progress() == ([], [0, 1])
  expect film.final_pixels(0) == [gray(17.5), gray(45.0)]
  expect film.final_pixels(1) == [gray(45.0), gray(50.5)]

  pixels = film.reported(0) + film.reported(1)
  expect pixels.map(pixel => (pixel.accepted, pixel.held)) == [(2, 0), (3, 0), (3, 0), (2, 0)]
  expect pixels[1].noise.is_near(33.0 / 34.0, 1e-12)
}

test "following the reports ends a render, in the same steps however it's weighed" (seed: u32) {
  var rng = random.new(seed)
  settings = Settings {
    ..by_pixel(1 + rng.below(12), 1 + rng.below(9), 1 + rng.below(6), 2 + rng.below(12)),
    filter_radius: 0.5 + F64(rng.below(3)),
  }

  var film = Film.new(settings), other = Film.new(Settings { ..settings, weigh_by_pixel: false })
  var finals = Map<Size, TileReport?>()
  loop {
    review = film.review()
    expect other.review() == review and other.tally() == film.tally()
    for tile in review.finished { finals[tile] = film.report(tile) }
    for tile, report in finals { expect film.report(tile) == report }

    var batch = List<Sample>(), pixels = List<PixelReport>()
    for tile in 0..film.tiles.size {
      expect other.report(tile) == film.report(tile)
      expect film.wanted_in(tile).is_empty() != review.work.any(item => item.tile == tile)
      pixels.append(film.reported(tile))
      for (x, y) in film.wanted_in(tile) {
        level = if rng.below(20) == 0 { F32(2 << rng.below(6)) } else { 1.0 }
        batch.push(at(F64(x) + rng.float() / 2.0, F64(y) + rng.float() / 2.0, level))
      }
    }

    expect pixels.sum(pixel => pixel.accepted) == film.tally().accepted
    expect pixels.sum(pixel => pixel.held) == film.tally().held
    if review.work.is_empty() { break }
    expect film.add(batch) == 0 and other.add(batch) == 0
  }
}

test "once time is up, the next review finishes a noisy tile" {
  var film = Film.new(Settings { ..small(2, 1, 8), tile_size: 1 })
  film.push(0, 0, [1.0, 3.0])
  film.fill([1])
  expect film.progress() == ([0], [1])

  film.declare_time_up()
  expect film.final_tile(0) is none
  expect film.reported(0) == [PixelReport { accepted: 2, held: 0, noise: 0.5, is_wanted: false }]
  expect film.progress() == ([], [0]) and film.final_pixels(0) == [gray(2.0)]
}

// Three pixels, of which the middle one still holds a sample of 100 when time runs out.
fn star_at_deadline() -> Film {
  var film = Film.new(Settings { ..small(3, 1, 8), tile_size: 32 })
  film.fill([0])
  film.push(1, 0, [100.0])
  expect film.progress() == ([0], [])

  film.declare_time_up()
  expect film.tally().held == 1 and film.wanted() == []
  film
}

test "once time is up, a tile no longer waits for witnesses" {
  var film = star_at_deadline()
  expect film.progress() == ([], [0]) and film.final_pixels(0) == [gray(1.0); 3]
  expect film.tally()
    == Tally { received: 7, accepted: 6, held: 0, rejected: Rejections { uncorroborated: 1 } }
}

test "witnesses may still come between the deadline and the next review" {
  var film = star_at_deadline()
  for _ in 0..3 {
    film.push(1, 0, [100.0])
    expect film.wanted() == []
  }

  expect film.progress() == ([], [0])
  expect film.final_pixels(0) == [gray(1.0), gray(67.0), gray(1.0)]
  expect film.add([at(1.5, 0.5, 100.0)]) == 1
  expect film.tally()
    == Tally { received: 11, accepted: 10, held: 0, rejected: Rejections { late: 1 } }
}

test "a deadline frees the tiles that a noisy one held up" {
  var film =
    Film.new(Settings { ..small(4, 1, 8), filter_radius: 1.5, weigh_by_pixel: each(false, true) })
  for x in 0..3 { film.push(x, 0, [1.0, 1.0]) }
  film.push(3, 0, [0.0, 8.0])
  expect film.progress() == ([1], [])

  film.declare_time_up()
  expect film.progress() == ([], [0, 1])
  expect film.final_pixels(0) == [gray(1.0), gray(1.0)]
  expect film.final_pixels(1) == [gray(2.0), gray(2.5)] and film.reported(1)[1].noise == 1.0
}

test "saying again that time is up changes nothing" {
  var film = Film.new(small(1, 1, 8))
  film.fill([0])
  for _ in 0..2 { film.declare_time_up() }
  film.push(0, 0, [7.0])
  expect film.progress() == ([], [0]) and film.final_pixels(0) == [gray(3.0)]

  film.declare_time_up()
  expect film.progress() == ([], []) and film.final_pixels(0) == [gray(3.0)]
}

test "a deadline after the render has ended changes nothing" {
  var film = Film.new(small(2, 1, 8))
  film.fill([0])
  expect film.progress() == ([], [0])

  before = (film.final_tile(0), film.report(0), film.tally())
  film.declare_time_up()
  expect film.progress() == ([], [])
  expect (film.final_tile(0), film.report(0), film.tally()) == before
}

test "the tiles that a deadline finishes have exactly the preview's pixels" {
  var film = Film.new(default_settings(128, 128)), rng = random.new(6)
  for y in 0..128 {
    for x in 0..128 {
      batch =
        List.filled_by(32, i => at(F64(x) + rng.float(), F64(y) + rng.float(), F32(i % 2 * 4)))
      expect film.add(batch) == 0
    }
  }

  expect film.work_list().size == 16
  preview = film.preview()
  film.declare_time_up()
  expect film.progress() == ([], List.filled_by(16, tile => tile))
  for tile in 0..16 {
    area = film.grid.area(tile)
    expect film.final_pixels(tile)
      == List.filled_by(32 * 32, index => preview[area.y_of(index) * 128 + area.x_of(index)])
  }
}

test "a deadline finishes no tile of an empty film" {
  var film = Film.new(small(4, 1, 8))
  film.declare_time_up()
  expect film.progress() == ([0, 1], []) and film.wanted() == [0, 1, 2, 3]
}

test "once time is up, just the pixels below the minimum are wanted, and keep their tiles listed" {
  var film = Film.new(small(4, 1, 8))
  for x in [0, 1, 3] { film.push(x, 0, [1.0, 3.0]) }
  film.push(2, 0, [1.0, 100.0])
  expect film.shortfalls().map(shortfall => shortfall.unsettled_pixels) == [2, 2]

  film.declare_time_up()
  expect film.wanted() == [2] and film.progress() == ([1], [0])
  expect film.shortfalls()
    == [Shortfall { unsettled_pixels: 1, fewest_samples: 1, worst_noise: F64.infinity() }]

  film.push(2, 0, [7.0])
  expect film.wanted() == [] and film.progress() == ([], [1])
  expect film.final_pixels(1) == [gray(4.0), gray(2.0)]
}

test "a held sample doesn't make up the minimum at a deadline" {
  var film = Film.new(default_settings(1, 1))
  film.push(0, 0, [1.0; 15])
  film.push(0, 0, [100.0])
  film.declare_time_up()
  expect film.progress() == ([0], []) and film.wanted() == [0] and film.tally().held == 1

  film.push(0, 0, [1.0])
  expect film.progress() == ([], [0]) and film.final_pixels(0) == [gray(1.0)]
}

test "after a deadline, a sample still waits for witnesses in a tile that's below the minimum" {
  var film = Film.new(small(4, 1, 8))
  film.fill([0])
  film.push(1, 0, [100.0])
  film.declare_time_up()
  expect film.progress() == ([1], []) and film.tally().held == 1

  film.push(2, 0, [100.0; 3])
  film.push(3, 0, [1.0, 1.0])
  expect film.progress() == ([], [0, 1]) and film.final_pixels(0) == [gray(1.0), gray(34.0)]
}

test "a deadline ends any render that has its minimum, with the picture that it had" (seed: u32) {
  var rng = random.new(seed)
  settings = Settings {
    ..small(1 + rng.below(9), 1 + rng.below(7), 8),
    tile_size: 1 + rng.below(4),
    filter: :gaussian,
    filter_radius: 0.5 + F64(rng.below(3)),
    weigh_by_pixel: each(false, true),
  }

  // Earlier reviews leave some tiles finished, and some waiting with samples that they hold.
  var film = Film.new(settings)
  for tile in 0..film.tiles.size { film.cover(tile, [1.0, 1.0]) }
  for _ in 0..rng.below(4) {
    _ = film.add(
      List.filled_by(
        rng.below(3 * settings.width * settings.height),
        _ => at(
          F64(settings.width) * rng.float(),
          F64(settings.height) * rng.float(),
          if rng.below(4) == 0 { F32(2 << rng.below(7)) } else { 1.0 },
        ),
      )
    )

    _ = film.review()
  }

  (preview, before) = (film.preview(), film.tally())
  film.declare_time_up()
  expect film.work_list() == []
  expect film.tally().accepted == before.accepted and film.tally().held == 0
  expect film.tally().rejected.uncorroborated == before.rejected.uncorroborated + before.held
  for tile in 0..film.tiles.size {
    area = film.grid.area(tile)
    expect film.final_pixels(tile) == List.filled_by(area.pixel_count(), index => {
      preview[area.y_of(index) * settings.width + area.x_of(index)]
    })
  }
}
