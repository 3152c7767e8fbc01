// Tests which pixels a sample lights, and how much, for where it is in its own.

import random

import /film { Film, Settings, default_settings }
import /src/filters { Filter, Radius }
import /src/grid { Side }
import /src/helpers { gray }
import /src/samples { Sample }

fn filtered(filter: Filter, filter_radius: Radius, weigh_by_pixel: Bool) -> Settings {
  Settings { ..default_settings(64, 1), filter, filter_radius, weigh_by_pixel }
}

// Where a sample is in its pixel.
type Spot = (F64, F64)

const center: Spot = (0.5, 0.5)

// Gives each pixel 16 samples of its level, in turn at each spot, and returns the final levels.
fn render(settings: Settings, levels: [F32], spots: [Spot]) -> List<F32> {
  var film = Film.new(settings)
  for at, level in levels {
    batch = List.filled_by(16, turn => Sample {
      x: F64(at % settings.width) + spots[turn % spots.size].0,
      y: F64(at / settings.width) + spots[turn % spots.size].1,
      color: gray(level),
    })

    expect film.add(batch) == 0
  }

  var picture = List.filled(levels.size, F32.nan())
  for index in film.review().finished {
    tile = film.final_tile(index) else panic("the tile is finished")
    for at, color in tile.pixels {
      picture[tile.area.y_of(at) * settings.width + tile.area.x_of(at)] = color.red
    }
  }

  picture
}

// A line of 64 pixels, which are black but for some levels that begin at `first`.
fn line(first: Int, levels: [F32] = [1.0]) -> List<F32> {
  List.filled_by(64, at => levels.get(at - first) else 0.0)
}

// Black has to be exact, and white very nearly.
fn expect_levels(given: [F32], wanted: [F32]) {
  expect given.size == wanted.size
  for at, level in wanted {
    tolerance: F32 = if level == 0.0 { 0.0 } else if level == 1.0 { 1e-6 } else { 0.002 }
    expect given[at].is_near(level, tolerance)
  }
}

test "a new film is black" {
  expect Film.new(default_settings(3, 2)).preview() == [gray(0.0); 6]
}

test "with a radius of 1, a centered sample lights only its own pixel, across or down" {
  (width, height): (Side, Side) = each((64, 1), (1, 64))
  settings = Settings { ..filtered(each(Filter.all), 1.0, each(false, true)), width, height }
  levels = line(each(15, 31, 32))
  expect_levels(render(settings, levels, [center]), levels)
}

test "with a radius of 1, a checkerboard of centered samples comes out as it went in" {
  settings = Settings { ..filtered(each(Filter.all), 1.0, each(false, true)), height: 64 }
  levels = List.filled_by(64 * 64, at => F32((at % 64 + at / 64) % 2))
  expect_levels(render(settings, levels, [center]), levels)
}

test "a tent of radius 2 spreads a centered sample equally to both sides" {
  weigh_by_pixel = each(false, true)
  picture = render(filtered(:tent, 2.0, weigh_by_pixel), line(15), [center])
  levels: [F32; 3] = if weigh_by_pixel { [0.267, 0.467, 0.267] } else { [0.25, 0.5, 0.25] }
  expect_levels(picture, line(14, levels))
  expect picture[14].is_near(picture[16], 1e-6)
}

test "centered samples leave no seam with a box that ends between pixels, or weighed by pixel" {
  settings =
    each(filtered(:box, 1.5, false), filtered(:box, 2.5, false), filtered(:gaussian, 1.5, true))
  expect_levels(
    render(settings, line(31), [center])[24..40],
    render(settings, line(15), [center])[8..24],
  )
}

test "samples on a grid don't light a pixel whose center is just the radius away" {
  levels = line(each(15, 31, 32))
  picture = render(filtered(:box, 0.75, each(false, true)), levels, [(0.25, 0.5), (0.75, 0.5)])
  expect_levels(picture, levels)
}

test "a sample on a pixel's edge lights the two pixels that meet there equally" {
  expect_levels(render(filtered(:tent, 1.5, false), line(15), [(0.0, 0.5)]), line(14, [0.5, 0.5]))
}

test "a sample on a pixel's edge doesn't light the next tile from just the radius away" {
  expect render(filtered(:tent, 1.5, each(false, true)), line(31), [(0.0, 0.5)])[32] == 0.0
}

test "with the smallest radius, a sample in a corner lights its own pixel and no other" {
  settings = filtered(each(Filter.all), 0.5, each(false, true))
  corner = each(0.0, 0.999999)
  expect_levels(render(settings, line(31), [(corner, corner)]), line(31))
}

// The preview of a picture that's one row, once it has a sample at each x with that level.
fn preview_of_row(settings: Settings, samples: [(F64, F32)]) -> List<F32> {
  var film = Film.new(settings)
  expect film.add(samples.map(((x, level)) => Sample { x, y: 0.5, color: gray(level) })) == 0
  film.preview().map(color => color.red)
}

test "a sample on an edge lights the pixel before it once the radius is just over 0.5" {
  (radius, before) = each((0.5, F32(0)), (0.501, F32(1)))
  settings = Settings { ..filtered(:box, radius, false), width: 2, tile_size: each(1, 2) }
  expect preview_of_row(settings, [(1.0, 1.0)]) == [before, 1.0]
}

test "positions between two multiples of 1/256 are all weighed halfway between them" {
  (x, level) = each((0.75, F32(0.428571)), (0.7505, F32(0.427933)), (0.7535, F32(0.427933)))
  settings = Settings { ..filtered(:tent, 1.0, false), width: 1, tile_size: 2 }
  expect preview_of_row(settings, [(0.5, 0.0), (x, 1.0)])[0].is_near(level, 1e-6)
}

test "the widest picture has its last pixel, and not its right edge" {
  var film = Film.new(default_settings(1_048_576, 1))
  expect film.add([1_048_575.5, 1_048_576.0].map(x => Sample { x, y: 0.5, color: gray(1.0) })) == 1
  expect film.tally().rejected.outside == 1
  expect film.preview() == List.filled_by(1_048_576, x => gray(F32(Int(x >= 1_048_574))))

  last = film.report(32_767) else panic("the tile exists")
  expect last.area.left == 1_048_544 and last.area.right == 1_048_576
  expect last.pixels[31].accepted == 1 and film.report(32_768) is none
}

// A multiple of 1/256 that's below `limit`. Coarse ones, such as edges and centers, are common.
fn any_multiple(edit rng: random.Rng, limit: Int) -> F64 {
  parts = 1 << rng.below(9)
  F64(rng.below(limit * parts)) / F64(parts)
}

// A picture of whole tiles. The radius often ends at a pixel's center, or only just past it.
fn any_settings(edit rng: random.Rng) -> Settings {
  tile_size = 1 + rng.below(4)
  radius = 0.5 + any_multiple(edit rng, if rng.below(8) == 0 { 15 } else { 2 })
  Settings {
    ..default_settings(tile_size * (1 + rng.below(4)), tile_size * (1 + rng.below(4))),
    tile_size,
    filter: each(Filter.all),
    filter_radius: [radius, radius.nextafter(16.0), radius + rng.float() / 256.0][rng.below(3)],
    weigh_by_pixel: each(false, true),
  }
}

// Pushes one white sample, which has to light its own pixel and those whose centers are nearer than
// the radius, and no others. It may have been moved by up to `slack`.
fn check_lone_sample(settings: Settings, x: F64, y: F64, slack: F64) {
  var film = Film.new(settings)
  expect film.add([Sample { x, y, color: gray(1.0) }]) == 0
  for at, color in film.preview() {
    (left, top) = (F64(at % settings.width), F64(at / settings.width))
    across = if x.floor() == left { 0.0 } else { (left + 0.5 - x).abs() }
    down = if y.floor() == top { 0.0 } else { (top + 0.5 - y).abs() }
    if max(across, down) + slack < settings.filter_radius { expect color == gray(1.0) }
    if max(across, down) - slack >= settings.filter_radius { expect color == gray(0.0) }
  }
}

test "a sample at a multiple of 1/256 lights just its own pixel and those in reach" (seed: u32) {
  var rng = random.new(seed)
  settings = any_settings(edit rng)
  (x, y) = (any_multiple(edit rng, settings.width), any_multiple(edit rng, settings.height))
  check_lone_sample(settings, x, y, 0.0)
}

// A position that's anywhere, or as near to a multiple of 1/256 as it can be.
fn any_position(edit rng: random.Rng, side: Side) -> F64 {
  multiple = any_multiple(edit rng, side)
  match rng.below(3) {
    0 => multiple.nextafter(F64(side))
    1 => (F64(side) - multiple).nextafter(0.0)
    else => F64(side) * rng.float()
  }
}

test "any other sample lights its own pixel, and those in reach to within 1/256" (seed: u32) {
  var rng = random.new(seed)
  settings = any_settings(edit rng)
  (x, y) = (any_position(edit rng, settings.width), any_position(edit rng, settings.height))
  check_lone_sample(settings, x, y, 1.0 / 256.0)
}

test "in a picture of whole tiles, mirroring centered samples mirrors the colors" (seed: u32) {
  var rng = random.new(seed)
  settings = any_settings(edit rng)
  (width, height) = (settings.width, settings.height)
  levels = List.filled_by(width * height, _ => F32(rng.below(3)))
  is_left_to_right = rng.below(2) == 0
  mirror = List.filled_by(width * height, at => {
    (x, y) = (at % width, at / width)
    if is_left_to_right { y * width + width - 1 - x } else { (height - 1 - y) * width + x }
  })

  picture = render(settings, levels, [center])
  mirrored = render(settings, mirror.map(at => levels[at]), [center])
  for at, level in picture { expect mirrored[mirror[at]].is_near(level, 1e-6 * level) }
}
