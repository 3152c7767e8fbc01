// Tests which pixels a sample lights, and how much, for where it is in its own.

import /film { Film, Settings, default_settings }
import /src/filters { Filter, Radius }
import /src/grid { Side }
import /src/helpers { gray }
import /src/samples { Sample }

fn filtered(filter: Filter, filter_radius: Radius, weigh_by_pixel: Bool) -> Settings {
  Settings { ..default_settings(64, 1), filter, filter_radius, weigh_by_pixel }
}

// Where a sample is in its pixel.
type Spot = (F64, F64)

const center: Spot = (0.5, 0.5)

// Gives each pixel 16 samples of its level, in turn at each spot, and returns the final levels.
fn render(settings: Settings, levels: [F32], spots: [Spot]) -> List<F32> {
  var film = Film.new(settings)
  for at, level in levels {
    batch = List.filled_by(16, turn => Sample {
      x: F64(at % settings.width) + spots[turn % spots.size].0,
      y: F64(at / settings.width) + spots[turn % spots.size].1,
      color: gray(level),
    })

    expect film.add(batch) == 0
  }

  var picture = List.filled(levels.size, F32.nan())
  for index in film.review().finished {
    tile = film.final_tile(index) else panic("the tile is finished")
    for at, color in tile.pixels {
      picture[tile.area.y_of(at) * settings.width + tile.area.x_of(at)] = color.red
    }
  }

  picture
}

// A line of 64 pixels, which are black but for some levels that begin at `first`.
fn line(first: Int, levels: [F32] = [1.0]) -> List<F32> {
  List.filled_by(64, at => levels.get(at - first) else 0.0)
}

// Black has to be exact, and white very nearly.
fn expect_levels(given: [F32], wanted: [F32]) {
  expect given.size == wanted.size
  for at, level in wanted {
    tolerance: F32 = if level == 0.0 { 0.0 } else if level == 1.0 { 1e-6 } else { 0.002 }
    expect given[at].is_near(level, tolerance)
  }
}

test "with a radius of 1, a centered sample lights only its own pixel, across or down" {
  (width, height): (Side, Side) = each((64, 1), (1, 64))
  settings = Settings { ..filtered(each(Filter.all), 1.0, each(false, true)), width, height }
  levels = line(each(15, 31, 32))
  expect_levels(render(settings, levels, [center]), levels)
}

test "with a radius of 1, a checkerboard of centered samples comes out as it went in" {
  settings = Settings { ..filtered(each(Filter.all), 1.0, each(false, true)), height: 64 }
  levels = List.filled_by(64 * 64, at => F32((at % 64 + at / 64) % 2))
  expect_levels(render(settings, levels, [center]), levels)
}

test "a tent of radius 2 spreads a centered sample equally to both sides" {
  weigh_by_pixel = each(false, true)
  picture = render(filtered(:tent, 2.0, weigh_by_pixel), line(15), [center])
  levels: [F32; 3] = if weigh_by_pixel { [0.267, 0.467, 0.267] } else { [0.25, 0.5, 0.25] }
  expect_levels(picture, line(14, levels))
  expect picture[14].is_near(picture[16], 1e-6)
}

test "samples on a grid don't light a pixel whose center is just the radius away" {
  levels = line(each(15, 31, 32))
  picture = render(filtered(:box, 0.75, each(false, true)), levels, [(0.25, 0.5), (0.75, 0.5)])
  expect_levels(picture, levels)
}

test "a sample on a pixel's edge lights the two pixels that meet there equally" {
  expect_levels(render(filtered(:tent, 1.5, false), line(15), [(0.0, 0.5)]), line(14, [0.5, 0.5]))
}

test "a sample on a pixel's edge doesn't light the next tile from just the radius away" {
  expect render(filtered(:tent, 1.5, each(false, true)), line(31), [(0.0, 0.5)])[32] == 0.0
}

test "with the smallest radius, a sample in a corner lights its own pixel and no other" {
  settings = filtered(each(Filter.all), 0.5, each(false, true))
  corner = each(0.0, 0.999999)
  expect_levels(render(settings, line(31), [(corner, corner)]), line(31))
}
