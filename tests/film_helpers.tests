// What the tests of a whole film share. They only use the calls that a renderer has.

import /film { Film, Settings, default_settings }
import /src/filters { Filter, Radius }
import /src/grid { Area, Side }
import /src/helpers { gray }
import /src/noise { Quality, Shortfall }
import /src/outliers { Outliers }
import /src/reports { PixelReport }
import /src/samples { Color, Sample }

// Unless a test says otherwise, tiles are 2 by 2 and a sample lights only its own pixel.
pub fn small(
  width: Side,
  height: Side,
  tile_size: Side = 2,
  filter: Filter = :box,
  filter_radius: Radius = 0.5,
  min_samples: Int = 2,
  max_samples: Int = 8,
  noise_target: F64 = 0.05,
  threshold: F64 = 8.0,
  weigh_by_pixel: Bool = false,
) -> Settings {
  usual = default_settings(width, height)
  quality = Quality { ..usual.quality, min_samples, max_samples, noise_target }
  outliers = Outliers { ..usual.outliers, threshold }
  Settings { width, height, tile_size, filter, filter_radius, quality, outliers, weigh_by_pixel }
}

pub fn at(x: F64, y: F64, level: F32) -> Sample { Sample { x, y, color: gray(level) } }

// A sample that's somewhere in a picture of 8 by 8 pixels. A drawn level of `white` stands for 1.
pub fn drawn_sample(drawn: (u8, u8, u8), white: F32) -> Sample {
  at((F64(drawn.0) + 0.5) / 32.0, (F64(drawn.1) + 0.5) / 32.0, F32(drawn.2) / white)
}

// Puts a sample of each level at a pixel's center, and expects that many of them to be rejected.
pub fn push(edit film: Film, x: Int, y: Int, levels: [F32], rejected: Int = 0) {
  expect film.add(levels.map(level => at(F64(x) + 0.5, F64(y) + 0.5, level))) == rejected
}

// Makes that push into each pixel of some tiles. The usual levels settle a small film's pixels.
pub fn fill(edit film: Film, tiles: [Size], levels: [F32] = [1.0, 1.0], rejected: Int = 0) {
  for tile in tiles {
    area = area_of(film, tile)
    for y in area.top..area.bottom {
      for x in area.left..area.right { push(edit film, x, y, levels, rejected) }
    }
  }
}

pub fn area_of(film: Film, tile: Size) -> Area {
  film.report(tile)?.area else panic("the tile exists")
}

// Reviews the film, and gives the tiles that are listed and those that it finished.
pub fn progress(edit film: Film) -> (List<Size>, List<Size>) {
  review = film.review()
  (review.work.map(item => item.tile), review.finished)
}

// Reviews the film, and gives what each listed tile lacks.
pub fn shortfalls(edit film: Film) -> List<Shortfall> {
  film.review().work.map(item => item.shortfall)
}

pub fn final_pixels(film: Film, tile: Int) -> List<Color> {
  film.final_tile(tile)?.pixels else panic("the tile is finished")
}

// Gray pictures that are equal but for rounding.
pub fn expect_same_picture(given: [Color], expected: [Color]) {
  expect given.size == expected.size
  for index, color in expected { expect given[index].red.is_near(color.red, 1e-6 * color.red) }
}

pub fn all_tiles(film: Film) -> List<Size> {
  var tiles = List<Size>()
  while film.report(tiles.size) is not none { tiles.push(tiles.size) }
  tiles
}

pub fn reported(film: Film, tile: Int) -> List<PixelReport> {
  film.report(tile)?.pixels else panic("the tile exists")
}

// The columns and rows of a tile's wanted pixels.
pub fn wanted_in(film: Film, tile: Size) -> List<(Int, Int)> {
  area = area_of(film, tile)
  var pixels = List<(Int, Int)>()
  for index, pixel in reported(film, tile) {
    if pixel.is_wanted { pixels.push((area.x_of(index), area.y_of(index))) }
  }

  pixels
}

// The wanted pixels of a picture that's one row.
pub fn wanted(film: Film) -> List<Int> {
  all_tiles(film).flat_map(tile => wanted_in(film, tile).map(pixel => pixel.0))
}
