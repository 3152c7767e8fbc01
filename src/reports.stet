// Describes a tile's pixels, and says which of them a renderer should trace next.

part proofs/reports

import ./grid { Area, Coordinate, Grid, numbers_each_pixel_once }
import ./samples { Checked }
import ./tiles { Tile, are_laid_out, settled_by_pixel }

pub data PixelReport {
  // How many accepted samples fell in the pixel.
  accepted: Size,
  // How many samples it holds.
  held: Size,
  // To compare with `noise_target`. It's infinite below two accepted samples.
  noise: F64,
  // Its tile is open, it has fewer than `max_samples` accepted, and it or one of the eight pixels
  // around it is unsettled. Once time is up, it also has to have fewer than `min_samples`. This is
  // only advice.
  is_wanted: Bool,
}

// The pixels are row by row.
pub data TileReport { area: Area, pixels: List<PixelReport> }

// The pixel is unsettled, in whichever tile it is.
pub spec fn is_unsettled(tiles: [Tile], x: Int, y: Int) -> Bool {
  opaque

  any tile in tiles { tile.area().has(x, y) and tile.is_unsettled_at(x, y) }
}

// The pixel, or one of the eight around it, is unsettled.
spec fn is_around_unsettled(tiles: [Tile], x: Int, y: Int) -> Bool {
  opaque

  any v in y - 1..y + 2 {
    any u in x - 1..x + 2 { is_unsettled(tiles, u, v) }
  }
}

// This is the right report on one of a tile's pixels, which are numbered row by row.
spec fn PixelReport.describes(self, at: Size, tile: Tile, has_unsettled_around: Bool) -> Bool {
  (x, y) = (tile.area().x_of(at), tile.area().y_of(at))
  at < tile.pixels.size
    and @accepted == tile.canvas.samples_in(at)
    and @held == tile.held.samples.count(sample => sample.is_in(x, y))
    and identical(@noise, tile.pixels[at].noise(tile.quality.dark_level))
    and (@accepted >= 2 or @noise == F64.infinity())
    and @is_wanted
      == (tile.is_open() and @accepted < tile.quality.max_samples and has_unsettled_around)
}

pub spec fn TileReport.describes(self, tile: Tile, tiles: [Tile]) -> Bool {
  @area == tile.area() and @pixels.size == @area.pixel_count() and every at, pixel in @pixels {
    pixel.describes(at, tile, is_around_unsettled(tiles, @area.x_of(at), @area.y_of(at)))
  }
}

pub spec fn TileReport.adds_up_to(self, tile: Tile) -> Bool {
  @pixels.sum(pixel => pixel.accepted) == tile.canvas.sample_count
    and @pixels.sum(pixel => pixel.held) == tile.held.size
}

pub spec fn TileReport.wants_any(self) -> Bool {
  any pixel in @pixels { pixel.is_wanted }
}

pub spec fn TileReport.wants_each_unsettled(self, tile: Tile) -> Bool {
  @pixels.size == tile.pixels.size and every at, pixel in tile.pixels {
    @pixels[at].is_wanted or pixel.is_settled(tile.quality, tile.held.has_any_in(tile.area(), at))
  }
}

pub fn report_on(index: Size, tiles: [Tile], grid: Grid) -> TileReport {
  proved require are_laid_out(tiles, grid), index < tiles.size

  claim result.describes(tiles[index], tiles)
  claim result.adds_up_to(tiles[index])
  claim result.wants_each_unsettled(tiles[index])
  claim tiles[index].is_settled() or result.wants_any()

  tile = tiles[index]
  area = tile.area()
  unsettled = find_unsettled(grid.around(area), tiles, grid)
  pixels = List.filled_by(area.pixel_count(), at => {
    report_on_pixel(at, tile, unsettled.has_any_around(area.x_of(at), area.y_of(at)))
  })

  prove every at, pixel in pixels {
    pixel.describes(at, tile, is_around_unsettled(tiles, area.x_of(at), area.y_of(at)))
  } by {
    sees_all_around(unsettled, area, tiles, grid, area.x_of(at), area.y_of(at))
  }

  report = TileReport { area, pixels }
  proof adds_up(report, tile, tiles)
  proof wants_the_unsettled(report, index, tiles)
  report
}

inline fn report_on_pixel(at: Size, tile: Tile, has_unsettled_around: Bool) -> PixelReport {
  require at < tile.pixels.size

  claim result.describes(at, tile, has_unsettled_around)

  pixel = tile.pixels[at]
  PixelReport {
    accepted: pixel.count,
    held: tile.held.at(tile.area().x_of(at), tile.area().y_of(at)).size,
    noise: pixel.noise(tile.quality.dark_level),
    // Its neighbors bring an unsettled pixel witnesses, and find the rest of a rare light.
    is_wanted: tile.is_open() and pixel.count < tile.quality.max_samples and has_unsettled_around,
  }
}

// Some of an area's pixels. There's a mark for each, row by row.
type Mask { area: Area, marks: List<Bool> }
  claim @marks.size == @area.pixel_count()

inline fn Mask.has(self, x: Int, y: Int) -> Bool {
  @area.has(x, y) and @marks[@area.index_of(x, y)]
}

// Whether the mask has a pixel, or any of the eight around it.
fn Mask.has_any_around(self, x: Coordinate, y: Coordinate) -> Bool {
  claim result == any v in y - 1..y + 2 {
    any u in x - 1..x + 2 { @has(u, v) }
  }

  for v in y - 1..y + 2 {
    for u in x - 1..x + 2 {
      if @has(u, v) { return true }
    }
  }

  false
}

// Nine pixels ask about each one, so this works them all out once.
fn find_unsettled(area: Area, tiles: [Tile], grid: Grid) -> Mask {
  proved require are_laid_out(tiles, grid), area.right <= grid.width, area.bottom <= grid.height

  claim every y: Int {
    every x: Int {
      result.has(x, y) == (area.has(x, y) and is_unsettled(tiles, x, y))
    }
  }

  marks = List.filled_by(area.pixel_count(), at => {
    (x, y) = (area.x_of(at), area.y_of(at))
    tiles[grid.tile_at(x, y)].is_unsettled_at(x, y)
  })

  mask = Mask { area, marks }
  prove every y: Int {
    every x: Int {
      mask.has(x, y) == (area.has(x, y) and is_unsettled(tiles, x, y))
    }
  } by {
    if area.has(x, y) { unsettled_in_own_tile(tiles, grid, x, y) }
  }

  mask
}
