// Describes a tile's pixels, and says which of them a renderer should trace next.

import ./grid { Area, Coordinate, Grid }
import ./tiles { Tile, are_laid_out }

pub data PixelReport {
  // How many accepted samples fell in the pixel.
  accepted: Size,
  // How many samples it holds.
  held: Size,
  // To compare with `noise_target`. It's infinite below two accepted samples.
  noise: F64,
  // Its tile hasn't left the work list, it has fewer than `max_samples` accepted, and it or one of
  // the eight pixels around it is unsettled. This is only advice.
  is_wanted: Bool,
}

// The pixels are row by row.
pub data TileReport { area: Area, pixels: List<PixelReport> }

pub fn report_on(index: Size, tiles: [Tile], grid: Grid) -> TileReport {
  proved require are_laid_out(tiles, grid), index < tiles.size

  tile = tiles[index]
  area = tile.area()
  unsettled = find_unsettled(grid.around(area), tiles, grid)
  pixels = List.filled_by(area.pixel_count(), at => {
    (x, y) = (area.x_of(at), area.y_of(at))
    pixel = tile.pixels[at]
    PixelReport {
      accepted: pixel.count,
      held: tile.held.at(x, y).size,
      noise: pixel.noise(tile.quality.dark_level),
      // Its neighbors bring an unsettled pixel witnesses, and find the rest of a rare light.
      is_wanted: tile.is_sampling()
        and pixel.count < tile.quality.max_samples
        and unsettled.has_any_around(x, y),
    }
  })

  TileReport { area, pixels }
}

// Some of an area's pixels. There's a mark for each, row by row.
type Mask { area: Area, marks: List<Bool> }
  claim @marks.size == @area.pixel_count()

inline fn Mask.has(self, x: Int, y: Int) -> Bool {
  @area.has(x, y) and @marks[@area.index_of(x, y)]
}

// Whether the mask has a pixel, or any of the eight around it.
fn Mask.has_any_around(self, x: Coordinate, y: Coordinate) -> Bool {
  for v in y - 1..y + 2 {
    for u in x - 1..x + 2 {
      if @has(u, v) { return true }
    }
  }

  false
}

// Nine pixels ask about each one, so this works them all out once.
fn find_unsettled(area: Area, tiles: [Tile], grid: Grid) -> Mask {
  proved require are_laid_out(tiles, grid), area.right <= grid.width, area.bottom <= grid.height

  marks = List.filled_by(area.pixel_count(), at => {
    (x, y) = (area.x_of(at), area.y_of(at))
    tiles[grid.tile_at(x, y)].is_unsettled_at(x, y)
  })

  Mask { area, marks }
}
