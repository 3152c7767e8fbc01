// Why a report sees its neighbors rightly, and agrees with the tally and with a review.

part of reports

// **Counted once.** A report has each of the tile's samples in one pixel.
proof fn adds_up(report: TileReport, tile: Tile, tiles: [Tile]) {
  require report.describes(tile, tiles)

  claim report.adds_up_to(tile)

  first_pixels_add_up(report.pixels.size, report, tile, tiles)
}

spec fn is_among_first(count: Int, area: Area, sample: Checked) -> Bool {
  area.has(sample.x.pixel, sample.y.pixel) and area.index_of(sample.x.pixel, sample.y.pixel) < count
}

proof fn first_pixels_add_up(count: Size, report: TileReport, tile: Tile, tiles: [Tile]) {
  require report.describes(tile, tiles), count <= report.pixels.size

  claim report.pixels[..count].sum(pixel => pixel.accepted)
    == tile.pixels[..count].sum(pixel => pixel.count)
  claim report.pixels[..count].sum(pixel => pixel.held)
    == tile.held.samples.count(sample => is_among_first(count, tile.area(), sample))

  if count > 0 {
    first_pixels_add_up(count - 1, report, tile, tiles)
    counts_one_more_pixel(count - 1, tile.area(), tile.held.samples)
  }
}

proof fn counts_one_more_pixel(at: Size, area: Area, samples: [Checked]) {
  require at < area.pixel_count()

  claim samples.count(sample => is_among_first(at + 1, area, sample))
    == samples.count(sample => is_among_first(at, area, sample))
      + samples.count(sample => sample.is_in(area.x_of(at), area.y_of(at)))

  if samples.last() is some(last) {
    counts_one_more_pixel(at, area, samples[..samples.size - 1])
    if area.has(last.x.pixel, last.y.pixel) {
      numbers_each_pixel_once(area, last.x.pixel, last.y.pixel)
    }
  }
}

// **Work is wanted.** Each unsettled pixel is wanted, so an unsettled tile has a wanted one.
proof fn wants_the_unsettled(report: TileReport, index: Size, tiles: [Tile]) {
  require index < tiles.size, report.describes(tiles[index], tiles)

  spec tile = tiles[index]
  claim report.wants_each_unsettled(tile)
  claim tile.is_settled() or report.wants_any()

  settled_by_pixel(tile)
  prove every at, pixel in report.pixels {
    pixel.is_wanted
      or tile.pixels[at].is_settled(tile.quality, tile.held.has_any_in(tile.area(), at))
  } by {
    spec x = tile.area().x_of(at)
    spec y = tile.area().y_of(at)
    prove if tile.is_unsettled_at(x, y) { is_unsettled(tiles, x, y) }
  }
}

proof fn unsettled_in_own_tile(tiles: [Tile], grid: Grid, x: Coordinate, y: Coordinate) {
  require are_laid_out(tiles, grid), x < grid.width, y < grid.height

  claim is_unsettled(tiles, x, y) == tiles[grid.tile_at(x, y)].is_unsettled_at(x, y)

  prove every index, tile in tiles {
    if tile.area().has(x, y) { index == grid.tile_at(x, y) }
  }
}

proof fn sees_all_around(
  mask: Mask,
  area: Area,
  tiles: [Tile],
  grid: Grid,
  x: Coordinate,
  y: Coordinate,
) {
  require are_laid_out(tiles, grid),
    area.right <= grid.width,
    area.bottom <= grid.height,
    area.has(x, y)
  require every v: Int {
    every u: Int {
      mask.has(u, v) == (grid.around(area).has(u, v) and is_unsettled(tiles, u, v))
    }
  }

  claim mask.has_any_around(x, y) == is_around_unsettled(tiles, x, y)
}
