const three_by_three = Grid { width: 10, height: 9, tile_size: 4 }

test "the last tiles are cut off at the picture's edge" {
  expect three_by_three.tile_count() == 9
  expect three_by_three.area(1) == Area { left: 4, top: 0, right: 8, bottom: 4 }
  expect three_by_three.area(8) == Area { left: 8, top: 8, right: 10, bottom: 9 }
}

test "each pixel is in exactly one tile" {
  grid = Grid { width: each(1, 4, 7), height: each(1, 6), tile_size: each(1, 3, 8) }
  for y in 0..grid.height {
    for x in 0..grid.width {
      for tile in 0..grid.tile_count() {
        expect grid.area(tile).has(x, y) == (tile == grid.tile_at(x, y))
      }
    }
  }
}

fn neighbors(tile: Size, margin: Coordinate) -> List<Size> {
  three_by_three.tiles_near(three_by_three.area(tile), margin)
}

test neighbors {
  4, 0 => [4]
  0, 1 => [0, 1, 3, 4]
  0, 4 => [0, 1, 3, 4]
  0, 5 => [0, 1, 2, 3, 4, 5, 6, 7, 8]
  5, 1 => [1, 2, 4, 5, 7, 8]
}
