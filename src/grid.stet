// Divides a picture into square tiles, which are numbered row by row from the top left.

// The longest side of a picture or a tile, in pixels. A square of this size would need some 90 TB,
// so memory is the real limit.
pub const max_side = 1 << 20

pub type Side = Int where 1 <= it <= max_side
pub type Coordinate = Int where 0 <= it <= max_side

// A rectangle of pixels, from `left` and `top` up to but not including `right` and `bottom`.
pub data Area { left: Coordinate, top: Coordinate, right: Coordinate, bottom: Coordinate }
  where left < right and top < bottom

pub fn Area.width(self) -> Side { @right - @left }
pub fn Area.height(self) -> Side { @bottom - @top }
pub fn Area.pixel_count(self) -> Size { @width() * @height() }
pub fn Area.has(self, x: Int, y: Int) -> Bool { @left <= x < @right and @top <= y < @bottom }

// Whether the area has a pixel, or any of the eight around it.
pub fn Area.has_any_around(self, x: Int, y: Int) -> Bool {
  @left - 1 <= x <= @right and @top - 1 <= y <= @bottom
}

// Where a pixel is among the area's, when they're listed row by row.
pub fn Area.index_of(self, x: Int, y: Int) -> Size {
  require @has(x, y)

  claim result < @pixel_count()

  (y - @top) * @width() + x - @left
}

// The pixel at a place in that list.
pub fn Area.x_of(self, index: Size) -> Int { @left + index % @width() }
pub fn Area.y_of(self, index: Size) -> Int { @top + index / @width() }

pub proof fn numbers_each_pixel_once(area: Area, x: Int, y: Int) {
  require area.has(x, y)

  claim every index in 0..area.pixel_count() {
    (index == area.index_of(x, y))
      == (x == area.left + index % area.width() and y == area.top + index / area.width())
  }
}

// Whether the areas would overlap if one grew by `margin` pixels on every side.
pub spec fn Area.is_near(self, other: Area, margin: Int) -> Bool {
  @left - margin < other.right
    and other.left < @right + margin
    and @top - margin < other.bottom
    and other.top < @bottom + margin
}

pub data Grid { width: Side, height: Side, tile_size: Side }

fn Grid.columns(self) -> Side { (@width - 1) / @tile_size + 1 }
fn Grid.rows(self) -> Side { (@height - 1) / @tile_size + 1 }
pub fn Grid.tile_count(self) -> Size { @columns() * @rows() }
pub fn Grid.whole(self) -> Area { Area { left: 0, top: 0, right: @width, bottom: @height } }

// The pixels of a tile. Those in the last row and column are cut off at the picture's edge.
pub fn Grid.area(self, tile: Size) -> Area {
  require tile < @tile_count()

  claim result.right <= @width and result.bottom <= @height

  left = tile % @columns() * @tile_size
  top = tile / @columns() * @tile_size
  Area { left, top, right: min(left + @tile_size, @width), bottom: min(top + @tile_size, @height) }
}

// An area of the picture, and the pixels that touch it.
pub fn Grid.around(self, area: Area) -> Area {
  require area.right <= @width, area.bottom <= @height

  Area {
    left: max(area.left - 1, 0),
    top: max(area.top - 1, 0),
    right: min(area.right + 1, @width),
    bottom: min(area.bottom + 1, @height),
  }
}

pub fn Grid.tile_at(self, x: Coordinate, y: Coordinate) -> Size {
  require x < @width, y < @height

  claim result < @tile_count() and @area(result).has(x, y)

  y / @tile_size * @columns() + x / @tile_size
}

// **Counted once.** No pixel is in two tiles.
pub proof fn tiles_are_apart(grid: Grid, tile: Size, x: Coordinate, y: Coordinate) {
  require tile < grid.tile_count(), grid.area(tile).has(x, y)

  claim tile == grid.tile_at(x, y)
}

// The tiles that have a pixel in `area`, or within `margin` pixels of it.
pub fn Grid.tiles_near(self, area: Area, margin: Coordinate) -> List<Size> {
  claim every tile in result { tile < @tile_count() }
  claim if area.right <= @width and area.bottom <= @height {
    every tile in result { area.is_near(@area(tile), margin) }
  }

  claim every tile in 0..@tile_count() {
    if area.is_near(@area(tile), margin) { result.has(tile) }
  }

  first_column = max(area.left - margin, 0) / @tile_size
  last_column = (min(area.right + margin, @width) - 1) / @tile_size
  first_row = max(area.top - margin, 0) / @tile_size
  last_row = (min(area.bottom + margin, @height) - 1) / @tile_size

  var tiles = List<Size>()
  for row in first_row..last_row + 1 {
    for column in first_column..last_column + 1 {
      invariant every tile in 0..@tile_count() {
        if area.is_near(@area(tile), margin) and tile < row * @columns() + column {
          tiles.has(tile)
        }
      }

      tiles.push(row * @columns() + column)
    }
  }

  tiles
}
