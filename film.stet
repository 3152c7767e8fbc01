// Gathers a renderer's light samples into finished tiles.

import ./src/canvas { Blend, Canvas }
import ./src/filters { Filter, Kernel, Radius }
import ./src/grid { Area, Grid, Side }
import ./src/samples { Color, Sample }

pub data Settings {
  width: Side,
  height: Side,
  tile_size: Side,
  filter: Filter,
  filter_radius: Radius,
}

// Settings to start from, for a scene in which white is about 1.
export fn default_settings(width: Side, height: Side) -> Settings {
  Settings { width, height, tile_size: 32, filter: :gaussian, filter_radius: 1.5 }
}

// How many samples were rejected, for each reason.
pub data Rejections {
  // A number was NaN or infinite, or a channel was negative.
  invalid: Size = 0,
  // The position wasn't in the picture.
  outside: Size = 0,
}

export fn Rejections.total(self) -> Int { @invalid + @outside }

// What has become of all the samples so far.
pub data Tally { received: Int, accepted: Int, rejected: Rejections }

// One picture that's being rendered.
pub type Film {
  grid: Grid,
  kernel: Kernel,
  tiles: List<Canvas>,
  received: Size = 0,
  accepted: Size = 0,
  rejected: Rejections = Rejections {},
}

export fn Film.new(settings: Settings) -> Film {
  kernel = Kernel.new(settings.filter, settings.filter_radius)
  grid = Grid { width: settings.width, height: settings.height, tile_size: settings.tile_size }
  tiles = List.filled_by(grid.tile_count(), index => Canvas.new(grid.area(index), kernel.reach))
  Film { grid, kernel, tiles }
}

// Takes a batch of samples, which may be from anywhere in the picture and in any order. A bad one
// is rejected without affecting the rest. Returns how many of them were rejected.
export fn Film.add(edit self, batch: [Sample]) -> Int {
  rejected_before = @rejected.total()
  for sample in batch {
    @received += 1
    match sample.check(@grid.width, @grid.height) {
      :invalid => @rejected.invalid += 1
      :outside => @rejected.outside += 1
      :usable(checked) => {
        @tiles[@grid.tile_at(checked.x.pixel, checked.y.pixel)].spread(checked, @kernel)
        @accepted += 1
      }
    }
  }

  @rejected.total() - rejected_before
}

export fn Film.tally(self) -> Tally {
  Tally { received: @received, accepted: @accepted, rejected: @rejected }
}

// The whole picture as it stands, row by row. A pixel that no sample has reached is black.
export fn Film.preview(self) -> List<Color> {
  var picture = List.filled(@grid.whole().pixel_count(), Color.black())
  for tile in @tiles {
    paste(edit picture, @grid.whole(), @develop(tile.area), tile.area)
  }

  picture
}

// Works out an area's pixels from all the tiles whose samples can reach it.
fn Film.develop(self, area: Area) -> List<Color> {
  var blend = Blend.new(area)
  for index in @grid.tiles_near(area, @kernel.reach) { blend.add(@tiles[index]) }
  blend.colors()
}

fn paste(edit picture: [Color], whole: Area, pixels: [Color], part: Area) {
  for y in part.top..part.bottom {
    for x in part.left..part.right { picture[whole.index_of(x, y)] = pixels[part.index_of(x, y)] }
  }
}
