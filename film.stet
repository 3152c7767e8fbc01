// Gathers a renderer's light samples into finished tiles.

import ./src/canvas { Blend }
import ./src/filters { Filter, Kernel, Radius }
import ./src/grid { Area, Grid, Side }
import ./src/noise { Quality, Shortfall }
import ./src/samples { Color, Sample }
import ./src/tiles { Tile }

pub data Settings {
  width: Side,
  height: Side,
  tile_size: Side,
  filter: Filter,
  filter_radius: Radius,
  quality: Quality,
}

// Settings to start from, for a scene in which white is about 1.
export fn default_settings(width: Side, height: Side) -> Settings {
  Settings {
    width,
    height,
    tile_size: 32,
    filter: :gaussian,
    filter_radius: 1.5,
    quality: Quality { min_samples: 16, max_samples: 1024, noise_target: 0.05, dark_level: 0.1 },
  }
}

// How many samples were rejected, for each reason.
pub data Rejections {
  // A number was NaN or infinite, or a channel was negative.
  invalid: Size = 0,
  // The position wasn't in the picture.
  outside: Size = 0,
  // Its tile had already left the work list.
  late: Size = 0,
}

export fn Rejections.total(self) -> Int { @invalid + @outside + @late }

// What has become of all the samples so far.
pub data Tally { received: Int, accepted: Int, rejected: Rejections }

// A tile that needs more samples.
pub data Work { tile: Size, area: Area, shortfall: Shortfall }

// One picture that's being rendered.
pub type Film {
  grid: Grid,
  kernel: Kernel,
  quality: Quality,
  tiles: List<Tile>,
  received: Size = 0,
  rejected: Rejections = Rejections {},
}
  claim @tiles.size == @grid.tile_count()
  claim every index, tile in @tiles {
    tile.canvas.area == @grid.area(index)
      and tile.canvas.reach == @kernel.reach
      and identical(tile.quality, @quality)
  }
  // **Counted once.**
  claim @received == @tiles.sum(tile => tile.canvas.sample_count) + @rejected.total()

export fn Film.new(settings: Settings) -> Film {
  claim result.received == 0 and identical(result.quality, settings.quality)

  kernel = Kernel.new(settings.filter, settings.filter_radius)
  grid = Grid { width: settings.width, height: settings.height, tile_size: settings.tile_size }
  quality = settings.quality
  tiles = List.filled_by(grid.tile_count(), at => Tile.new(grid.area(at), kernel.reach, quality))
  Film { grid, kernel, quality, tiles }
}

// Takes a batch of samples, which may be from anywhere in the picture and in any order. A bad one
// is rejected without affecting the rest. Returns how many of them were rejected.
export fn Film.add(edit self, batch: [Sample]) -> Int {
  // **Counted once.**
  claim @received == old @received + batch.size
  claim @rejected.invalid == old @rejected.invalid + batch.count(sample => not sample.is_valid())

  rejected_before = @rejected.total()
  for sample in batch { @receive(sample) }
  @rejected.total() - rejected_before
}

inline fn Film.receive(edit self, sample: Sample) {
  // **No contamination.** An invalid sample changes nothing but the counts.
  claim if not sample.is_valid() { identical(@tiles, old @tiles) }

  @received += 1
  match sample.check(@grid.width, @grid.height) {
    :invalid => @rejected.invalid += 1
    :outside => @rejected.outside += 1
    :usable(checked) => {
      edit tile = @tiles[@grid.tile_at(checked.x.pixel, checked.y.pixel)]
      if tile.is_sampling() { tile.accept(checked, @kernel) } else { @rejected.late += 1 }
    }
  }
}

// Lists the tiles that need more samples, noisiest first. The others take no more from now on.
export fn Film.review(edit self) -> List<Work> {
  var work = List<Work>()
  for index in 0..@tiles.size {
    edit tile = @tiles[index]
    if not tile.is_sampling() { continue }
    if tile.review() is some(shortfall) {
      work.push(Work { tile: index, area: tile.area(), shortfall })
    }
  }

  work.sort_by(item => -item.shortfall.worst_noise)
  work
}

export fn Film.tally(self) -> Tally {
  // **Counted once.**
  claim result.received == @received
  claim result.received == result.accepted + result.rejected.total()

  Tally {
    received: @received,
    accepted: @tiles.sum(tile => tile.canvas.sample_count),
    rejected: @rejected,
  }
}

// The whole picture as it stands, row by row. A pixel that no sample has reached is black.
export fn Film.preview(self) -> List<Color> {
  var picture = List.filled(@grid.whole().pixel_count(), Color.black())
  for tile in @tiles {
    paste(edit picture, @grid.whole(), @develop(tile.area()), tile.area())
  }

  picture
}

// Works out an area's pixels from all the tiles whose samples can reach it.
fn Film.develop(self, area: Area) -> List<Color> {
  var blend = Blend.new(area)
  for index in @grid.tiles_near(area, @kernel.reach) { blend.add(@tiles[index].canvas) }
  blend.colors()
}

fn paste(edit picture: [Color], whole: Area, pixels: [Color], part: Area) {
  for y in part.top..part.bottom {
    for x in part.left..part.right { picture[whole.index_of(x, y)] = pixels[part.index_of(x, y)] }
  }
}
