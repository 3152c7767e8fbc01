// One tile, from its first sample to its final pixels.

import ./canvas { Canvas, is_picture_of }
import ./filters { Kernel, Reach }
import ./grid { Area, Grid, numbers_each_pixel_once }
import ./held { Held, is_around_any }
import ./noise { Estimate, Quality, Shortfall, are_settled, find_shortfall }
import ./outliers { Evidence }
import ./samples { Checked, Color }

// A tile is open while it takes samples, and the work list has just the open tiles. Once it has had
// enough, a review closes it for good. Its neighbors' samples may then still light it, or
// corroborate one that it holds. When they no longer can, the closed tile is finished.
pub type Stage = open | closed | finished(List<Color>)

pub type Tile {
  pub readonly quality: Quality,
  pub readonly stage: Stage = :open,
  pub readonly canvas: Canvas,
  pub readonly pixels: List<Estimate>,
  pub readonly held: Held = Held.new(),
  // What the last review found, if neither the samples nor the quality have changed since.
  known_shortfall: Shortfall? = none,
}
  claim @pixels.size == @canvas.area.pixel_count()
  claim @known_shortfall is none or identical(@known_shortfall, @shortfall())
  claim every sample in @held.samples { @canvas.area.has(sample.x.pixel, sample.y.pixel) }
  claim every sample in @canvas.samples { @canvas.area.has(sample.x.pixel, sample.y.pixel) }
  claim not @is_finished() or @held.size == 0
  // **Counted once.** Each sample on the canvas counts toward one pixel.
  claim @canvas.sample_count == @pixels.sum(pixel => pixel.count)
  // **Enough samples.** A pixel's count is that of the accepted samples that fell in it.
  claim every index, pixel in @pixels { pixel.count == @canvas.samples_in(index) }
  claim @stage is :open or @is_settled()
  // **No contamination.**
  claim if @stage is :finished(colors) { is_picture_of(colors, @canvas.area) }
  // **No contamination.** Its light and its noise only change when it accepts a sample.
  claim every method { @only_changed_by_accepting(old self) }

pub fn Tile.new(area: Area, reach: Reach, weigh_by_pixel: Bool, quality: Quality) -> Tile {
  pixels = List.filled(area.pixel_count(), Estimate.new())
  Tile { quality, canvas: Canvas.new(area, reach, weigh_by_pixel), pixels }
}

pub spec fn are_laid_out(tiles: [Tile], grid: Grid) -> Bool {
  tiles.size == grid.tile_count() and every index, tile in tiles { tile.area() == grid.area(index) }
}

pub fn Tile.area(self) -> Area { @canvas.area }
pub fn Tile.is_open(self) -> Bool { @stage is :open }
pub fn Tile.can_gain_light(self) -> Bool { @is_open() or @held.size > 0 }
pub spec fn Tile.kept(self) -> Int { @canvas.sample_count + @held.size }
pub spec fn Tile.is_finished(self) -> Bool { @stage is :finished(_) }

// No pixel needs more samples, either for its noise or for a sample that it holds.
pub spec fn Tile.is_settled(self) -> Bool {
  (every pixel in @pixels { pixel.is_settled(@quality, false) })
    and every sample in @held.samples { @accepted_with(sample) >= @quality.max_samples }
}

pub fn Tile.shortfall(self) -> Shortfall? { find_shortfall(@pixels, @area(), @held, @quality) }

pub inline fn Tile.is_unsettled_at(self, x: Int, y: Int) -> Bool {
  require @area().has(x, y)

  spec is_holding = @held.samples.any(sample => sample.is_in(x, y))
  claim result != @pixels[@area().index_of(x, y)].is_settled(@quality, is_holding)

  index = @area().index_of(x, y)
  not @pixels[index].is_settled(@quality, @held.has_any_in(@area(), index))
}

// How many samples have been accepted in the same pixel as this one.
pub spec fn Tile.accepted_with(self, sample: Checked) -> Int {
  @canvas.samples.count(other => other.is_in(sample.x.pixel, sample.y.pixel))
}

pub spec fn Tile.only_changed_by_accepting(self, before: Tile) -> Bool {
  @canvas.sample_count > before.canvas.sample_count
    or (identical(@canvas, before.canvas) and identical(@pixels, before.pixels))
}

pub spec fn Tile.is_same_but_for_quality(self, before: Tile) -> Bool {
  identical(@stage, before.stage)
    and identical(@canvas, before.canvas)
    and identical(@pixels, before.pixels)
    and identical(@held, before.held)
}

// How many times the tile has a sample, accepted or held.
pub spec fn Tile.copies_of(self, sample: Checked) -> Int {
  sample.copies_in(@canvas.samples) + sample.copies_in(@held.samples)
}

// It has no sample more often than that arrived. Until it closes, it has all that fell in it.
pub spec fn Tile.accounts_for(self, arrived: [Checked]) -> Bool {
  opaque

  every sample: Checked {
    if @is_open() and @area().has(sample.x.pixel, sample.y.pixel) {
      @copies_of(sample) == sample.copies_in(arrived)
    } else {
      @copies_of(sample) <= sample.copies_in(arrived)
    }
  }
}

pub spec fn Tile.shows_only_corroborated(self, evidence: Evidence) -> Bool {
  every sample in @canvas.samples { evidence.corroborates(sample) }
}

pub spec fn Tile.holds_only_uncorroborated(self, evidence: Evidence) -> Bool {
  every sample in @held.samples { not evidence.corroborates(sample) }
}

pub spec fn Tile.is_released_at(self, x: Int, y: Int, evidence: Evidence) -> Bool {
  every sample in @held.samples { not (sample.is_in(x, y) and evidence.corroborates(sample)) }
}

pub spec fn Tile.holds_nothing_new(self, before: Tile) -> Bool {
  @held.has_nothing_new(before.held)
}

// Accepts a sample if the evidence corroborates it, and otherwise holds it.
pub inline fn Tile.offer(edit self, sample: Checked, evidence: Evidence, kernel: Kernel) {
  require @area().has(sample.x.pixel, sample.y.pixel), kernel.reach == @canvas.reach
  proved require @is_open()
    or (@stage is :closed and @accepted_with(sample) >= @quality.max_samples)
  require @area().right <= evidence.width, @area().bottom <= evidence.height

  // **Counted once.**
  claim @kept() == (old self).kept() + 1
  claim every other: Checked {
    @copies_of(other) == (old self).copies_of(other) + other.copies_in([sample])
  }

  // **No lone fireflies.**
  claim if evidence.corroborates_by_peaks(sample) {
    identical(@held, old @held) and identical(@canvas.samples, (old @canvas).samples + [sample])
  } else {
    identical(@canvas, old @canvas) and identical(@held.samples, (old @held).samples + [sample])
  }

  @known_shortfall = none
  if evidence.corroborates_by_peaks(sample) {
    proof numbers_each_pixel_once(@area(), sample.x.pixel, sample.y.pixel)
    @canvas.spread(sample, kernel)
    @pixels[@canvas.area.index_of(sample.x.pixel, sample.y.pixel)].add(sample)
  } else {
    @held.push(sample)
  }
}

// Accepts those of a pixel's held samples that the evidence now corroborates.
pub fn Tile.release(edit self, x: Int, y: Int, evidence: Evidence, kernel: Kernel) {
  require @area().right <= evidence.width, @area().bottom <= evidence.height
  require kernel.reach == @canvas.reach

  // **Counted once.**
  claim @kept() == (old self).kept()
  claim every sample: Checked { @copies_of(sample) == (old self).copies_of(sample) }

  // **Final is final.**
  claim (old self).can_gain_light() or identical(self, old self)

  // **No lone fireflies.**
  claim if (old self).shows_only_corroborated(evidence) { @shows_only_corroborated(evidence) }
  claim @is_released_at(x, y, evidence) and @holds_nothing_new(old self)

  if not @held.at(x, y).any(sample => evidence.corroborates_by_peaks(sample)) { return }

  @known_shortfall = none
  removed = @held.remove_at(x, y)
  for at, sample in removed {
    invariant @kept() + removed.size - at == (old self).kept()
    invariant every other: Checked {
      @copies_of(other) + other.copies_in(removed)
        == (old self).copies_of(other) + other.copies_in(removed[..at])
    }

    invariant @is_released_at(x, y, evidence) and @holds_nothing_new(old self)

    @offer(sample, evidence, kernel)
  }
}

// From now on, a pixel is settled once it has the minimum, however noisy and whatever it holds.
pub fn Tile.settle_for_minimum(edit self) {
  @quality = @quality.minimum_only()
  @known_shortfall = none
}

// Returns what the tile still lacks. If that's nothing, it closes.
pub fn Tile.review(edit self) -> Shortfall? {
  require @is_open()

  claim (result is none) == @is_settled()
  claim (result is none) == not @is_open()

  proof settled_by_pixel(self)
  if @known_shortfall is none { @known_shortfall = @shortfall() }
  if @known_shortfall is none { @stage = :closed }
  @known_shortfall
}

pub proof fn settled_by_pixel(tile: Tile) {
  spec area = tile.area()
  claim tile.is_settled() == are_settled(tile.pixels, area, tile.held, tile.quality)

  prove every sample in tile.held.samples {
    index = area.index_of(sample.x.pixel, sample.y.pixel)
    tile.held.has_any_in(area, index) and tile.pixels[index].count == tile.accepted_with(sample)
  }

  prove every index, pixel in tile.pixels {
    if tile.held.has_any_in(area, index) {
      any sample in tile.held.samples { tile.accepted_with(sample) == pixel.count }
    }
  }
}

// Drops the held samples that no sample in the `open` areas could be a witness for, and returns
// how many those were.
pub fn Tile.reject_hopeless(edit self, open: [Area]) -> Size {
  require @stage is :closed

  claim @kept() + result == (old self).kept()
  claim every sample: Checked {
    if is_around_any(open, sample) {
      @copies_of(sample) == (old self).copies_of(sample)
    } else {
      @copies_of(sample) == sample.copies_in(@canvas.samples)
    }
  }

  claim @holds_nothing_new(old self)
    and every sample in @held.samples { is_around_any(open, sample) }

  before = @held.size
  @known_shortfall = none
  @held.keep_around(open)
  before - @held.size
}

pub fn Tile.finish(edit self, take colors: List<Color>) {
  require @stage is :closed, @held.size == 0
  proved require is_picture_of(colors, @area())

  @stage = :finished(colors)
  @held = Held.new()  // This frees the room that its samples took.
}
