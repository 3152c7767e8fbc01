// One tile, from its first sample to its final pixels.

import ./canvas { Canvas }
import ./filters { Kernel, Reach }
import ./grid { Area }
import ./noise { Estimate, Quality, Shortfall, find_shortfall }
import ./samples { Checked, Color }

// A tile that has had enough samples takes no more, and waits for its neighbors.
pub type Stage = sampling | waiting | finished(List<Color>)

pub type Tile {
  pub readonly quality: Quality,
  pub readonly stage: Stage = :sampling,
  pub readonly canvas: Canvas,
  pub readonly pixels: List<Estimate>,
  // What the last review found, if no sample has been accepted since.
  known_shortfall: Shortfall? = none,
}
  claim @pixels.size == @canvas.area.pixel_count()
  claim @known_shortfall is none or identical(@known_shortfall, find_shortfall(@pixels, @quality))
  // **Counted once.** Each sample on the canvas counts toward one pixel.
  claim @canvas.sample_count == @pixels.sum(pixel => pixel.count)
  // **Enough samples.**
  claim @stage is :sampling or every pixel in @pixels { pixel.is_settled(@quality) }

pub fn Tile.new(area: Area, reach: Reach, quality: Quality) -> Tile {
  pixels = List.filled(area.pixel_count(), Estimate.new())
  Tile { quality, canvas: Canvas.new(area, reach), pixels }
}

pub fn Tile.area(self) -> Area { @canvas.area }
pub fn Tile.is_sampling(self) -> Bool { @stage is :sampling }
pub spec fn Tile.is_finished(self) -> Bool { @stage is :finished(_) }

pub spec fn Tile.is_settled(self) -> Bool {
  every pixel in @pixels { pixel.is_settled(@quality) }
}

pub inline fn Tile.accept(edit self, sample: Checked, kernel: Kernel) {
  require @is_sampling(), @area().has(sample.x.pixel, sample.y.pixel), kernel.reach == @canvas.reach

  @canvas.spread(sample, kernel)
  @pixels[@canvas.area.index_of(sample.x.pixel, sample.y.pixel)].add(sample)
  @known_shortfall = none
}

// Returns what the tile still lacks. If that's nothing, it stops taking samples.
pub fn Tile.review(edit self) -> Shortfall? {
  require @is_sampling()

  claim (result is none) == @is_settled()
  claim (result is none) == not @is_sampling()

  if @known_shortfall is none { @known_shortfall = find_shortfall(@pixels, @quality) }
  if @known_shortfall is none { @stage = :waiting }
  @known_shortfall
}

pub fn Tile.finish(edit self, take colors: List<Color>) {
  require @stage is :waiting

  @stage = :finished(colors)
}
