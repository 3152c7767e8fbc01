// Gathers a renderer's light samples into finished tiles.
//
// This file has the calls, and the claims that say what they promise. src/film/terms.stet defines
// the terms in those claims, and the rest of src/film/ does the work. Lemmas, and any other terms,
// are in src/proofs/film.stet.

// A panic would cost the caller its whole render, so each index and sum has to be proved.
must only panic explicitly

part src/film/adding, src/film/developing, src/film/reviewing, src/film/terms, src/proofs/film

import ./src/canvas { Blend, is_picture_of }
import ./src/drafts { Draft, Refusal }
import ./src/filters { Filter, Kernel, Radius }
import ./src/grid { Area, Coordinate, Grid, Side }
import ./src/held { is_around_any }
import ./src/noise { Quality, Shortfall }
import ./src/outliers { Evidence, Outliers, is_around }
import ./src/reports { TileReport, report_on }
import ./src/samples { Checked, Color, Sample }
import ./src/tiles { Tile, are_laid_out }

pub data Settings {
  width: Side,
  height: Side,
  // Tiles are square, and are numbered row by row from 0 at the top left.
  tile_size: Side,
  filter: Filter,
  // A sample lights its own pixel, and those whose centers are nearer than this along both axes.
  filter_radius: Radius,
  quality: Quality,
  outliers: Outliers,
  // Averages each pixel's samples on their own, so that no pixel leans toward a neighbor that has
  // more. It takes more memory, and changes nothing but colors.
  weigh_by_pixel: Bool = false,
}

// Settings to start from, for a scene in which white is about 1. Only the size in them varies.
export fn default_settings(width: Side, height: Side) -> Settings {
  Settings {
    width,
    height,
    tile_size: 32,
    filter: :gaussian,
    filter_radius: 1.5,
    quality: Quality { min_samples: 16, max_samples: 1024, noise_target: 0.05, dark_level: 0.1 },
    outliers: Outliers { threshold: 8.0, ratio: 4.0, witnesses: 3 },
  }
}

// Gives the settings that a draft stands for, or says which one is bad and what it may be.
export fn check_settings(draft: Draft) -> Settings fails Refusal {
  claim if succeeds { draft.spells(result) }
  claim if fails {
    every settings: Settings { not draft.spells(settings) }
  }

  draft.to_settings()
}

// How many samples were rejected, for each reason.
pub data Rejections {
  // A number was NaN or infinite, or a channel was negative.
  invalid: Size = 0,
  // The position wasn't in the picture.
  outside: Size = 0,
  // Its tile had already closed.
  late: Size = 0,
  // It was still held when no witness could arrive any more.
  uncorroborated: Size = 0,
}

export fn Rejections.total(self) -> Int { @invalid + @outside + @late + @uncorroborated }

// What has become of all the samples so far.
pub data Tally { received: Int, accepted: Int, held: Int, rejected: Rejections }

// A tile that needs more samples.
pub data Work { tile: Size, area: Area, shortfall: Shortfall }

pub data Review {
  // The tiles that need more samples, noisiest first. When there are none, all tiles are finished.
  work: List<Work>,
  // The tiles that this review finished. Each tile is listed by just one review.
  finished: List<Size>,
}

// The pixels are row by row.
pub data FinalTile { area: Area, pixels: List<Color> }

// One picture that's being rendered. The claims below it hold whichever calls are made.
pub type Film {
  grid: Grid,
  kernel: Kernel,
  weigh_by_pixel: Bool,
  // The caller's, but with `max_samples` lowered to `min_samples` once time is up.
  quality: Quality,
  evidence: Evidence,
  tiles: List<Tile>,
  received: Size = 0,
  rejected: Rejections = Rejections {},
}
  claim @evidence.width == @grid.width and @evidence.height == @grid.height
  claim @tiles.size == @grid.tile_count()
  claim every index, tile in @tiles {
    tile.canvas.area == @grid.area(index)
      and tile.canvas.reach == @kernel.reach
      and tile.canvas.weigh_by_pixel == @weigh_by_pixel
  }
  // A tile keeps the maximum that it closed with.
  claim every tile in @tiles {
    identical(tile.quality, @quality)
      or (not tile.is_open() and identical(tile.quality.minimum_only(), @quality))
  }
  // **Counted once.**
  claim @received == @tiles.sum(tile => tile.kept()) + @rejected.total()
  claim every tile in @tiles { tile.accounts_for(@evidence.seen) }
  // **No contamination.**
  claim every method {
    every index, tile in old @tiles { @tiles[index].only_changed_by_accepting(tile) }
  }
  // **No seams.** No tile that's open or holds a sample is within reach of a finished one.
  claim every tile in @tiles {
    every other in @tiles {
      if tile.is_finished() and other.can_gain_light() {
        not tile.area().is_near(other.area(), @kernel.reach)
      }
    }
  }
  // **No lone fireflies.** Each sample in the picture has its witnesses, if it needs any.
  claim every tile in @tiles { tile.shows_only_corroborated(@evidence) }
  // **No lone fireflies.** Between calls, none that has its witnesses is still held.
  claim every method {
    if (old self).holds_only_uncorroborated() { @holds_only_uncorroborated() }
  }
  // **No early rejection.** A sample is kept for as long as a witness could arrive,
  claim every sample: Checked {
    if can_get_witness(@tiles, sample) { @keeps(sample) }
  }
  // and for good once it has its witnesses.
  claim every method {
    if (old self).holds_only_uncorroborated() and (old self).keeps_all_corroborated() {
      @keeps_all_corroborated()
    }
  }
  // No sample is held any longer than a witness could arrive.
  claim every tile in @tiles { is_hopeful(tile, @tiles) }
  // **Enough samples.** The minimum stays what the caller set, as does the measure of noise.
  claim every method {
    @quality.min_samples == (old @quality).min_samples
      and identical(@quality.noise_target, (old @quality).noise_target)
      and identical(@quality.dark_level, (old @quality).dark_level)
  }
  // **Time for witnesses.** So does the maximum, until time is up.
  claim every method except [declare_time_up] { identical(@quality, old @quality) }
  // So do the other settings.
  claim every method {
    @grid == old @grid
      and identical(@kernel, old @kernel)
      and @weigh_by_pixel == old @weigh_by_pixel
      and identical(@evidence.rule, (old @evidence).rule)
  }
  // **Final is final.**
  claim every method { keeps_progress(old @tiles, @tiles) }
  // Only a review closes or finishes a tile.
  claim every method except [review, find_work, review_tile, finish_tiles, finish_if_ready] {
    every index, tile in old @tiles { identical(@tiles[index].stage, tile.stage) }
  }

// Makes a film that has no samples yet, and whose tiles are all open.
export fn Film.new(settings: Settings) -> Film {
  claim result.received == 0 and identical(result.quality, settings.quality)
  claim every tile in result.tiles { tile.is_open() }
  claim result.holds_only_uncorroborated() and result.keeps_all_corroborated()
  claim result.evidence.seen.is_empty()
  claim identical(result.evidence.rule, settings.outliers)
  claim result.grid.width == settings.width and result.grid.height == settings.height
  claim result.grid.tile_size == settings.tile_size
  claim result.weigh_by_pixel == settings.weigh_by_pixel
  claim settings.filter_radius - 0.5 <= F64(result.kernel.reach)

  kernel = Kernel.new(settings.filter, settings.filter_radius)
  grid = Grid { width: settings.width, height: settings.height, tile_size: settings.tile_size }
  quality = settings.quality
  tiles = List.filled_by(grid.tile_count(), at => {
    Tile.new(grid.area(at), kernel.reach, settings.weigh_by_pixel, quality)
  })

  Film {
    grid,
    kernel,
    weigh_by_pixel: settings.weigh_by_pixel,
    quality,
    evidence: Evidence.new(grid.width, grid.height, settings.outliers),
    tiles,
  }
}

// Takes a batch of samples, which may be from anywhere in the picture and in any order. A bad one
// is rejected without affecting the rest. Returns how many of them were rejected.
export fn Film.add(edit self, batch: [Sample]) -> Int {
  // **Counted once.**
  claim @received == old @received + batch.size
  claim @rejected.invalid == old @rejected.invalid + batch.count(sample => not sample.is_valid())

  // **No contamination.** Tiles only have samples from `seen`, and just the good ones get there.
  claim identical(@evidence.seen, (old @evidence).seen + (old self).admitted(batch))
  claim result == batch.size - (old self).admitted(batch).size

  rejected_before = @rejected.total()
  for at, sample in batch {
    // Of the samples so far, the good ones have been let in and the rest have been rejected.
    invariant identical(@evidence.seen, (old @evidence).seen + (old self).admitted(batch[..at]))
    invariant @rejected.total() - rejected_before == at - (old self).admitted(batch[..at]).size

    if @weigh_by_pixel and batch.get(at + prefetch_distance) is some(later) { @prefetch(later) }
    @receive(sample)
  }

  @rejected.total() - rejected_before
}

// Says that time is up, which can't be undone. From now on `max_samples` is `min_samples`, so a
// pixel that has the minimum is settled, however noisy it is and whatever it holds. Open tiles
// stay open until the next review, which finishes them in the usual way.
export fn Film.declare_time_up(edit self) {
  claim @is_time_up()

  // **A deadline changes no color,** and no count or noise.
  claim identical(self, Film { ..old self, quality: @quality, tiles: @tiles })
  claim every index, tile in old @tiles { @tiles[index].is_same_but_for_quality(tile) }

  // It changes nothing the second time, and no closed tile.
  claim if (old self).is_time_up() { identical(self, old self) }
  claim every index, tile in old @tiles { tile.is_open() or identical(@tiles[index], tile) }

  if @quality.max_samples == @quality.min_samples { return }

  @quality = @quality.minimum_only()
  for edit tile in @tiles {
    if tile.is_open() { tile.settle_for_minimum() }
  }
}

// Lists the tiles that need more samples, which stay open. The others close, and take no more. Each
// of those is finished once no tile that's open or holds a sample can light it. A held sample is
// rejected once no open tile has its pixel, or any of the eight around it.
export fn Film.review(edit self) -> Review {
  claim every index, tile in @tiles { is_listed(result.work, index) == not tile.is_settled() }
  claim every index, tile in @tiles { is_listed(result.work, index) == tile.is_open() }
  claim if result.work.is_empty() {
    every tile in @tiles { tile.is_finished() and tile.held.size == 0 }
  }

  // **Time for witnesses.** A tile stays open for the sake of each sample that it holds.
  claim every index, tile in old @tiles {
    is_listed(result.work, index)
      or every sample in tile.held.samples { tile.accepted_with(sample) >= @quality.max_samples }
  }

  // Once time is up, nothing but a pixel below the minimum keeps a render going.
  claim if @is_time_up() {
    every index, tile in @tiles {
      is_listed(result.work, index)
        == any pixel in tile.pixels { pixel.count < @quality.min_samples }
    }
  }

  claim every item in result.work { item.describes(@tiles) }
  claim lists_no_tile_twice(result.work)
  claim lists_newly_finished(result.finished, old @tiles, @tiles)
  claim every tile in @tiles { tile.is_finished() or @can_still_light(tile.area()) }

  // A review adds no light and no evidence.
  claim identical(@evidence, old @evidence)
  claim every index, tile in old @tiles { identical(@tiles[index].canvas, tile.canvas) }

  work = @find_work()
  proof holds_nothing_once_all_are_closed(self)
  Review { work, finished: @finish_tiles() }
}

// Gives a finished tile's pixels. Returns none if it isn't finished, or if there's no such tile.
export fn Film.final_tile(self, tile: Int) -> FinalTile? {
  claim (result is not none) == (0 <= tile < @tiles.size and @tiles[tile].is_finished())

  // **Enough samples.**
  claim if result is not none {
    every pixel in @tiles[tile].pixels { pixel.count >= @quality.min_samples }
  }

  claim if result is some(given) {
    every index in 0..given.area.pixel_count() {
      @tiles[tile].canvas.samples_in(index) >= @quality.min_samples
    }
  }

  // **No contamination.**
  claim if result is some(given) { is_picture_of(given.pixels, given.area) }

  // **Final is final.**
  claim if result is some(given) {
    given.area == @tiles[tile].area()
      and @tiles[tile].stage is :finished(kept)
      and identical(given.pixels, kept)
  }

  found = try @tiles.get(tile)
  :finished(pixels) = found.stage else return none
  FinalTile { area: found.area(), pixels }
}

// Describes a tile's pixels as they stand, and not as of the last review. Returns none if there's
// no such tile. Turn on `weigh_by_pixel` before you trace only the pixels that are wanted.
export fn Film.report(self, tile: Int) -> TileReport? {
  claim (result is not none) == (0 <= tile < @tiles.size)
  claim if result is some(given) { given.describes(@tiles[tile], @tiles) }

  // **Counted once.** The tally adds up the same two numbers of each tile.
  claim if result is some(given) { given.adds_up_to(@tiles[tile]) }

  // **Work is wanted.** A review leaves just the unsettled tiles open, and lists just those.
  claim if result is some(given) {
    given.wants_each_unsettled(@tiles[tile])
      and (@tiles[tile].is_settled() or given.wants_any())
      and (@tiles[tile].is_open() or not given.wants_any())
  }

  // Once time is up, just the pixels below the minimum are wanted.
  claim if @is_time_up() and result is some(given) {
    every pixel in given.pixels { pixel.is_wanted == (pixel.accepted < @quality.min_samples) }
  }

  if 0 <= tile < @tiles.size { report_on(tile, @tiles, @grid) } else { none }
}

// Counts the samples so far, by what has become of them.
export fn Film.tally(self) -> Tally {
  // **Counted once.**
  claim result.received == @received and result.rejected == @rejected
  claim result.accepted == @tiles.sum(tile => tile.canvas.sample_count)
  claim result.held == @tiles.sum(tile => tile.held.size)
  claim result.received == result.accepted + result.held + result.rejected.total()

  var accepted = 0, held = 0
  for at, tile in @tiles {
    invariant accepted + held == @tiles[..at].sum(done => done.kept())

    accepted += tile.canvas.sample_count
    held += tile.held.size
  }

  Tally { received: @received, accepted, held, rejected: @rejected }
}

// The whole picture as it stands, row by row. A pixel that no sample has reached is black.
export fn Film.preview(self) -> List<Color> {
  // **No contamination.**
  claim is_picture_of(result, @grid.whole())

  var picture = List.filled(@grid.whole().pixel_count(), Color.black())
  for tile in @tiles {
    paste(edit picture, @grid.whole(), @develop(tile.area()), tile.area())
  }

  picture
}

// The last two promises are about a series of calls, so no one call can make them.

// **No early rejection.** Which samples are in the picture depends only on which `add` let in, and
// not on when the reviews came. A new film meets this `require`, and every method keeps it true.
pub proof fn shows_just_the_corroborated(film: Film, sample: Checked) {
  require film.holds_only_uncorroborated(), film.keeps_all_corroborated()

  claim every tile in film.tiles {
    is_shown =
      tile.area().has(sample.x.pixel, sample.y.pixel) and film.evidence.corroborates(sample)
    sample.copies_in(tile.canvas.samples)
      == if is_shown { sample.copies_in(film.evidence.seen) } else { 0 }
  }
}

// **Final is final.** Every method meets this `require`, whatever it does to the tile's neighbors.
pub proof fn keeps_a_final_report(before: Film, after: Film, tile: Size) {
  require keeps_progress(before.tiles, after.tiles), before.final_tile(tile) is not none

  claim identical(after.report(tile), before.report(tile))
}
