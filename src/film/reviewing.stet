// How `Film.review` closes tiles, rejects what no witness can reach, and finishes tiles.

part of film

fn Film.find_work(edit self) -> List<Work> {
  claim every item in result { item.describes(@tiles) }
  claim lists_no_tile_twice(result)
  claim every index, tile in @tiles { tile.is_finished() == (old @tiles)[index].is_finished() }
  claim every index, tile in @tiles {
    is_listed(result, index) == tile.is_open() and tile.is_open() != tile.is_settled()
  }

  claim every index, tile in old @tiles { @tiles[index].is_open() or tile.is_settled() }

  var work = List<Work>()
  for index in 0..@tiles.size {
    invariant every item in work {
      item.tile < index and item.describes(@tiles) and @tiles[item.tile].is_open()
    }

    invariant lists_no_tile_twice(work)
    invariant every at in 0..index { is_listed(work, at) == @tiles[at].is_open() }
    invariant every at in 0..index { @tiles[at].is_open() != @tiles[at].is_settled() }
    invariant every at, tile in old @tiles {
      if at >= index and tile.is_open() { identical(@tiles[at], tile) }
    }

    if @tiles[index].is_open() and @review_tile(index) is some(shortfall) {
      work.push(Work { tile: index, area: @tiles[index].area(), shortfall })
    }
  }

  work.sort_by(item => -item.shortfall.worst_noise)
  work
}

// Returns what a tile still lacks. If that's nothing, it closes the tile, and rejects the samples
// in and around it that no witness can reach any more.
fn Film.review_tile(edit self, index: Size) -> Shortfall? {
  require index < @tiles.size, @tiles[index].is_open()

  claim identical(@evidence, old @evidence)
  claim (result is not none) == @tiles[index].is_open()
  claim if result is not none {
    identical(result, @tiles[index].shortfall()) and not @tiles[index].is_settled()
  }

  claim if result is none { (old @tiles)[index].is_settled() }
  claim every at, tile in old @tiles {
    identical(@tiles[at].canvas, tile.canvas) and @tiles[at].is_finished() == tile.is_finished()
  }

  claim every at, tile in old @tiles {
    at == index
      or if tile.is_open() { identical(@tiles[at], tile) } else { not @tiles[at].is_open() }
  }

  if @tiles[index].review() is some(shortfall) { return shortfall }

  spec closed = @tiles
  @rejected.uncorroborated += reject_around(edit @tiles, @grid, @tiles[index].area())
  proof closing_loses_only_the_hopeless(old self, closed, @tiles, index)
  none
}

// Rejects the samples that the closed tiles around an area hold, if no witness can reach them.
// Returns how many those were.
fn reject_around(edit tiles: [Tile], grid: Grid, area: Area) -> Int {
  proved require are_laid_out(tiles, grid), tiles.sum(tile => tile.kept()) <= 1 << 56

  claim result >= 0
    and tiles.sum(tile => tile.kept()) + result == (old tiles).sum(tile => tile.kept())
  claim every at, tile in tiles { has_only_lost_hopeless(tile, (old tiles)[at], old tiles) }
  claim every tile in tiles {
    if area.is_near(tile.area(), 1) { is_hopeful(tile, old tiles) }
  }

  var rejected = 0
  around = grid.tiles_near(area, 1)
  for step, near in around {
    invariant rejected >= 0
      and tiles.sum(tile => tile.kept()) + rejected == (old tiles).sum(tile => tile.kept())
    invariant every at, tile in tiles { has_only_lost_hopeless(tile, (old tiles)[at], old tiles) }
    invariant every done in around[..step] { is_hopeful(tiles[done], old tiles) }

    if tiles[near].is_open() or tiles[near].held.size == 0 { continue }
    prove every sample: Checked {
      can_get_witness(tiles, sample) == can_get_witness(old tiles, sample)
    }

    open = open_areas_around(tiles[near].area(), grid, tiles)
    rejected += tiles[near].reject_hopeless(open)
  }

  rejected
}

// The areas of the open tiles that touch an area.
fn open_areas_around(area: Area, grid: Grid, tiles: [Tile]) -> List<Area> {
  proved require are_laid_out(tiles, grid)

  claim every sample: Checked {
    if area.has(sample.x.pixel, sample.y.pixel) {
      is_around_any(result, sample) == can_get_witness(tiles, sample)
    }
  }

  grid.tiles_near(area, 1).filter(near => tiles[near].is_open()).map(near => tiles[near].area())
}

fn Film.finish_tiles(edit self) -> List<Size> {
  claim lists_newly_finished(result, old @tiles, @tiles)
  claim every tile in @tiles { tile.is_finished() or @can_still_light(tile.area()) }
  claim every index, tile in old @tiles {
    @tiles[index].is_open() == tile.is_open()
      and identical(@tiles[index].pixels, tile.pixels)
      and if tile.is_open() { identical(@tiles[index], tile) }
  }

  claim if every tile in old @tiles { not tile.can_gain_light() } {
    every tile in @tiles { tile.is_finished() }
  }

  var finished = List<Size>()
  for index in 0..@tiles.size {
    invariant is_strictly_rising(finished) and every done in finished { done < index }
    invariant every at in index..@tiles.size { identical(@tiles[at], (old @tiles)[at]) }

    // The list has just the tiles that this loop has finished.
    invariant every at, tile in @tiles {
      finished.has(at) == (tile.is_finished() and not (old @tiles)[at].is_finished())
    }

    // One pass is enough, since finishing a tile doesn't free another.
    invariant every at in 0..index {
      @tiles[at].is_finished() or @can_still_light(@tiles[at].area())
    }

    if @finish_if_ready(index) { finished.push(index) }
  }

  finished
}

// Returns true if this finished the tile.
fn Film.finish_if_ready(edit self, index: Size) -> Bool {
  require index < @tiles.size

  spec before = (old @tiles)[index]
  claim result == (not before.is_finished() and not (old self).can_still_light(before.area()))
  claim if result {
    @tiles[index].is_finished() and before.stage is :closed
  } else {
    identical(self, old self)
  }

  claim every at, tile in old @tiles { at == index or identical(@tiles[at], tile) }
  claim every area: Area { @can_still_light(area) == (old self).can_still_light(area) }

  if @tiles[index].stage is not :closed { return false }
  area = @tiles[index].area()
  if @grid.tiles_near(area, @kernel.reach).any(near => @tiles[near].can_gain_light()) {
    return false
  }

  colors = @develop(area)
  @tiles[index].finish(colors)
  true
}
