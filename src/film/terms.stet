// Defines the terms that film.stet's claims are written in.

part of film

// A tile that had closed hasn't opened again, and has gained no light unless it held a sample. A
// finished one hasn't changed at all.
spec fn keeps_progress(before: [Tile], after: [Tile]) -> Bool {
  after.size == before.size and every index, tile in before {
    (tile.is_open() or not after[index].is_open())
      and (tile.can_gain_light()
        or (not after[index].can_gain_light() and identical(after[index].canvas, tile.canvas)))
      and (not tile.is_finished() or identical(after[index], tile))
  }
}

spec fn Film.holds_only_uncorroborated(self) -> Bool {
  every tile in @tiles { tile.holds_only_uncorroborated(@evidence) }
}

// The sample's pixel, or one of the eight around it, is in an open tile.
spec fn can_get_witness(tiles: [Tile], sample: Checked) -> Bool {
  opaque

  any tile in tiles {
    tile.is_open() and tile.area().has_any_around(sample.x.pixel, sample.y.pixel)
  }
}

spec fn is_hopeful(tile: Tile, tiles: [Tile]) -> Bool {
  every sample in tile.held.samples { can_get_witness(tiles, sample) }
}

// Its tile has the sample, accepted or held, as many times as `add` let it in.
spec fn Film.keeps(self, sample: Checked) -> Bool {
  every tile in @tiles {
    if tile.area().has(sample.x.pixel, sample.y.pixel) {
      tile.copies_of(sample) == sample.copies_in(@evidence.seen)
    }
  }
}

spec fn Film.keeps_all_corroborated(self) -> Bool {
  every sample: Checked {
    if @evidence.corroborates(sample) { @keeps(sample) }
  }
}

// The samples that are valid, are inside the picture and fall in an open tile.
spec fn Film.admitted(self, batch: [Sample]) -> [Checked] {
  last = batch.last() else return []
  @admitted(batch[..batch.size - 1]) + @admitted_of(last)
}

spec fn Film.admitted_of(self, sample: Sample) -> [Checked] {
  :usable(good) = sample.check(@grid.width, @grid.height) else return []
  if @tiles[@grid.tile_at(good.x.pixel, good.y.pixel)].is_open() { [good] } else { [] }
}

// Every method keeps this true. It's also so from the start if the caller set the two to be equal.
spec fn Film.is_time_up(self) -> Bool { @quality.max_samples == @quality.min_samples }

spec fn Film.can_still_light(self, area: Area) -> Bool {
  opaque

  any tile in @tiles {
    tile.can_gain_light() and area.is_near(tile.area(), @kernel.reach)
  }
}

spec fn is_listed(work: [Work], tile: Int) -> Bool {
  any item in work { item.tile == tile }
}

spec fn Work.describes(self, tiles: [Tile]) -> Bool {
  tiles.get(@tile) is some(tile)
    and @area == tile.area()
    and identical(tile.shortfall(), some(@shortfall))
}

spec fn lists_no_tile_twice(work: [Work]) -> Bool {
  every j in 0..work.size {
    every i in 0..j { work[i].tile != work[j].tile }
  }
}

// The list has just the tiles that are finished now and weren't before, each once and in order.
spec fn lists_newly_finished(list: [Size], before: [Tile], after: [Tile]) -> Bool {
  before.size == after.size
    and is_strictly_rising(list)
    and (every index in list { index < after.size })
    and every index, tile in after {
      list.has(index) == (tile.is_finished() and not before[index].is_finished())
    }
}

spec fn is_strictly_rising(list: [Size]) -> Bool {
  every j in 0..list.size {
    every i in 0..j { list[i] < list[j] }
  }
}
