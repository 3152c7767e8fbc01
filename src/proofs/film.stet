// The lemmas behind film.stet's claims, and the terms that only they and the helpers' claims use.
// They show that neither taking a sample nor closing a tile loses one that could be real light.

part of film

// The tile has one more copy of the sample if that fell in it, and otherwise the same samples.
spec fn has_taken(tile: Tile, before: Tile, sample: Checked) -> Bool {
  tile.area() == before.area() and tile.is_open() == before.is_open() and every other: Checked {
    tile.copies_of(other)
      == before.copies_of(other)
        + Int(identical(other, sample) and tile.area().has(sample.x.pixel, sample.y.pixel))
  }
}

proof fn still_accounts_for(tile: Tile, before: Tile, seen: [Checked], sample: Checked) {
  require before.accounts_for(seen), has_taken(tile, before, sample)

  claim tile.accounts_for(seen + [sample])
}

// `tiles` and `evidence` are the film's, once the sample has been recorded and offered to its tile.
proof fn taking_loses_nothing(
  film: Film,
  tiles: [Tile],
  evidence: Evidence,
  sample: Checked,
  index: Size,
) {
  require index < film.tiles.size, film.tiles[index].area().has(sample.x.pixel, sample.y.pixel)
  require tiles.size == film.tiles.size, film.tiles[index].is_open()
  require has_taken(tiles[index], film.tiles[index], sample)
  require every at, tile in tiles { at == index or identical(tile, film.tiles[at]) }
  require identical(evidence.seen, film.evidence.seen + [sample])

  claim every tile in tiles { tile.accounts_for(evidence.seen) }
  claim every other: Checked {
    can_get_witness(tiles, other) == can_get_witness(film.tiles, other)
  }

  claim every other: Checked {
    if is_around(sample, other.x.pixel, other.y.pixel) { can_get_witness(tiles, other) }
  }

  claim every other: Checked {
    if film.keeps(other) {
      every tile in tiles {
        if tile.area().has(other.x.pixel, other.y.pixel) {
          tile.copies_of(other) == other.copies_in(evidence.seen)
        }
      }
    }
  }

  prove every at, tile in tiles {
    at == index or not tile.area().has(sample.x.pixel, sample.y.pixel)
  }

  prove every at, tile in tiles { has_taken(tile, film.tiles[at], sample) }
  prove every at, tile in tiles { tile.accounts_for(evidence.seen) } by {
    still_accounts_for(tile, film.tiles[at], film.evidence.seen, sample)
  }
}

// No corroborated sample is still held in this pixel.
spec fn Film.is_released_at(self, x: Int, y: Int) -> Bool {
  opaque

  every tile in @tiles { tile.is_released_at(x, y, @evidence) }
}

spec fn Film.is_released_except_around(self, witness: Checked) -> Bool {
  every y in 0..@grid.height {
    every x in 0..@grid.width { is_around(witness, x, y) or @is_released_at(x, y) }
  }
}

proof fn released_everywhere(film: Film) {
  claim every tile in film.tiles {
    every sample in tile.held.samples {
      sample.x.pixel < film.grid.width
        and sample.y.pixel < film.grid.height
        and if film.is_released_at(sample.x.pixel, sample.y.pixel) {
          not film.evidence.corroborates(sample)
        }
    }
  }
}

// The tile is as it was, but for held samples that no witness can reach.
spec fn has_only_lost_hopeless(tile: Tile, before: Tile, tiles: [Tile]) -> Bool {
  identical(tile.canvas, before.canvas)
    and identical(tile.pixels, before.pixels)
    and identical(tile.quality, before.quality)
    and identical(tile.stage, before.stage)
    and (before.stage is :closed or identical(tile, before))
    and tile.held.size <= before.held.size
    and tile.holds_nothing_new(before)
    and every sample: Checked {
      tile.copies_of(sample) == before.copies_of(sample)
        or (tile.copies_of(sample) < before.copies_of(sample)
          and sample.copies_in(before.held.samples) > 0
          and not can_get_witness(tiles, sample))
    }
}

// `closed` is the film's tiles once one has closed, and `after` is once those around it have
// rejected what they can.
proof fn closing_loses_only_the_hopeless(film: Film, closed: [Tile], after: [Tile], index: Size) {
  require index < film.tiles.size, closed.size == film.tiles.size, after.size == closed.size

  spec area = film.tiles[index].area()

  require film.tiles[index].is_open(), not closed[index].is_open()
  require identical(closed[index].canvas, film.tiles[index].canvas),
    identical(closed[index].held, film.tiles[index].held)
  require every at, tile in closed { at == index or identical(tile, film.tiles[at]) }
  require every at, tile in after { has_only_lost_hopeless(tile, closed[at], closed) }
  require every tile in after {
    if area.is_near(tile.area(), 1) { is_hopeful(tile, closed) }
  }

  claim every tile in after { tile.accounts_for(film.evidence.seen) }
  claim every tile in after { is_hopeful(tile, after) }
  claim every at, tile in after {
    every sample: Checked {
      if can_get_witness(after, sample)
          or (film.holds_only_uncorroborated() and film.evidence.corroborates(sample)) {
        tile.copies_of(sample) == film.tiles[at].copies_of(sample)
      }
    }
  }

  claim every sample: Checked {
    if can_get_witness(after, sample) { can_get_witness(film.tiles, sample) }
  }

  prove every sample: Checked {
    can_get_witness(film.tiles, sample)
      == (can_get_witness(closed, sample) or area.has_any_around(sample.x.pixel, sample.y.pixel))
  }

  prove every tile in closed { is_hopeful(tile, closed) or area.is_near(tile.area(), 1) }
  prove every tile in closed { tile.accounts_for(film.evidence.seen) }
  prove every sample: Checked {
    can_get_witness(after, sample) == can_get_witness(closed, sample)
  }

  prove every tile in after { is_hopeful(tile, closed) }
}

proof fn holds_nothing_once_all_are_closed(film: Film) {
  spec are_all_closed = every tile in film.tiles { not tile.is_open() }
  claim if are_all_closed {
    every tile in film.tiles { not tile.can_gain_light() }
  } by {
    prove every sample: Checked { not can_get_witness(film.tiles, sample) }
    prove every tile in film.tiles { tile.held.samples.first() is none }
  }
}
