// How `Film.add` takes one sample, and accepts the held ones that it corroborates.

part of film

// How many samples ahead `add` prefetches. Taking that many lasts about as long as a load from
// memory. The number isn't delicate, since any from 2 to 16 measured about the same.
const prefetch_distance = 4

// This is for a film that weighs by pixel. Its patches outgrow the cache, and scattered samples
// would each wait for their own in turn.
inline fn Film.prefetch(self, sample: Sample) {
  :usable(good) = sample.check(@grid.width, @grid.height) else return
  (x, y) = (good.x.pixel, good.y.pixel)
  @tiles[@grid.tile_at(x, y)].canvas.prefetch(x, y)
}

inline fn Film.receive(edit self, sample: Sample) {
  // **No contamination.** An invalid sample changes nothing but the counts.
  claim if not sample.is_valid() {
    identical(@tiles, old @tiles) and identical(@evidence, old @evidence)
  }

  // A good sample is only turned away if its tile has closed.
  claim (@rejected == old @rejected)
    == (sample.check(@grid.width, @grid.height) is :usable(good)
      and @tiles[@grid.tile_at(good.x.pixel, good.y.pixel)].is_open())

  claim @received == old @received + 1
  claim @rejected.invalid == old @rejected.invalid + Int(not sample.is_valid())
  claim identical(@evidence.seen, (old @evidence).seen + (old self).admitted_of(sample))
  claim @rejected.total() == (old @rejected).total() + 1 - (old self).admitted_of(sample).size

  @received += 1
  match sample.check(@grid.width, @grid.height) {
    :invalid => @rejected.invalid += 1
    :outside => @rejected.outside += 1
    :usable(checked) => {
      index = @grid.tile_at(checked.x.pixel, checked.y.pixel)
      if @tiles[index].is_open() {
        is_news = @evidence.record(checked)
        @tiles[index].offer(checked, @evidence, @kernel)
        proof taking_loses_nothing(old self, @tiles, @evidence, checked, index)
        if is_news { @release_around(checked) }
      } else {
        @rejected.late += 1
      }
    }
  }
}

// A sample can corroborate one in the next pixel, which may be in another tile.
fn Film.release_around(edit self, witness: Checked) {
  claim if (old self).is_released_except_around(witness) { @holds_only_uncorroborated() }
  claim if (old self).keeps_all_corroborated() { @keeps_all_corroborated() }

  for y in max(witness.y.pixel - 1, 0)..min(witness.y.pixel + 2, @grid.height) {
    for x in max(witness.x.pixel - 1, 0)..min(witness.x.pixel + 2, @grid.width) {
      invariant every v in 0..@grid.height {
        every u in 0..@grid.width {
          is_done = is_around(witness, u, v) and (v < y or (v == y and u < x))
          if is_done or (old self).is_released_at(u, v) { @is_released_at(u, v) }
        }
      }

      invariant every index, tile in old @tiles { @tiles[index].only_changed_by_accepting(tile) }
      invariant if (old self).holds_only_uncorroborated() { @holds_only_uncorroborated() }
      invariant if (old self).keeps_all_corroborated() { @keeps_all_corroborated() }

      @release_at(x, y)
    }
  }

  proof released_everywhere(self)
}

fn Film.release_at(edit self, x: Coordinate, y: Coordinate) {
  require x < @grid.width, y < @grid.height

  claim if (old self).keeps_all_corroborated() { @keeps_all_corroborated() }
  claim @is_released_at(x, y)
  claim every v in 0..@grid.height {
    every u in 0..@grid.width {
      if (old self).is_released_at(u, v) { @is_released_at(u, v) }
    }
  }

  @tiles[@grid.tile_at(x, y)].release(x, y, @evidence, @kernel)
}
