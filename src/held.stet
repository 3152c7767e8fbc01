// The bright samples that are waiting to be corroborated. They're kept by pixel, so that a new
// witness only has to look at those around it.

import ./grid { Area }
import ./samples { Checked }

pub type Held {
  pub readonly size: Size = 0,
  by_pixel: Map<(Int, Int), List<Checked>> = Map(),
  // The same samples, as one list.
  pub readonly samples: ProofOnly<List<Checked>> = proof_only([]),
}
  claim @samples.size == @size
  claim every x: Int {
    every y: Int { identical(@at(x, y), only(@samples, x, y)) }
  }

pub fn Held.new() -> Held {
  claim result.samples.is_empty()

  Held {}
}

pub inline fn Held.at(self, x: Int, y: Int) -> [Checked] {
  if @by_pixel.get((x, y)) is some(own) { own } else { [] }
}

// Whether one of an area's pixels, which are numbered row by row, holds a sample.
pub inline fn Held.has_any_in(self, area: Area, index: Size) -> Bool {
  @size > 0 and not @at(area.x_of(index), area.y_of(index)).is_empty()
}

pub fn Held.push(edit self, sample: Checked) {
  claim identical(@samples, old @samples + [sample])

  // Most pixels hold just one, and pushing onto an empty list would make room for several.
  pixel = (sample.x.pixel, sample.y.pixel)
  if edit @by_pixel.get(pixel) is some(own) {
    own.push(sample)
  } else {
    @by_pixel[pixel] = [sample]
  }

  @size += 1
  @samples = proof_only(@samples + [sample])
}

// Returns the samples that the pixel had.
pub fn Held.remove_at(edit self, x: Int, y: Int) -> List<Checked> {
  claim identical(result, only(old @samples, x, y))
  claim identical(@samples, without(old @samples, x, y))
  claim @size + result.size == old @size
  claim every sample: Checked {
    sample.copies_in(result) + sample.copies_in(@samples) == sample.copies_in(old @samples)
  }

  proof splitting_loses_nothing(@samples, x, y)
  removed = @by_pixel.swap_remove((x, y)) else []
  @size -= removed.size
  @samples = proof_only(without(@samples, x, y))
  removed
}

// Drops each sample unless one of the areas has its pixel, or any of the eight around it.
pub fn Held.keep_around(edit self, areas: [Area]) {
  claim every sample: Checked {
    sample.copies_in(@samples)
      == if is_around_any(areas, sample) { sample.copies_in(old @samples) } else { 0 }
  }

  claim every sample in @samples { is_around_any(areas, sample) }
  claim @has_nothing_new(old self) and @size <= old @size

  pixels = @by_pixel.keys()
  prove every sample in @samples { pixels.has((sample.x.pixel, sample.y.pixel)) } by {
    prove not @at(sample.x.pixel, sample.y.pixel).is_empty()
  }

  for at, (x, y) in pixels {
    invariant @has_nothing_new(old self) and @size <= old @size
    invariant every sample in @samples {
      is_around_any(areas, sample) or pixels[at..].has((sample.x.pixel, sample.y.pixel))
    }

    invariant every sample: Checked {
      sample.copies_in(@samples) <= sample.copies_in(old @samples)
        and if is_around_any(areas, sample) {
          sample.copies_in(@samples) == sample.copies_in(old @samples)
        }
    }

    if not areas.any(area => area.has_any_around(x, y)) { _ = @remove_at(x, y) }
  }
}

pub spec fn Held.has_nothing_new(self, before: Held) -> Bool {
  every sample in @samples {
    any earlier in before.samples { identical(earlier, sample) }
  }
}

// One of the areas has the sample's pixel, or any of the eight around it.
pub spec fn is_around_any(areas: [Area], sample: Checked) -> Bool {
  any area in areas { area.has_any_around(sample.x.pixel, sample.y.pixel) }
}

spec fn only(samples: [Checked], x: Int, y: Int) -> [Checked] {
  samples.filter(sample => sample.is_in(x, y))
}

spec fn without(samples: [Checked], x: Int, y: Int) -> [Checked] {
  samples.filter(sample => not sample.is_in(x, y))
}

proof fn splitting_loses_nothing(all: [Checked], x: Int, y: Int) {
  spec own = only(all, x, y)
  spec rest = without(all, x, y)
  claim own.size + rest.size == all.size
  claim every sample: Checked {
    sample.copies_in(own) + sample.copies_in(rest) == sample.copies_in(all)
  }

  claim every u: Int {
    every v: Int {
      identical(only(rest, u, v), if u == x and v == y { [] } else { only(all, u, v) })
    }
  }

  if not all.is_empty() { splitting_loses_nothing(all[..all.size - 1], x, y) }
}
