// The weights with which a sample is spread over the pixels around it.

import math { pi }

import ./grid { Coordinate }
import ./phases { Phase, middle_of, offset_of, phases, start_of, steps }

// The shape of the weights, along each axis. None has a negative lobe, so a pixel is always an
// average of its samples.
pub type Filter = box | tent | gaussian | blackman_harris

// In pixels. Below 0.5 a sample could miss its own pixel, and at 16 it's spread over a thousand.
pub type Radius = F64 where 0.5 <= it <= 16.0

// How many pixels beyond its own a sample can light, in each direction.
pub type Reach = Int where 0 <= it <= 16

// The prover can't follow `exp` or `cos`, so this is checked as a Kernel is made.
pub type Weight = F64 where 0.0 <= it <= 1.0

// The weight at a distance that's given as a fraction of the radius.
fn Filter.weight(self, distance: F64) -> F64 {
  if distance >= 1.0 { return 0.0 }

  match self {
    :box => 1.0
    :tent => 1.0 - distance
    // The radius is three standard deviations, and the curve is lowered to meet zero there.
    :gaussian => (-4.5 * distance * distance).exp() - F64(-4.5).exp()
    :blackman_harris => {
      angle = pi * distance
      0.35875
        + 0.48829 * angle.cos()
        + 0.14128 * (2.0 * angle).cos()
        + 0.01168 * (3.0 * angle).cos()
    }
  }
}

// A sample always lights its own pixel, even from its edge when that's the whole radius away. So it
// counts as at most this fraction of the radius from there, where every filter still has a weight.
const farthest_from_own_pixel = 0.999999

// The weight that a sample gives to the pixel that's this many after its own.
fn weight_for(filter: Filter, radius: Radius, phase: Phase, pixel: Int) -> Weight {
  distance = (F64(pixel) + 0.5 - offset_of(phase)).abs() / radius
  weight = filter.weight(if pixel == 0 { min(distance, farthest_from_own_pixel) } else { distance })
  Weight.of(weight) else panic("a filter's weights are from 0 to 1")
}

// A filter's weights and shares, worked out beforehand. They're for the span of pixels from `reach`
// before a sample's own to `reach` after it.
pub type Kernel {
  pub readonly reach: Reach,
  // There's a row for each phase, and a column for each pixel of the span.
  table: List<Weight>,
  // There's a row for each first pixel of a run, and a column for each last one.
  shares: List<Weight>,
}
  claim @table.size == phases * (2 * @reach + 1)
  claim @shares.size == (2 * @reach + 1) * (2 * @reach + 1)

pub fn Kernel.new(filter: Filter, radius: Radius) -> Kernel {
  // **No seams.** The center of a pixel that's out of reach is at least `reach` + 0.5 away.
  claim radius - 0.5 <= F64(result.reach)

  reach = (radius - 0.5).ceil().to_int(0, 16) else panic("a radius is from 0.5 to 16")
  span = 2 * reach + 1
  table = List.filled_by(phases * span, at => {
    weight_for(filter, radius, phase: at / span, pixel: at % span - reach)
  })

  totals = totals_of_pixels(table, radius, reach)
  Kernel { reach, table, shares: shares_of_runs(totals, reach) }
}

// The area under the filter in each pixel of the span, measured as one strip for each step. A strip
// is 1 wide, and as high as the weight at the step's middle.
fn totals_of_pixels(table: [Weight], radius: Radius, reach: Reach) -> List<F64> {
  require table.size == phases * (2 * reach + 1)

  span = 2 * reach + 1
  var totals = List.filled(span, 0.0)
  for step in 0..steps {
    for pixel in 0..span { totals[pixel] += table[middle_of(step) * span + pixel] }
  }

  // A filter that ends within half a step of its outermost pixels' inner edges has no weight at any
  // of their middles. But a sample on such an edge is in reach, and with a share of 0 its light
  // wouldn't cross to another tile. So each of the two gets one narrow strip, which is as wide as
  // the filter goes into the pixel, and as high as that sample's weight.
  if totals[0] == 0.0 {
    weight_at_edge = table[start_of(0) * span]
    overlap_in_pixels = radius - (F64(reach) - 0.5)
    totals[0] = weight_at_edge * overlap_in_pixels * F64(steps)
    totals[span - 1] = totals[0]
  }

  totals
}

// Adds up the totals of each run of pixels, as a fraction of the most that the whole span can have.
fn shares_of_runs(totals: [F64], reach: Reach) -> List<Weight> {
  require totals.size == 2 * reach + 1

  span = 2 * reach + 1
  List.filled_by(span * span, at => {
    (first, last) = (at / span, at % span)
    total = if first <= last { totals[first..last + 1].sum() } else { 0.0 }
    Weight.of(total / F64(steps * span)) else panic("a filter's weights are from 0 to 1")
  })
}

// The weights of the pixels from `reach` before a sample's own to `reach` after it.
pub inline fn Kernel.weights(self, phase: Phase) -> [Weight] {
  claim result.size == 2 * @reach + 1

  span = 2 * @reach + 1
  @table[phase * span..phase * span + span]
}

// How much of a pixel's filter lies over the pixels `from..to`, along one axis. Shares are only for
// comparing with each other, and needn't add up to 1.
pub inline fn Kernel.share(self, pixel: Coordinate, from: Coordinate, to: Coordinate) -> Weight {
  require from - @reach <= pixel < to + @reach

  first = max(from - pixel, -@reach) + @reach
  last = min(to - 1 - pixel, @reach) + @reach
  @shares[first * (2 * @reach + 1) + last]
}
