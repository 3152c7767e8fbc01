// The weights with which a sample is spread over the pixels around it.

import math { pi }

import ./samples { Phase, phases }

// The shape of the weights, along each axis. None has a negative lobe, so a pixel is always an
// average of its samples.
pub type Filter = box | tent | gaussian | blackman_harris

// In pixels. Below 0.5 a sample could miss its own pixel, and at 16 it's spread over a thousand.
pub type Radius = F64 where 0.5 <= it <= 16.0

// How many pixels beyond its own a sample can light, in each direction.
pub type Reach = Int where 0 <= it <= 16

// The prover can't follow `exp` or `cos`, so this is checked as a Kernel is made.
pub type Weight = F64 where 0.0 <= it <= 1.0

// The weight at a distance that's given as a fraction of the radius.
fn Filter.weight(self, distance: F64) -> F64 {
  if distance >= 1.0 { return 0.0 }

  match self {
    :box => 1.0
    :tent => 1.0 - distance
    // The radius is three standard deviations, and the curve is lowered to meet zero there.
    :gaussian => (-4.5 * distance * distance).exp() - F64(-4.5).exp()
    :blackman_harris => {
      angle = pi * distance
      0.35875
        + 0.48829 * angle.cos()
        + 0.14128 * (2.0 * angle).cos()
        + 0.01168 * (3.0 * angle).cos()
    }
  }
}

// A filter's weights, worked out beforehand for each phase.
pub type Kernel { pub readonly reach: Reach, table: List<Weight> }
  claim @table.size == phases * (2 * @reach + 1)

pub fn Kernel.new(filter: Filter, radius: Radius) -> Kernel {
  // **No seams.** The center of a pixel that's out of reach is at least `reach` + 0.5 away.
  claim radius - 0.5 <= F64(result.reach)

  reach = (radius - 0.5).ceil().to_int(0, 16) else panic("a radius is from 0.5 to 16")
  span = 2 * reach + 1
  table = List.filled_by(phases * span, at => {
    sample = (F64(at / span) + 0.5) / F64(phases)
    pixel_center = F64(at % span - reach) + 0.5
    weight = filter.weight((pixel_center - sample).abs() / radius)
    Weight.of(weight) else panic("a filter's weights are from 0 to 1")
  })

  Kernel { reach, table }
}

// The weights of the pixels from `reach` before a sample's own to `reach` after it.
pub inline fn Kernel.weights(self, phase: Phase) -> [Weight] {
  claim result.size == 2 * @reach + 1

  span = 2 * @reach + 1
  @table[phase * span..phase * span + span]
}
