// Keeps the few greatest values that each pixel has been given.

import ./grid { Coordinate, Side }

pub type Depth = Int where 1 <= it <= 256

// Each pixel has `depth` values, from lowest to highest. They start at 0.
pub type Peaks {
  pub readonly width: Side,
  pub readonly height: Side,
  pub readonly depth: Depth,
  values: List<F32>,
}
  claim @values.size == @width * @height * @depth

pub spec fn Peaks.at(self, x: Int, y: Int) -> [F32] {
  opaque

  claim result.size == if 0 <= x < @width and 0 <= y < @height { @depth } else { 0 }

  start = (y * @width + x) * @depth
  if 0 <= x < @width and 0 <= y < @height { @values[start..start + @depth] } else { [] }
}

// Each is finite and not negative, and none is below the one before it. Some may be equal.
pub spec fn are_ordered_peaks(peaks: [F32]) -> Bool {
  (every peak in peaks { 0.0 <= peak <= F32.max_value() }) and every j in 0..peaks.size {
    every i in 0..j { peaks[i] <= peaks[j] }
  }
}

// `after` is `before` with `value` put in its place, and the lowest dropped.
pub spec fn is_raised(before: [F32], value: F32, after: [F32]) -> Bool {
  after.size == before.size and every at, peak in after {
    if value <= before[at] {
      identical(peak, before[at])
    } else if at + 1 < before.size and before[at + 1] < value {
      identical(peak, before[at + 1])
    } else {
      identical(peak, value)
    }
  }
}

pub fn Peaks.new(width: Side, height: Side, depth: Depth) -> Peaks {
  claim every y in 0..height {
    every x in 0..width {
      every peak in result.at(x, y) { identical(peak, F32(0)) }
    }
  }

  Peaks { width, height, depth, values: List.filled(width * height * depth, F32(0)) }
}

fn Peaks.start_of(self, x: Coordinate, y: Coordinate) -> Int { (y * @width + x) * @depth }

pub inline fn Peaks.lowest(self, x: Coordinate, y: Coordinate) -> F32 {
  require x < @width, y < @height

  claim identical(result, @at(x, y)[0])

  @values[@start_of(x, y)]
}

// Returns false if the value is too low to keep.
pub inline fn Peaks.raise(edit self, x: Coordinate, y: Coordinate, value: F32) -> Bool {
  require x < @width, y < @height
  proved require are_ordered_peaks(@at(x, y)), value >= 0.0

  claim is_raised((old self).at(x, y), value, @at(x, y))
  claim result or identical(self, old self)
  claim every v in 0..@height {
    every u in 0..@width {
      (u == x and v == y) or identical(@at(u, v), (old self).at(u, v))
    }
  }

  start = @start_of(x, y)
  if value <= @values[start] { return false }
  replace_lowest(edit @values[start..start + @depth], value)
  true
}

fn replace_lowest(edit peaks: [F32], value: F32) {
  require not peaks.is_empty()
  proved require are_ordered_peaks(peaks), value > peaks[0]

  claim is_raised(old peaks, value, peaks)

  var at = 0
  while at + 1 < peaks.size and peaks[at + 1] < value {
    // The values before `at` have moved down one place.
    invariant every i, peak in peaks {
      identical(peak, (old peaks)[if i < at { i + 1 } else { i }])
    }

    peaks[at] = peaks[at + 1]
    at += 1
  }

  peaks[at] = value
}
