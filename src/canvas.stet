// The picture itself. Each pixel is a weighted average of the samples around it, whichever tiles
// they fell in.

import ./filters { Kernel }
import ./grid { Area, Coordinate, Side }
import ./samples { Checked, Color }

// The weighted sums of red, green and blue, and the sum of the weights. No number of F32 samples
// can overflow an F64.
pub type Sums = [F64; 4]

// The rows have a border as wide as the kernel's reach, so that no sample needs clipping.
pub type Canvas {
  pub readonly width: Side,
  pub readonly height: Side,
  pub readonly kernel: Kernel,
  rows: List<List<Sums>>,
}
  claim @rows.size == @height + 2 * @kernel.reach
  claim every row in @rows { row.size == @width + 2 * @kernel.reach }

pub fn Canvas.new(width: Side, height: Side, take kernel: Kernel) -> Canvas {
  border = 2 * kernel.reach
  rows = List.filled(height + border, List.filled(width + border, [0.0; 4]))
  Canvas { width, height, kernel, rows }
}

pub fn Canvas.sums(self, x: Coordinate, y: Coordinate) -> Sums {
  require x < @width, y < @height

  @rows[y + @kernel.reach][x + @kernel.reach]
}

pub inline fn Canvas.spread(edit self, sample: Checked) {
  require sample.x.pixel < @width, sample.y.pixel < @height

  // **Final is final.** A sample changes no pixel that's beyond the kernel's reach.
  claim every y in 0..@height {
    every x in 0..@width {
      if (x - sample.x.pixel).abs() > @kernel.reach or (y - sample.y.pixel).abs() > @kernel.reach {
        identical(@sums(x, y), (old self).sums(x, y))
      }
    }
  }

  light = [F64(sample.color.red), F64(sample.color.green), F64(sample.color.blue), 1.0]
  across = @kernel.weights(sample.x.phase)
  for down, row_weight in @kernel.weights(sample.y.phase) {
    add_to_row(edit @rows[sample.y.pixel + down], sample.x.pixel, across, light, row_weight)
  }
}

inline fn add_to_row(edit row: [Sums], start: Coordinate, weights: [F64], light: Sums, scale: F64) {
  require start + weights.size <= row.size

  var scaled = light
  for k in 0..4 { scaled[k] *= scale }
  for at, weight in weights {
    var sums = row[start + at]
    for k in 0..4 { sums[k] += weight * scaled[k] }
    row[start + at] = sums
  }
}

// Returns an area's pixels, row by row.
pub fn Canvas.develop(self, area: Area) -> List<Color> {
  require area.right <= @width, area.bottom <= @height

  claim result.size == area.width() * area.height()
  claim every at, color in result {
    identical(color, average(@sums(area.left + at % area.width(), area.top + at / area.width())))
  }

  width = area.width()
  List.filled_by(
    width * area.height(),
    at => average(@sums(area.left + at % width, area.top + at / width)),
  )
}

// A pixel that no sample has reached is black.
pub fn average(sums: Sums) -> Color {
  [red, green, blue, weight] = sums
  if weight == 0.0 { return Color { red: 0.0, green: 0.0, blue: 0.0 } }
  Color { red: narrow(red / weight), green: narrow(green / weight), blue: narrow(blue / weight) }
}

// Rounding could carry a long average of the largest F32 past it, and so to infinity.
fn narrow(channel: F64) -> F32 { F32(min(channel, F64(F32.max_value()))) }
