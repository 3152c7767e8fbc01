// The samples that a renderer pushes, and the check that each has to pass before it's used.

import ./grid { Coordinate, Side, max_side }
import ./phases { Phase, phase_of }

// Linear light.
pub data Color { red: F32, green: F32, blue: F32 }

// What one light path found. The position is in pixels from the picture's top left corner, so the
// center of the first pixel is at (0.5, 0.5).
pub data Sample { x: F64, y: F64, color: Color }

pub fn Color.black() -> Color { Color { red: 0.0, green: 0.0, blue: 0.0 } }

// The strongest channel. Luminance would overlook a bright blue outlier.
pub fn Color.brightness(self) -> F32 {
  claim if @is_light() {
    0.0 <= result <= F32.max_value()
      and @red <= result
      and @green <= result
      and @blue <= result
      and (result == @red or result == @green or result == @blue)
  }

  max(@red, max(@green, @blue))
}

pub spec fn Color.is_light(self) -> Bool {
  every channel in [@red, @green, @blue] { channel.is_finite() and channel >= 0.0 }
}

pub spec fn Sample.is_valid(self) -> Bool {
  @x.is_finite() and @y.is_finite() and @color.is_light()
}

pub spec fn Sample.is_inside(self, width: Side, height: Side) -> Bool {
  0.0 <= @x < F64(width) and 0.0 <= @y < F64(height)
}

// A position along one axis.
pub data Place { pixel: Coordinate, phase: Phase }

spec fn Place.is_in_pixel_of(self, position: F64) -> Bool {
  F64(@pixel) <= position < F64(@pixel + 1)
}

// A valid sample inside the picture. Only `check` makes one, and pixels take nothing else.
pub type Checked { pub readonly x: Place, pub readonly y: Place, pub readonly color: Color }
  // **No contamination.**
  claim @color.is_light()

pub spec fn Checked.is_in(self, x: Int, y: Int) -> Bool { @x.pixel == x and @y.pixel == y }

// How many times a sample is in a list.
pub spec fn Checked.copies_in(self, list: [Checked]) -> Int {
  list.count(other => identical(other, self))
}

pub type Verdict = usable(Checked) | invalid | outside

pub inline fn Sample.check(self, width: Side, height: Side) -> Verdict {
  claim never panics
  claim (result is :invalid) == not @is_valid()
  claim (result is :usable(_)) == (@is_valid() and @is_inside(width, height))
  claim if result is :usable(checked) {
    checked.x.pixel < width and checked.y.pixel < height and identical(checked.color, @color)
  }

  claim if result is :usable(checked) {
    checked.x.is_in_pixel_of(@x) and checked.y.is_in_pixel_of(@y)
  }

  if not (is_amount(@color.red) and is_amount(@color.green) and is_amount(@color.blue)) {
    return :invalid
  }

  if 0.0 <= @x < F64(width) and 0.0 <= @y < F64(height) {
    return :usable(Checked { x: place_of(@x), y: place_of(@y), color: @color })
  }

  if @x.is_finite() and @y.is_finite() { :outside } else { :invalid }
}

fn is_amount(channel: F32) -> Bool { 0.0 <= channel <= F32.max_value() }

inline fn place_of(position: F64) -> Place {
  claim if 0.0 <= position <= F64(max_side) { result.is_in_pixel_of(position) }

  pixel = position.to_int() else panic("the position is inside the picture")
  Place { pixel, phase: phase_of(position) }
}
