import ./grid { max_side }
import ./samples { Checked, Color, Sample }

pub fn gray(level: F32) -> Color { Color { red: level, green: level, blue: level } }

pub fn checked(x: F64, y: F64, color: Color) -> Checked {
  :usable(sample) = Sample { x, y, color }.check(max_side, max_side) else panic("a bad test sample")
  sample
}
