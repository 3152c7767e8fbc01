import ./filters { Filter }
import ./grid { Side }
import ./helpers { checked, gray }

fn picture(
  width: Side,
  height: Side,
  kernel: Kernel,
  batch: [Checked],
  weigh_by_pixel: Bool,
) -> List<Color> {
  area = Area { left: 0, top: 0, right: width, bottom: height }
  var canvas = Canvas.new(area, kernel.reach, weigh_by_pixel), blend = Blend.new(area)
  for sample in batch { canvas.spread(sample, kernel) }
  blend.add(canvas, kernel)
  blend.colors()
}

test "a sample lights just the pixels whose centers are within the radius" {
  kernel = Kernel.new(each(Filter.all), 1.0)
  colors = picture(4, 3, kernel, [checked(1.9, 0.1, gray(2.0))], each(false, true))
  expect colors == List.filled_by(12, at => gray(if at is 1 | 2 { 2.0 } else { 0.0 }))
}

test "nearer samples weigh more, and channels stay apart" {
  near = checked(1.5, 1.5, Color { red: 3.0, green: 0.0, blue: 6.0 })
  far = checked(1.0, 1.5, Color { red: 0.0, green: 3.0, blue: 6.0 })
  color = picture(2, 2, Kernel.new(:tent, 1.0), [near, far], each(false, true))[3]
  expect color.red.is_near(2.0, 0.01) and color.green.is_near(1.0, 0.01) and color.blue == 6.0
}

test "a flat scene comes out flat up to the edges, however dim or bright" {
  kernel = Kernel.new(each(Filter.all), each(0.5, 1.5, 4.0))
  color = gray(each(F32.from_bits(1), 0.7, F32.max_value()))
  batch = List.filled_by(12 * 8, at => checked(F64(at % 12) / 4.0, F64(at / 12) / 4.0, color))
  expect picture(3, 2, kernel, batch, each(false, true)) == [color; 6]
}
