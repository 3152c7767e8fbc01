import ./filters { Filter }
import ./helpers { checked, gray }

fn Canvas.reds(self) -> List<F32> {
  @develop(Area { left: 0, top: 0, right: @width, bottom: @height }).map(color => color.red)
}

test "a sample lights just the pixels whose centers are within the radius" {
  var canvas = Canvas.new(4, 3, Kernel.new(each(Filter.all), 1.0))
  canvas.spread(checked(1.9, 0.1, gray(2.0)))
  expect canvas.reds() == [0.0, 2.0, 2.0, 0.0, 0.0, 0.0, 0.0, 0.0, 0.0, 0.0, 0.0, 0.0]
}

test "nearer samples weigh more, and channels stay apart" {
  var canvas = Canvas.new(2, 2, Kernel.new(:tent, 1.0))
  canvas.spread(checked(1.5, 1.5, Color { red: 3.0, green: 0.0, blue: 6.0 }))
  canvas.spread(checked(1.0, 1.5, Color { red: 0.0, green: 3.0, blue: 6.0 }))
  color = canvas.develop(Area { left: 1, top: 1, right: 2, bottom: 2 })[0]
  expect color.red.is_near(2.0, 0.01) and color.green.is_near(1.0, 0.01) and color.blue == 6.0
}

test "a flat scene comes out flat up to the edges, however dim or bright" {
  var canvas = Canvas.new(3, 2, Kernel.new(each(Filter.all), each(0.5, 1.5, 4.0)))
  level = each(F32.from_bits(1), 0.7, F32.max_value())
  for y in 0..8 {
    for x in 0..12 {
      canvas.spread(checked(F64(x) / 4.0, F64(y) / 4.0, gray(level)))
    }
  }

  expect canvas.reds() == [level; 6]
}
