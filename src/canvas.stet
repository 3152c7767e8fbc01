// The light that one tile's samples have left, on the tile and on the border of its neighbors.
//
// Tiles don't add into one shared picture, because they get different numbers of samples. A tile
// with 1,000 for each pixel would swamp the edge of a neighbor with 16, and leave a seam. So each
// canvas gives a pixel the average of its own samples, and those averages are mixed by how much of
// the pixel's filter lies over each tile.
//
// The same goes for the pixels within a tile, if the renderer favors some. So a canvas is made of
// patches, whose samples are averaged apart: one for the whole tile, or one for each pixel.

import ./filters { Kernel, Reach, Weight }
import ./grid { Area, Coordinate }
import ./samples { Checked, Color }

// The weighted sums of red, green and blue, and the sum of the weights. No number of F32 samples
// can overflow an F64.
type Sums = [F64; 4]

inline fn sums_of(color: Color) -> Sums {
  claim if color.is_light() { is_one_sample(result) }

  [F64(color.red), F64(color.green), F64(color.blue), 1.0]
}

spec fn is_within(sums: Sums, most_light: F64, most_weight: F64) -> Bool {
  [red, green, blue, weight] = sums
  0.0 <= red <= most_light
    and 0.0 <= green <= most_light
    and 0.0 <= blue <= most_light
    and 0.0 <= weight <= most_weight
}

spec fn is_one_sample(sums: Sums) -> Bool { is_within(sums, 3.5e38, 1.0) }

// A sum stops growing once what's added is under 2^-54 of it, so these hold for any sample count.
spec fn fits_canvas(sums: Sums) -> Bool { is_within(sums, 1e56, 1e17) }

// A patch's sums are row by row, with a border of `reach` pixels all around its area.
fn patch_size(area: Area, reach: Reach) -> Size {
  (area.width() + 2 * reach) * (area.height() + 2 * reach)
}

// The same, for a patch of one pixel.
fn pixel_patch_size(reach: Reach) -> Size { (2 * reach + 1) * (2 * reach + 1) }

pub type Canvas {
  pub readonly area: Area,
  pub readonly reach: Reach,
  // Whether each pixel has its own patch. If so, the patches are row by row too.
  pub readonly weigh_by_pixel: Bool,
  pub readonly sample_count: Size = 0,
  sums: List<Sums>,
  // Every sample that has been spread.
  pub readonly samples: ProofOnly<List<Checked>> = proof_only([]),
}
  claim @samples.size == @sample_count
  // No light gets in without a sample.
  claim every method {
    @sample_count > old @sample_count or identical(self, old self)
  }
  claim @sums.size
    == if @weigh_by_pixel {
      @area.pixel_count() * pixel_patch_size(@reach)
    } else {
      patch_size(@area, @reach)
    }
  // **No contamination.**
  claim every pixel in @sums { fits_canvas(pixel) }

pub fn Canvas.new(area: Area, reach: Reach, weigh_by_pixel: Bool) -> Canvas {
  sums: List<Sums> = if weigh_by_pixel {
    // `filled` would leave a list this long unwritten, and its page faults double the time to add.
    List.filled_by(area.pixel_count() * pixel_patch_size(reach), _ => [0.0; 4])
  } else {
    List.filled(patch_size(area, reach), [0.0; 4])
  }

  Canvas { area, reach, weigh_by_pixel, sums }
}

fn Canvas.stride(self) -> Int {
  (if @weigh_by_pixel { 1 } else { @area.width() }) + 2 * @reach
}

// Where the square of sums that a sample in this pixel lights begins.
inline fn Canvas.corner(self, x: Coordinate, y: Coordinate) -> Size {
  require @area.has(x, y)

  claim result + 2 * @reach * @stride() + 2 * @reach < @sums.size
  claim if @weigh_by_pixel { result + pixel_patch_size(@reach) <= @sums.size }

  if @weigh_by_pixel { return @area.index_of(x, y) * pixel_patch_size(@reach) }
  (y - @area.top) * @stride() + x - @area.left
}

// How many of the samples fell in one of the area's pixels, which are numbered row by row.
pub spec fn Canvas.samples_in(self, index: Int) -> Int {
  x = @area.left + index % @area.width()
  y = @area.top + index / @area.width()
  @samples.count(sample => sample.x.pixel == x and sample.y.pixel == y)
}

// Starts to load the sums that a sample in this pixel would light. It changes nothing.
pub inline fn Canvas.prefetch(self, x: Coordinate, y: Coordinate) {
  require @area.has(x, y)

  // The default filter's patch has nine, and a cache line holds two. The processor sees for itself
  // that a longer patch is read in order.
  corner = @corner(x, y)
  for line in 0..5 { @sums.prefetch(corner + 2 * line) }
}

pub inline fn Canvas.spread(edit self, sample: Checked, kernel: Kernel) {
  require @area.has(sample.x.pixel, sample.y.pixel), kernel.reach == @reach

  light = sums_of(sample.color)
  across = kernel.weights(sample.x.phase)
  down = kernel.weights(sample.y.phase)
  stride = @stride()
  corner = @corner(sample.x.pixel, sample.y.pixel)

  // The default filter covers 3 by 3 pixels, and with a known size its loops are unrolled.
  if @reach == 1 {
    add_square(edit @sums[corner..], stride, 3, across, down, light)
  } else {
    add_square(edit @sums[corner..], stride, 2 * @reach + 1, across, down, light)
  }

  @sample_count += 1
  @samples = proof_only(@samples + [sample])
}

inline fn add_square(
  edit sums: [Sums],
  stride: Size,
  side: Size,
  across: [Weight],
  down: [Weight],
  light: Sums,
) {
  require across.size == side, down.size == side, (side - 1) * stride + side <= sums.size
  proved require every pixel in sums { fits_canvas(pixel) }
  proved require is_one_sample(light)

  claim every pixel in sums { fits_canvas(pixel) }

  for y in 0..side {
    edit row = sums[y * stride..y * stride + side]
    for x in 0..side { add_scaled(edit row[x], light, across[x] * down[y]) }
  }
}

inline fn add_scaled(edit total: Sums, part: Sums, scale: F64) {
  claim if fits_canvas(old total) and is_one_sample(part) and 0.0 <= scale <= 1.0 {
    fits_canvas(total)
  }

  var sums = total
  for k in 0..4 { sums[k] += part[k] * scale }
  total = sums
}

// An area of the picture that's being put together from the canvases that reach it.
pub type Blend { pub readonly area: Area, sums: List<Sums> }
  claim @sums.size == @area.pixel_count()
  claim every pixel in @sums { fits_canvas(pixel) }

pub fn Blend.new(area: Area) -> Blend {
  Blend { area, sums: List.filled(area.pixel_count(), [0.0; 4]) }
}

pub fn Blend.add(edit self, canvas: Canvas, kernel: Kernel) {
  require kernel.reach == canvas.reach

  (area, reach) = (canvas.area, canvas.reach)
  if not canvas.weigh_by_pixel {
    @add_patch(canvas.sums, area, kernel)
    return
  }

  for y in max(area.top, @area.top - reach)..min(area.bottom, @area.bottom + reach) {
    for x in max(area.left, @area.left - reach)..min(area.right, @area.right + reach) {
      start = canvas.corner(x, y)
      pixel = Area { left: x, top: y, right: x + 1, bottom: y + 1 }
      @add_patch(canvas.sums[start..start + pixel_patch_size(reach)], pixel, kernel)
    }
  }
}

// Adds the light of the samples that fell in `area`, by how much of each filter lies over that.
inline fn Blend.add_patch(edit self, patch: [Sums], area: Area, kernel: Kernel) {
  require patch.size == patch_size(area, kernel.reach)
  proved require every pixel in patch { fits_canvas(pixel) }

  left = area.left - kernel.reach
  top = area.top - kernel.reach
  stride = area.width() + 2 * kernel.reach
  for y in max(top, @area.top)..min(area.bottom + kernel.reach, @area.bottom) {
    down = kernel.share(y, area.top, area.bottom)
    for x in max(left, @area.left)..min(area.right + kernel.reach, @area.right) {
      across = kernel.share(x, area.left, area.right)
      part = patch[(y - top) * stride + x - left]
      add_average(edit @sums[@area.index_of(x, y)], part, across * down)
    }
  }
}

inline fn add_average(edit total: Sums, part: Sums, share: Weight) {
  proved require fits_canvas(total), fits_canvas(part)

  claim fits_canvas(total)

  if average(part) is some(color) { add_scaled(edit total, sums_of(color), share) }
}

// There's a color for each pixel, and none has a NaN, an infinity or a negative channel.
pub spec fn is_picture_of(colors: [Color], area: Area) -> Bool {
  colors.size == area.pixel_count() and every color in colors { color.is_light() }
}

// Returns the area's pixels, row by row. One that no sample has reached is black.
pub fn Blend.colors(self) -> List<Color> {
  // **No contamination.**
  claim is_picture_of(result, @area)

  @sums.map(sums => average(sums) else Color.black())
}

// Returns none if nothing has been added.
fn average(sums: Sums) -> Color? {
  proved require fits_canvas(sums)

  claim if result is some(color) { color.is_light() }

  [red, green, blue, weight] = sums
  if weight == 0.0 { return none }
  Color { red: narrow(red / weight), green: narrow(green / weight), blue: narrow(blue / weight) }
}

// Rounding could carry a long average of the largest F32 past it, and so to infinity.
fn narrow(channel: F64) -> F32 {
  claim if channel >= 0.0 { result.is_finite() and result >= 0.0 }

  F32(min(channel, F64(F32.max_value())))
}
