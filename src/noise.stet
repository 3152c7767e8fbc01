// Estimates how noisy each pixel still is, and decides when it has had enough samples.

import ./grid { Area }
import ./held { Held }
import ./samples { Checked }

pub type SampleCount = Int where it >= 1

// When a pixel has had enough. Only the accepted samples that fell inside it count.
pub data Quality {
  // No pixel is settled with fewer samples than this.
  min_samples: SampleCount,
  // With this many it's settled, however noisy, and whatever it holds.
  max_samples: SampleCount,
  // In between, it's settled if it holds no sample, and its standard error is at most this fraction
  // of its brightness.
  noise_target: F64,
  // A darker pixel is judged as if it were this bright, since noise there is hard to see.
  dark_level: F64,
}
  where min_samples <= max_samples, "max_samples is below min_samples",
    noise_target >= 0.0, "noise_target must be 0 or more",
    dark_level > 0.0 and dark_level.is_finite(), "dark_level must be finite and above 0"

// What's asked of a pixel once time is up.
pub fn Quality.minimum_only(self) -> Quality { Quality { ..self, max_samples: @min_samples } }

// The running mean of a pixel's samples, and their squared distances from it in all three channels.
pub type Estimate { pub readonly count: Size, mean: [F64; 3], squared_error: F64 }

pub fn Estimate.new() -> Estimate { Estimate { count: 0, mean: [0.0; 3], squared_error: 0.0 } }

// This is Welford's method, which gives equal samples a variance of exactly 0.
pub inline fn Estimate.add(edit self, sample: Checked) {
  @count += 1
  share = 1.0 / F64(@count)
  light = [F64(sample.color.red), F64(sample.color.green), F64(sample.color.blue)]
  var squared_distance = 0.0
  for k in 0..3 {
    difference = light[k] - @mean[k]
    @mean[k] += difference * share
    squared_distance += difference * difference
  }

  @squared_error += squared_distance * (1.0 - share)
}

// The mean's standard error as a fraction of the mean, each as a root mean square of the channels.
// It's infinite until there are two samples to compare.
pub fn Estimate.noise(self, dark_level: F64) -> F64 {
  if @count < 2 { return F64.infinity() }

  [red, green, blue] = @mean
  level = ((red * red + green * green + blue * blue) / 3.0).sqrt()
  error = (@squared_error / (3.0 * F64(@count) * F64(@count - 1))).sqrt()
  error / max(level, dark_level)
}

// A held sample may be real light, and only more samples can bring its witnesses.
pub fn Estimate.is_settled(self, quality: Quality, is_holding: Bool) -> Bool {
  // **Enough samples.** And no amount of noise keeps a render going for ever.
  claim if @count < quality.min_samples { not result }
  claim if @count >= quality.max_samples { result }

  if @count >= quality.max_samples { return true }
  @count >= quality.min_samples
    and not is_holding
    and @noise(quality.dark_level) <= quality.noise_target
}

pub spec fn are_settled(pixels: [Estimate], area: Area, held: Held, quality: Quality) -> Bool {
  every index, pixel in pixels { pixel.is_settled(quality, held.has_any_in(area, index)) }
}

// How far a tile is from having had enough samples.
pub data Shortfall {
  // How many of its pixels need more. The other two fields are about just those.
  unsettled_pixels: Size,
  // The fewest accepted samples that one has.
  fewest_samples: Size,
  // The most noise that one has, to compare with `noise_target`. It's infinite below two samples.
  worst_noise: F64,
}

// The pixels are those of the area, row by row.
pub fn find_shortfall(pixels: [Estimate], area: Area, held: Held, quality: Quality) -> Shortfall? {
  claim (result is none) == are_settled(pixels, area, held, quality)

  var unsettled_pixels = 0, fewest_samples = quality.max_samples, worst_noise = 0.0
  for index, pixel in pixels {
    if pixel.is_settled(quality, held.has_any_in(area, index)) { continue }
    unsettled_pixels += 1
    fewest_samples = min(fewest_samples, pixel.count)
    worst_noise = max(worst_noise, pixel.noise(quality.dark_level))
  }

  if unsettled_pixels == 0 { return none }
  Shortfall { unsettled_pixels, fewest_samples, worst_noise }
}
