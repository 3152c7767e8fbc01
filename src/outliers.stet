// Decides whether a bright sample is a lone firefly or part of something real.
//
// Evidence only ever grows, so the answer doesn't depend on the order in which samples arrive.

import ./grid { Coordinate, Side }
import ./samples { Checked }

// Each one costs 4 bytes for every pixel.
pub type WitnessCount = Int where 1 <= it <= 255

// A sample that's brighter than `threshold` is held until `witnesses` others, in its pixel or the
// eight around it, are at least 1 / `ratio` as bright. Brightness is the strongest channel. With an
// infinite threshold, nothing is held.
pub data Outliers { threshold: F64, ratio: F64, witnesses: WitnessCount }
  where threshold >= 0.0, "threshold must be 0 or more",
    ratio >= 1.0 and ratio.is_finite(), "ratio must be finite and at least 1"

// For each pixel, the greatest brightnesses seen in and around it, in rising order. There's one
// more than the witnesses that are needed, since the sample that's being judged has been recorded
// too.
pub type Evidence {
  pub readonly width: Side,
  pub readonly height: Side,
  rule: Outliers,
  peaks: List<F32>,
}
  claim @peaks.size == @width * @height * (@rule.witnesses + 1)

pub fn Evidence.new(width: Side, height: Side, rule: Outliers) -> Evidence {
  Evidence {
    width,
    height,
    rule,
    peaks: List.filled(width * height * (rule.witnesses + 1), F32(0)),
  }
}

fn Evidence.start_of(self, x: Coordinate, y: Coordinate) -> Int {
  (y * @width + x) * (@rule.witnesses + 1)
}

// Returns false if this can't have corroborated any earlier sample.
pub inline fn Evidence.record(edit self, sample: Checked) -> Bool {
  brightness = sample.color.brightness()
  if not @rule.is_evidence(brightness) { return false }

  var is_news = false
  for y in max(sample.y.pixel - 1, 0)..min(sample.y.pixel + 2, @height) {
    for x in max(sample.x.pixel - 1, 0)..min(sample.x.pixel + 2, @width) {
      start = @start_of(x, y)
      if brightness <= @peaks[start] { continue }
      replace_lowest(edit @peaks[start..start + @rule.witnesses + 1], brightness)
      if @rule.is_evidence(@peaks[start]) { is_news = true }
    }
  }

  is_news
}

// Whether a sample that has been recorded may go into the picture.
pub inline fn Evidence.supports(self, sample: Checked) -> Bool {
  require sample.x.pixel < @width, sample.y.pixel < @height

  brightness = F64(sample.color.brightness())
  brightness <= @rule.threshold
    or brightness <= F64(@peaks[@start_of(sample.x.pixel, sample.y.pixel)]) * @rule.ratio
}

// Most samples are too dim to corroborate any that would be held.
fn Outliers.is_evidence(self, brightness: F32) -> Bool { F64(brightness) * @ratio > @threshold }

fn replace_lowest(edit rising: [F32], value: F32) {
  require not rising.is_empty()

  var at = 0
  while at + 1 < rising.size and rising[at + 1] < value {
    rising[at] = rising[at + 1]
    at += 1
  }

  rising[at] = value
}
