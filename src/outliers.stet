// Decides whether a bright sample is a lone firefly or part of something real. A sample is
// corroborated once it has its witnesses, or from the start if it's too dim to need any.
//
// Evidence only ever grows, so the answer doesn't depend on the order in which samples arrive.

part proofs/outliers

import ./grid { Side }
import ./peaks { Peaks, is_raised, are_ordered_peaks }
import ./samples { Checked }

// Each one costs 4 bytes for every pixel.
pub type WitnessCount = Int where 1 <= it <= 255

// A sample that's brighter than `threshold` is held until `witnesses` others, in its pixel or the
// eight around it, are at least 1 / `ratio` as bright. Brightness is the strongest channel. With an
// infinite threshold, nothing is held.
pub data Outliers { threshold: F64, ratio: F64, witnesses: WitnessCount }
  where threshold >= 0.0, "threshold must be 0 or more",
    ratio >= 1.0 and ratio.is_finite(), "ratio must be finite and at least 1"

// The rule itself, for a sample that's one of `seen`, and so is counted along with its witnesses.
pub spec fn Outliers.corroborates(self, sample: Checked, seen: [Checked]) -> Bool {
  level = F64(sample.color.brightness())
  level <= @threshold
    or @count_bright_enough(seen, sample.x.pixel, sample.y.pixel, level) > @witnesses
}

// How many samples in and around a pixel are bright enough to be witnesses at this level.
pub spec fn Outliers.count_bright_enough(self, seen: [Checked], x: Int, y: Int, level: F64) -> Int {
  seen.count(other => is_around(other, x, y) and @is_bright_enough(other.color.brightness(), level))
}

// The sample is in the pixel, or in one of the eight around it.
pub spec fn is_around(sample: Checked, x: Int, y: Int) -> Bool {
  x - 1 <= sample.x.pixel <= x + 1 and y - 1 <= sample.y.pixel <= y + 1
}

spec fn Outliers.is_bright_enough(self, brightness: F32, level: F64) -> Bool {
  level <= F64(brightness) * @ratio
}

// For each pixel, the greatest brightnesses seen in and around it. There's one more than the
// witnesses that are needed, since the sample that's being judged has been recorded too.
pub type Evidence {
  pub readonly width: Side,
  pub readonly height: Side,
  pub readonly rule: Outliers,
  peaks: Peaks,
  // Every sample that has been recorded.
  pub readonly seen: ProofOnly<List<Checked>> = proof_only([]),
}
  claim @peaks.width == @width and @peaks.height == @height and @peaks.depth == @rule.witnesses + 1
  claim every y in 0..@height {
    every x in 0..@width { @rule.sums_up(@peaks.at(x, y), @seen, x, y) }
  }

// The rule, applied to every sample so far. Only claims can ask this, since only proofs keep
// `seen`.
pub spec fn Evidence.corroborates(self, sample: Checked) -> Bool {
  opaque

  @rule.corroborates(sample, @seen)
}

pub fn Evidence.new(width: Side, height: Side, rule: Outliers) -> Evidence {
  Evidence { width, height, rule, peaks: Peaks.new(width, height, rule.witnesses + 1) }
}

// Returns false if this can't have corroborated any earlier sample.
pub inline fn Evidence.record(edit self, sample: Checked) -> Bool {
  claim identical(@seen, old @seen + [sample])
  claim every other: Checked {
    if (old self).corroborates(other) { @corroborates(other) }
  }

  claim every other: Checked {
    is_around(sample, other.x.pixel, other.y.pixel)
      or @corroborates(other) == (old self).corroborates(other)
  }

  claim result or every other: Checked {
    if other.x.pixel < @width and other.y.pixel < @height and @corroborates(other) {
      (old self).corroborates(other)
    }
  }

  spec before = self
  brightness = sample.color.brightness()
  is_news = @rule.is_evidence(brightness) and raise_around(edit @peaks, sample, @rule)
  @seen = proof_only(@seen + [sample])
  prove every y in 0..@height {
    every x in 0..@width { @rule.sums_up(@peaks.at(x, y), @seen, x, y) }
  } by {
    still_sums_up(@rule, before.peaks.at(x, y), @peaks.at(x, y), before.seen, sample, x, y)
  }

  prove every other: Checked {
    if not is_news and other.x.pixel < @width and other.y.pixel < @height and @corroborates(other) {
      before.corroborates(other)
    }
  } by {
    prove @corroborates_by_peaks(other)
    prove before.corroborates_by_peaks(other)
  }

  is_news
}

inline fn raise_around(edit peaks: Peaks, sample: Checked, rule: Outliers) -> Bool {
  proved require every y in 0..peaks.height {
    every x in 0..peaks.width { are_ordered_peaks(peaks.at(x, y)) }
  }

  claim is_raised_up_to(old peaks, sample, peaks, 0, peaks.height)
  claim result or rule.sees_no_news(old peaks, peaks)

  brightness = sample.color.brightness()
  var is_news = false
  for y in max(sample.y.pixel - 1, 0)..min(sample.y.pixel + 2, peaks.height) {
    for x in max(sample.x.pixel - 1, 0)..min(sample.x.pixel + 2, peaks.width) {
      invariant is_raised_up_to(old peaks, sample, peaks, x, y)
      invariant is_news or rule.sees_no_news(old peaks, peaks)

      if peaks.raise(x, y, brightness) and rule.is_evidence(peaks.lowest(x, y)) { is_news = true }
    }
  }

  is_news
}

// Whether a sample that has been recorded may go into the picture. This is how running code gets
// the answer of `corroborates`: it reads one peak, and is proved to agree.
pub inline fn Evidence.corroborates_by_peaks(self, sample: Checked) -> Bool {
  require sample.x.pixel < @width, sample.y.pixel < @height

  // **No lone fireflies.**
  claim result == @corroborates(sample)

  brightness = F64(sample.color.brightness())
  brightness <= @rule.threshold
    or brightness <= F64(@peaks.lowest(sample.x.pixel, sample.y.pixel)) * @rule.ratio
}

// Most samples are too dim to corroborate any that would be held.
fn Outliers.is_evidence(self, brightness: F32) -> Bool { F64(brightness) * @ratio > @threshold }
