// Why the few peaks that Evidence keeps give the same answers as counting every sample would.

part of outliers

// A pixel's nth highest peak is bright enough for a level just if n of the samples around it are.
spec fn Outliers.sums_up(self, peaks: [F32], seen: [Checked], x: Int, y: Int) -> Bool {
  opaque

  claim if result { are_ordered_peaks(peaks) }

  are_ordered_peaks(peaks) and every level: F64 {
    if level > @threshold {
      every at, peak in peaks {
        @is_bright_enough(peak, level)
          == (@count_bright_enough(seen, x, y, level) >= peaks.size - at)
      }
    }
  }
}

spec fn is_raised_if(condition: Bool, before: [F32], sample: Checked, after: [F32]) -> Bool {
  if condition {
    is_raised(before, sample.color.brightness(), after)
  } else {
    identical(after, before)
  }
}

// The pixels around the sample that come before (x, y) have been raised, and no others.
spec fn is_raised_up_to(before: Peaks, sample: Checked, after: Peaks, x: Int, y: Int) -> Bool {
  every v in 0..after.height {
    every u in 0..after.width {
      is_done = is_around(sample, u, v) and (v < y or (v == y and u < x))
      is_raised_if(is_done, before.at(u, v), sample, after.at(u, v))
    }
  }
}

// No pixel's lowest peak has changed, unless it's still too dim to matter.
spec fn Outliers.sees_no_news(self, before: Peaks, after: Peaks) -> Bool {
  every y in 0..min(before.height, after.height) {
    every x in 0..min(before.width, after.width) {
      identical(after.at(x, y)[0], before.at(x, y)[0]) or not @is_evidence(after.at(x, y)[0])
    }
  }
}

proof fn brighter_is_enough_too(rule: Outliers, dim: F32, bright: F32, level: F64) {
  claim if 0.0 <= dim <= bright <= F32.max_value() and rule.is_bright_enough(dim, level) {
    rule.is_bright_enough(bright, level)
  }
}

proof fn still_sums_up(
  rule: Outliers,
  before: [F32],
  after: [F32],
  seen: [Checked],
  sample: Checked,
  x: Int,
  y: Int,
) {
  require rule.sums_up(before, seen, x, y)
  require is_raised_if(
    is_around(sample, x, y) and rule.is_evidence(sample.color.brightness()),
    before,
    sample,
    after,
  )

  claim rule.sums_up(after, seen + [sample], x, y)

  brightness = sample.color.brightness()
  prove every level: F64 {
    if level > rule.threshold {
      every at, peak in after {
        rule.is_bright_enough(peak, level)
          == (rule.count_bright_enough(seen + [sample], x, y, level) >= after.size - at)
      }
    }
  } by {
    prove every peak in before {
      (if peak <= brightness and rule.is_bright_enough(peak, level) {
        rule.is_bright_enough(brightness, level)
      })
        and (if brightness <= peak and rule.is_bright_enough(brightness, level) {
          rule.is_bright_enough(peak, level)
        })
    } by {
      brighter_is_enough_too(rule, peak, brightness, level)
      brighter_is_enough_too(rule, brightness, peak, level)
    }
  }
}
