import ./helpers { checked, gray }

const rule = Outliers { threshold: 10.0, ratio: 4.0, witnesses: 2 }

// Whether a sample in pixel (2, 2) is corroborated by others, each given as its x, y and level.
fn is_corroborated(level: F32, others: [(F64, F64, F32)]) -> Bool {
  var evidence = Evidence.new(6, 5, rule)
  sample = checked(2.5, 2.5, gray(level))
  _ = evidence.record(sample)
  for (x, y, other) in others { _ = evidence.record(checked(x, y, gray(other))) }
  evidence.corroborates_by_peaks(sample)
}

test is_corroborated {
  10.0, []                                      => true
  10.1, []                                      => false
  100.0, [(2.5, 2.5, 100.0)]                    => false
  100.0, [(2.5, 2.5, 100.0), (2.5, 2.5, 100.0)] => true
  100.0, [(1.0, 1.0, 25.0), (3.9, 3.9, 9000.0)] => true
  100.0, [(1.0, 1.0, 24.9), (3.9, 3.9, 9000.0)] => false
  100.0, [(0.9, 2.5, 100.0), (2.5, 2.5, 100.0)] => false
  100.0, [(2.5, 4.0, 100.0), (2.5, 2.5, 100.0)] => false
  12.0, [(2.5, 2.5, 3.0), (2.5, 2.5, 3.0)]      => true
}

test "evidence doesn't wrap around the picture's edge" {
  var evidence = Evidence.new(6, 5, rule)
  sample = checked(0.5, 1.5, gray(100.0))
  _ = evidence.record(sample)
  for _ in 0..3 { _ = evidence.record(checked(5.5, 0.5, gray(100.0))) }
  expect not evidence.corroborates_by_peaks(sample)
}

test "an infinite threshold holds nothing" {
  evidence = Evidence.new(1, 1, Outliers { ..rule, threshold: F64.infinity() })
  expect evidence.corroborates_by_peaks(checked(0.5, 0.5, gray(F32.max_value())))
}
