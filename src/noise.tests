import ./helpers { checked, gray }
import ./samples { Color }

const quality = Quality { min_samples: 3, max_samples: 5, noise_target: 0.1, dark_level: 0.5 }

fn estimate(levels: [F32]) -> Estimate {
  var pixel = Estimate.new()
  for level in levels { pixel.add(checked(0.5, 0.5, gray(level))) }
  pixel
}

test "noise is the standard error over the mean, or over the dark level" {
  expect estimate([1.0, 3.0]).noise(0.5) == 0.5
  expect estimate([1.0, 3.0]).noise(4.0) == 0.25
  expect estimate([0.0, 0.0, 0.0, 8.0]).noise(0.5).is_near(1.0, 1e-12)
  expect estimate([0.0, F32.max_value()]).noise(0.5).is_near(1.0, 1e-12)
  expect estimate([0.1; 7]).noise(0.5) == 0.0
  expect estimate([1.0]).noise(0.5) == F64.infinity()
}

test "samples that differ only in hue are noisy" {
  var pixel = Estimate.new()
  pixel.add(checked(0.5, 0.5, Color { red: 0.0, green: 1.0, blue: 0.0 }))
  pixel.add(checked(0.5, 0.5, Color { red: 0.0, green: 0.0, blue: 1.0 }))
  expect pixel.noise(0.1).is_near(1.0, 1e-12)
}

fn settles(levels: [F32]) -> Bool { estimate(levels).is_settled(quality, false) }

test settles {
  []                        => false
  [1.0, 1.0]                => false
  [1.0, 1.0, 1.1]           => true
  [0.0, 0.0, 0.1]           => true
  [0.0, 4.0, 0.0, 4.0]      => false
  [0.0, 4.0, 0.0, 4.0, 0.0] => true
}

fn shortfall_of_row(pixels: [Estimate]) -> Shortfall? {
  find_shortfall(
    pixels,
    Area { left: 0, top: 0, right: pixels.size, bottom: 1 },
    Held.new(),
    quality,
  )
}

test "a shortfall describes just the unsettled pixels" {
  settled = [estimate([1.0; 3]), estimate([0.0, 0.0, 0.0, 0.0, 9.0])]
  noisy = estimate([1.0, 1.0, 1.0, 5.0])
  expect shortfall_of_row(settled) is none
  expect shortfall_of_row([settled[0], noisy, settled[1]]) is some(shortfall)
    and shortfall.unsettled_pixels == 1
    and shortfall.fewest_samples == 4
    and shortfall.worst_noise.is_near(0.5, 1e-12)
}
