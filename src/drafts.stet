// Tells a host which of its settings is bad.
//
// A bad Settings is refused on its way into a call, by a message that only names a type. So a host
// can first pass the same values as a Draft, whose types refuse nothing.

import /film { Settings }
import ./filters { Filter, Radius }
import ./grid { Side, max_side }
import ./noise { Quality }
import ./outliers { Outliers, WitnessCount }

// The fields of a Settings, with any values.
pub data Draft {
  width: Int,
  height: Int,
  tile_size: Int,
  filter: u8,
  filter_radius: F64,
  min_samples: Int,
  max_samples: Int,
  noise_target: F64,
  dark_level: F64,
  threshold: F64,
  ratio: F64,
  witnesses: Int,
  weigh_by_pixel: u8,
}

// It names a setting as README.md does, and says what it may be.
pub data Refusal { message: Text }

fn must_be(setting: Str, allowed: Str) -> Refusal {
  Refusal { message: "{setting} must be {allowed}" }
}

pub spec fn Draft.spells(self, settings: Settings) -> Bool {
  @width == settings.width
    and @height == settings.height
    and @tile_size == settings.tile_size
    and @filter == Int(settings.filter)
    and identical(@filter_radius, settings.filter_radius)
    and @min_samples == settings.quality.min_samples
    and @max_samples == settings.quality.max_samples
    and identical(@noise_target, settings.quality.noise_target)
    and identical(@dark_level, settings.quality.dark_level)
    and identical(@threshold, settings.outliers.threshold)
    and identical(@ratio, settings.outliers.ratio)
    and @witnesses == settings.outliers.witnesses
    and @weigh_by_pixel == Int(settings.weigh_by_pixel)
}

// Building the result has to be proved safe, so no limit on a setting can lack its message.
pub fn Draft.to_settings(self) -> Settings fails Refusal {
  width = side("width", @width)
  height = side("height", @height)
  tile_size = side("tile_size", @tile_size)
  filter =
    Filter.all.get(@filter) else fail must_be("filter", "box, tent, gaussian or blackman_harris")

  filter_radius = Radius.of(@filter_radius) else fail must_be("filter_radius", "from 0.5 to 16")
  if @weigh_by_pixel > 1 { fail must_be("weigh_by_pixel", "false or true") }

  Settings {
    width,
    height,
    tile_size,
    filter,
    filter_radius,
    quality: @quality(),
    outliers: @outliers(),
    weigh_by_pixel: @weigh_by_pixel == 1,
  }
}

fn side(setting: Str, value: Int) -> Side fails Refusal {
  Side.of(value) else fail must_be(setting, "from 1 to {max_side}")
}

fn Draft.quality(self) -> Quality fails Refusal {
  Draft { min_samples, max_samples, noise_target, dark_level, .. } = self
  if min_samples < 1 { fail must_be("quality.min_samples", "at least 1") }
  if max_samples < min_samples {
    fail must_be("quality.max_samples", "at least quality.min_samples")
  }

  if not (noise_target >= 0.0) { fail must_be("quality.noise_target", "0 or more") }
  if not (dark_level > 0.0 and dark_level.is_finite()) {
    fail must_be("quality.dark_level", "finite and above 0")
  }

  Quality { min_samples, max_samples, noise_target, dark_level }
}

fn Draft.outliers(self) -> Outliers fails Refusal {
  if not (@threshold >= 0.0) { fail must_be("outliers.threshold", "0 or more") }
  if not (@ratio >= 1.0 and @ratio.is_finite()) {
    fail must_be("outliers.ratio", "finite and at least 1")
  }

  witnesses = WitnessCount.of(@witnesses) else fail must_be("outliers.witnesses", "from 1 to 255")
  Outliers { threshold: @threshold, ratio: @ratio, witnesses }
}
