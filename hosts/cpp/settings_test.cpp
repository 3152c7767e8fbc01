// Tests what film.hpp says of a setting that it refuses.
#include <cmath>
#include <string>

#include "expect.hpp"
#include "film.hpp"

namespace {

// Gives nothing if the action isn't refused.
template <class Action>
std::optional<std::string> refusal_of(Action action) {
  try {
    action();
  } catch (const std::invalid_argument &error) {
    return error.what();
  }
  return std::nullopt;
}

std::optional<std::string> refusal_after(void (*change)(film::Settings &)) {
  film::Settings settings = film::default_settings(8, 8);
  change(settings);
  return refusal_of([&] { film::Film film(settings); });
}

void a_refusal_names_the_setting_and_what_it_may_be() {
  EXPECT(refusal_after([](auto &s) { s.width = 0; }) == "width must be from 1 to 1048576");
  EXPECT(refusal_after([](auto &s) { s.height = 1'048'577; }) ==
         "height must be from 1 to 1048576");
  EXPECT(refusal_after([](auto &s) { s.tile_size = 0; }) == "tile_size must be from 1 to 1048576");
  EXPECT(refusal_after([](auto &s) { s.filter = 4; }) ==
         "filter must be box, tent, gaussian or blackman_harris");
  EXPECT(refusal_after([](auto &s) { s.filter_radius = 0.4; }) ==
         "filter_radius must be from 0.5 to 16");
  EXPECT(refusal_after([](auto &s) { s.filter_radius = NAN; }) ==
         "filter_radius must be from 0.5 to 16");
  EXPECT(refusal_after([](auto &s) { s.quality.min_samples = 0; }) ==
         "quality.min_samples must be at least 1");
  EXPECT(refusal_after([](auto &s) { s.quality.max_samples = 8; }) ==
         "quality.max_samples must be at least quality.min_samples");
  EXPECT(refusal_after([](auto &s) { s.quality.noise_target = -1; }) ==
         "quality.noise_target must be 0 or more");
  EXPECT(refusal_after([](auto &s) { s.quality.dark_level = 0; }) ==
         "quality.dark_level must be finite and above 0");
  EXPECT(refusal_after([](auto &s) { s.outliers.threshold = -1; }) ==
         "outliers.threshold must be 0 or more");
  EXPECT(refusal_after([](auto &s) { s.outliers.ratio = 0.5; }) ==
         "outliers.ratio must be finite and at least 1");
  EXPECT(refusal_after([](auto &s) { s.outliers.witnesses = 256; }) ==
         "outliers.witnesses must be from 1 to 255");
}

void the_defaults_for_a_bad_size_name_the_side() {
  EXPECT(refusal_of([] { film::default_settings(8, 0); }) == "height must be from 1 to 1048576");
  EXPECT(refusal_of([] { film::default_settings(0, 8); }) == "width must be from 1 to 1048576");
}

void settings_at_their_limits_are_taken() {
  EXPECT(!refusal_after([](auto &settings) {
    settings.filter_radius = 16;
    settings.quality.noise_target = 0;
    settings.outliers.threshold = INFINITY;
    settings.outliers.ratio = 1;
    settings.outliers.witnesses = 255;
  }));
}

}  // namespace

int main() {
  a_refusal_names_the_setting_and_what_it_may_be();
  the_defaults_for_a_bad_size_name_the_side();
  settings_at_their_limits_are_taken();
}
