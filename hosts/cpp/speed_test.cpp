// Tests that `add` takes about as long however its samples are divided into tiles and batches,
// and at most twice as long when it weighs them by pixel, and that a report's time is for one tile.
#include <algorithm>
#include <ctime>
#include <random>

#include "expect.hpp"
#include "film.hpp"
#include "fraction.hpp"

namespace {

constexpr int side = 256, per_pixel = 16;

// Gives a sample's brightness, from a random number between 0 and 1.
using Scene = float (*)(double luck);

float dim(double luck) { return luck; }
float rare_fireflies(double luck) { return luck < 0.01 ? 100 : 3 * luck; }
float long_tail(double luck) { return 0.5 / luck; }
float bright_all_over(double luck) { return 500 * luck; }

std::vector<film::Sample> trace(Scene scene) {
  std::mt19937 random;
  std::vector<film::Sample> samples;
  for (int pixel = 0; pixel < side * side; pixel++) {
    for (int i = 0; i < per_pixel; i++) {
      double x = pixel % side + fraction(random), y = pixel / side + fraction(random);
      samples.push_back({x, y, {scene(fraction(random)), 0, 0}});
    }
  }
  return samples;
}

// This is the processor's time, which other programs on the machine hardly change.
std::clock_t time_to_add(const std::vector<film::Sample> &samples, int tile_size, size_t batch,
                         bool weigh_by_pixel = false) {
  film::Settings settings = film::default_settings(side, side);
  settings.tile_size = tile_size;
  settings.weigh_by_pixel = weigh_by_pixel;
  film::Film film(settings);
  std::clock_t start = std::clock();
  for (size_t at = 0; at < samples.size(); at += batch) {
    EXPECT(film.add(&samples[at], std::min(batch, samples.size() - at)) == 0);
  }
  return std::clock() - start;
}

void a_large_tile_with_fireflies_can_be_filled_a_pixel_at_a_time() {
  std::vector<film::Sample> samples = trace(rare_fireflies);
  EXPECT(time_to_add(samples, side, per_pixel) < 10 * time_to_add(samples, side, samples.size()));
}

void no_size_of_tile_or_batch_is_much_slower(Scene scene, bool is_shuffled) {
  std::vector<film::Sample> samples = trace(scene);
  if (is_shuffled) std::shuffle(samples.begin(), samples.end(), std::mt19937());
  std::clock_t usual = time_to_add(samples, 32, samples.size());
  for (int tile_size : {4, 32, side}) {
    for (size_t batch : {1, 64, 4096}) EXPECT(time_to_add(samples, tile_size, batch) < 10 * usual);
  }
}

// One pair of times can be far off, so this goes by the median of several.
void weighing_by_pixel_takes_at_most_twice_as_long() {
  std::vector<film::Sample> samples = trace(dim);
  std::vector<double> ratios(15);
  for (double &ratio : ratios) {
    ratio = double(time_to_add(samples, 32, 4096, true)) / time_to_add(samples, 32, 4096, false);
  }
  std::sort(ratios.begin(), ratios.end());
  EXPECT(ratios[ratios.size() / 2] <= 2);
}

std::clock_t time_to_report(int picture_side) {
  film::Film film(film::default_settings(picture_side, picture_side));
  std::clock_t start = std::clock();
  for (int i = 0; i < 1000; i++) EXPECT(film.report(0).value().pixels.size() == 32 * 32);
  return std::clock() - start;
}

void a_report_is_as_quick_in_a_large_picture() {
  EXPECT(time_to_report(2048) < 10 * time_to_report(64));
}

}  // namespace

int main() {
  for (Scene scene : {rare_fireflies, long_tail, bright_all_over}) {
    for (bool is_shuffled : {false, true}) {
      no_size_of_tile_or_batch_is_much_slower(scene, is_shuffled);
    }
  }
  a_large_tile_with_fireflies_can_be_filled_a_pixel_at_a_time();
  weighing_by_pixel_takes_at_most_twice_as_long();
  a_report_is_as_quick_in_a_large_picture();
}
