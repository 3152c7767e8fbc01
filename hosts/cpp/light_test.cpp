// Tests that real light, which few paths find, isn't thrown away as fireflies.
#include <cmath>
#include <functional>
#include <random>
#include <set>

#include "expect.hpp"
#include "film.hpp"
#include "fraction.hpp"

namespace {

// Gives a sample's brightness, from its position and a random number between 0 and 1.
using Scene = std::function<double(double x, double y, double luck)>;

std::vector<film::Sample> trace(Scene scene, film::Area area, int per_pixel, std::mt19937 &random) {
  std::vector<film::Sample> batch;
  for (int64_t row = area.top; row < area.bottom; row++) {
    for (int64_t column = area.left; column < area.right; column++) {
      for (int i = 0; i < per_pixel; i++) {
        double x = column + fraction(random), y = row + fraction(random);
        float level = scene(x, y, fraction(random));
        batch.push_back({x, y, {level, level, level}});
      }
    }
  }
  return batch;
}

enum class Tracing { whole_tiles, wanted_pixels };

// The parts of a listed tile that a pass traces.
std::vector<film::Area> areas_to_trace(const film::Film &film, film::Work work, Tracing tracing) {
  if (tracing == Tracing::whole_tiles) return {work.area};

  std::vector<film::Area> wanted;
  auto [area, pixels] = film.report(work.tile).value();
  auto pixel = pixels.begin();
  for (int64_t y = area.top; y < area.bottom; y++) {
    for (int64_t x = area.left; x < area.right; x++, pixel++) {
      if (pixel->is_wanted) wanted.push_back({x, y, x + 1, y + 1});
    }
  }
  return wanted;
}

struct Render {
  double mean;
  int64_t samples;
};

// Renders 128 by 128 pixels, with 16 samples a pixel each pass. The settings are the defaults, but
// it weighs by pixel if it follows the report.
Render render(Scene scene, Tracing tracing) {
  film::Settings settings = film::default_settings(128, 128);
  settings.weigh_by_pixel = tracing == Tracing::wanted_pixels;
  film::Film film(settings);
  std::mt19937 random;
  for (auto work = film.review().work; !work.empty(); work = film.review().work) {
    for (const film::Work &item : work) {
      for (film::Area area : areas_to_trace(film, item, tracing)) {
        EXPECT(film.add(trace(scene, area, 16, random)) == 0);
      }
    }
  }

  double total = 0;
  for (film::Color color : film.preview()) total += color.red;
  return {total / (128 * 128), film.tally().received};
}

// Each tile has a square star, whose center is this far from the tile's top left corner on both
// axes. The first pass may miss a star, so only those that are hit have to show.
void each_star_that_is_hit_keeps_its_light(Tracing tracing, double width, double center) {
  std::set<std::pair<int, int>> hit;
  auto is_on_star = [&](double at) { return std::abs(std::fmod(at, 32) - center) < width / 2; };
  Scene stars = [&](double x, double y, double) {
    if (!is_on_star(x) || !is_on_star(y)) return 0.0;
    hit.emplace(int(x / 32), int(y / 32));
    return 100.0;
  };

  auto [mean, samples] = render(stars, tracing);
  double stars_shown = mean * 128 * 128 / (100 * width * width);
  EXPECT(std::abs(stars_shown / hit.size() - 1) < 0.15);

  // Following the report takes few samples, since it only traces around each star.
  if (tracing == Tracing::wanted_pixels) EXPECT(samples < 600'000);
}

void a_caustic_keeps_its_light() {
  Scene caustic = [](double, double, double luck) { return luck < 0.001 ? 300.2 : 0.2; };
  EXPECT(std::abs(render(caustic, Tracing::whole_tiles).mean - 0.5) < 0.02);
  EXPECT(std::abs(render(caustic, Tracing::wanted_pixels).mean - 0.5) < 0.05 * 0.5);
}

// Pushes all of each tile's samples at once, and gives the mean of the tiles' last columns.
double mean_of_last_columns(bool reviews_each_tile) {
  constexpr int side = 512, tile_size = 32;
  film::Settings settings = film::default_settings(side, side);
  settings.quality.min_samples = settings.quality.max_samples = 64;
  film::Film film(settings);
  std::mt19937 random;
  Scene scene = [](double, double, double luck) { return luck < 0.004 ? 100 : 0; };
  for (const film::Work &item : film.review().work) {
    EXPECT(film.add(trace(scene, item.area, 72, random)) == 0);
    if (reviews_each_tile) film.review();
  }
  EXPECT(film.review().work.empty() && film.tally().held == 0);

  std::vector<film::Color> picture = film.preview();
  double total = 0;
  for (size_t at = tile_size - 1; at < picture.size(); at += tile_size) total += picture[at].red;
  return total / (side * side / tile_size);
}

void a_review_after_each_tile_leaves_no_dark_grid() {
  EXPECT(std::abs(mean_of_last_columns(true) - mean_of_last_columns(false)) < 1e-6);
}

}  // namespace

int main() {
  each_star_that_is_hit_keeps_its_light(Tracing::whole_tiles, 0.25, 16.5);
  each_star_that_is_hit_keeps_its_light(Tracing::wanted_pixels, 0.4, 16.5);  // Within one pixel.
  each_star_that_is_hit_keeps_its_light(Tracing::wanted_pixels, 0.4, 16);    // Across four.
  a_caustic_keeps_its_light();
  a_review_after_each_tile_leaves_no_dark_grid();
}
