// Tests that real light, which few paths find, isn't thrown away as fireflies.
#include <cmath>
#include <functional>
#include <random>
#include <set>

#include "expect.hpp"
#include "film.hpp"

namespace {

// Gives a sample's brightness, from its position and a random number between 0 and 1.
using Scene = std::function<double(double x, double y, double luck)>;

std::vector<film::Sample> trace(Scene scene, film::Area area, int per_pixel, std::mt19937 &random) {
  auto unit = [&] { return random() / 4294967296.0; };
  std::vector<film::Sample> batch;
  for (int64_t row = area.top; row < area.bottom; row++) {
    for (int64_t column = area.left; column < area.right; column++) {
      for (int i = 0; i < per_pixel; i++) {
        double x = column + unit(), y = row + unit();
        float level = scene(x, y, unit());
        batch.push_back({x, y, {level, level, level}});
      }
    }
  }
  return batch;
}

double mean_of(const film::Film &film) {
  std::vector<film::Color> picture = film.preview();
  double total = 0;
  for (film::Color color : picture) total += color.red;
  return total / picture.size();
}

// Renders 128 by 128 pixels with the defaults, 16 samples a pixel each pass.
double mean_of_render(Scene scene) {
  film::Film film(film::default_settings(128, 128));
  std::mt19937 random;
  for (auto work = film.review().work; !work.empty(); work = film.review().work) {
    for (const film::Work &item : work) EXPECT(film.add(trace(scene, item.area, 16, random)) == 0);
  }
  return mean_of(film);
}

struct Render {
  double mean;
  int64_t samples;
};

// The same, but it weighs by pixel, and traces only the pixels that are wanted.
Render render_wanted(Scene scene) {
  film::Settings settings = film::default_settings(128, 128);
  settings.weigh_by_pixel = true;
  film::Film film(settings);
  std::mt19937 random;
  for (auto work = film.review().work; !work.empty(); work = film.review().work) {
    for (const film::Work &item : work) {
      auto [area, pixels] = film.report(item.tile).value();
      auto pixel = pixels.begin();
      for (int64_t y = area.top; y < area.bottom; y++) {
        for (int64_t x = area.left; x < area.right; x++, pixel++) {
          if (!pixel->is_wanted) continue;
          EXPECT(film.add(trace(scene, {x, y, x + 1, y + 1}, 16, random)) == 0);
        }
      }
    }
  }
  return {mean_of(film), film.tally().received};
}

// Each tile has a star that's a quarter of a pixel wide, which its first pass may miss.
void each_star_that_is_hit_keeps_its_light() {
  std::set<std::pair<int, int>> hit;
  double mean = mean_of_render([&](double x, double y, double) {
    auto is_on_star = [](double along) { return std::abs(std::fmod(along, 32) - 16.5) < 0.125; };
    if (!is_on_star(x) || !is_on_star(y)) return 0.0;
    hit.emplace(int(x), int(y));
    return 100.0;
  });
  double stars_shown = mean * 128 * 128 / (100.0 / 16);
  EXPECT(std::abs(stars_shown / hit.size() - 1) < 0.15);
}

// Each tile has a star that's 0.4 of a pixel wide, this far from its top left corner on both axes.
void stars_take_few_samples_and_keep_their_light(double center) {
  std::set<std::pair<int, int>> hit;
  Render render = render_wanted([&](double x, double y, double) {
    auto is_on_star = [&](double along) { return std::abs(std::fmod(along, 32) - center) < 0.2; };
    if (!is_on_star(x) || !is_on_star(y)) return 0.0;
    hit.emplace(int(x / 32), int(y / 32));
    return 100.0;
  });
  double stars_shown = render.mean * 128 * 128 / (100 * 0.4 * 0.4);
  EXPECT(render.samples < 600'000);
  EXPECT(std::abs(stars_shown / hit.size() - 1) < 0.15);
}

void a_caustic_keeps_its_light() {
  Scene caustic = [](double, double, double luck) { return luck < 0.001 ? 300.2 : 0.2; };
  EXPECT(std::abs(mean_of_render(caustic) - 0.5) < 0.02);
  EXPECT(std::abs(render_wanted(caustic).mean - 0.5) < 0.05 * 0.5);
}

// Pushes all of each tile's samples at once, and gives the mean of the tiles' last columns.
double mean_of_last_columns(bool reviews_each_tile) {
  constexpr int side = 512, tile_size = 32;
  film::Settings settings = film::default_settings(side, side);
  settings.quality.min_samples = settings.quality.max_samples = 64;
  film::Film film(settings);
  std::mt19937 random;
  Scene scene = [](double, double, double luck) { return luck < 0.004 ? 100 : 0; };
  for (const film::Work &item : film.review().work) {
    EXPECT(film.add(trace(scene, item.area, 72, random)) == 0);
    if (reviews_each_tile) film.review();
  }
  EXPECT(film.review().work.empty() && film.tally().held == 0);

  std::vector<film::Color> picture = film.preview();
  double total = 0;
  for (size_t at = tile_size - 1; at < picture.size(); at += tile_size) total += picture[at].red;
  return total / (side * side / tile_size);
}

void a_review_after_each_tile_leaves_no_dark_grid() {
  EXPECT(std::abs(mean_of_last_columns(true) - mean_of_last_columns(false)) < 1e-6);
}

}  // namespace

int main() {
  each_star_that_is_hit_keeps_its_light();
  stars_take_few_samples_and_keep_their_light(16.5);  // Within one pixel.
  stars_take_few_samples_and_keep_their_light(16);    // Across four.
  a_caustic_keeps_its_light();
  a_review_after_each_tile_leaves_no_dark_grid();
}
