// Tests that real light, which few paths find, isn't thrown away as fireflies.
#include <cmath>
#include <functional>
#include <random>
#include <set>

#include "expect.hpp"
#include "film.hpp"

namespace {

// Gives a sample's brightness, from its position and a random number between 0 and 1.
using Scene = std::function<double(double x, double y, double luck)>;

std::vector<film::Sample> trace(Scene scene, film::Area area, int per_pixel, std::mt19937 &random) {
  auto unit = [&] { return random() / 4294967296.0; };
  std::vector<film::Sample> batch;
  for (int64_t row = area.top; row < area.bottom; row++) {
    for (int64_t column = area.left; column < area.right; column++) {
      for (int i = 0; i < per_pixel; i++) {
        double x = column + unit(), y = row + unit();
        float level = scene(x, y, unit());
        batch.push_back({x, y, {level, level, level}});
      }
    }
  }
  return batch;
}

// Renders 128 by 128 pixels with the defaults, 16 samples a pixel each pass.
double mean_of_render(Scene scene) {
  film::Film film(film::default_settings(128, 128));
  std::mt19937 random;
  for (auto work = film.review().work; !work.empty(); work = film.review().work) {
    for (const film::Work &item : work) EXPECT(film.add(trace(scene, item.area, 16, random)) == 0);
  }
  double total = 0;
  for (film::Color color : film.preview()) total += color.red;
  return total / (128 * 128);
}

// Each tile has a star that's a quarter of a pixel wide, which its first pass may miss.
void each_star_that_is_hit_keeps_its_light() {
  std::set<std::pair<int, int>> hit;
  double mean = mean_of_render([&](double x, double y, double) {
    auto is_on_star = [](double along) { return std::abs(std::fmod(along, 32) - 16.5) < 0.125; };
    if (!is_on_star(x) || !is_on_star(y)) return 0.0;
    hit.emplace(int(x), int(y));
    return 100.0;
  });
  double stars_shown = mean * 128 * 128 / (100.0 / 16);
  EXPECT(std::abs(stars_shown / hit.size() - 1) < 0.15);
}

void a_caustic_keeps_its_light() {
  Scene caustic = [](double, double, double luck) { return luck < 0.001 ? 300.2 : 0.2; };
  EXPECT(std::abs(mean_of_render(caustic) - 0.5) < 0.02);
}

}  // namespace

int main() {
  each_star_that_is_hit_keeps_its_light();
  a_caustic_keeps_its_light();
}
