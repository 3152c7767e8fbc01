// Renders a large flat picture within a limit on memory, checks it, and prints how long the
// library's calls took.
#include <chrono>
#include <cstdio>
#include <random>
#include <string>

#include "expect.hpp"
#include "film.hpp"

namespace {

// Adds the time that a call takes to a total, and returns its result.
template <class Call>
auto timed(double &seconds, Call call) {
  auto start = std::chrono::steady_clock::now();
  auto result = call();
  seconds += std::chrono::duration<double>(std::chrono::steady_clock::now() - start).count();
  return result;
}

}  // namespace

int main(int argc, char **argv) {
  if (argc != 6) {
    std::fputs("usage: large_test WIDTH HEIGHT SAMPLES_PER_PIXEL BRIGHTNESS by_tile|by_pixel\n",
               stderr);
    return 2;
  }

  film::Settings settings = film::default_settings(std::stoll(argv[1]), std::stoll(argv[2]));
  int64_t per_pixel = std::stoll(argv[3]);
  float level = std::stof(argv[4]);
  settings.quality.min_samples = settings.quality.max_samples = per_pixel;
  settings.weigh_by_pixel = std::string(argv[5]) == "by_pixel";
  size_t most_bytes_a_pixel = settings.weigh_by_pixel ? 400 : 110;
  film::Film film(settings, most_bytes_a_pixel * settings.width * settings.height);

  double adding = 0, reviewing = 0, previewing = 0, reporting = 0;
  std::mt19937 random;
  std::vector<film::Sample> batch;
  std::vector<film::Work> tiles = film.review().work;
  for (const film::Work &work : tiles) {
    batch.clear();
    for (int64_t y = work.area.top; y < work.area.bottom; y++) {
      for (int64_t x = work.area.left; x < work.area.right; x++) {
        for (int64_t i = 0; i < per_pixel; i++) {
          uint32_t bits = random();
          batch.push_back({x + bits % 65536 / 65536.0, y + bits / 65536 / 65536.0, {level, 0, 1}});
        }
      }
    }
    EXPECT(timed(adding, [&] { return film.add(batch); }) == 0);
  }

  film::Review review = timed(reviewing, [&] { return film.review(); });
  EXPECT(review.work.empty() && review.finished.size() == tiles.size());
  for (film::Color color : timed(previewing, [&] { return film.preview(); })) {
    EXPECT(color.red == level && color.green == 0 && color.blue == 1);
  }

  for (const film::Work &work : tiles) {
    film::TileReport report = timed(reporting, [&] { return film.report(work.tile).value(); });
    for (const film::PixelReport &pixel : report.pixels) {
      EXPECT(pixel.accepted == per_pixel && pixel.held == 0 && !pixel.is_wanted);
    }
  }

  int64_t samples = settings.width * settings.height * per_pixel;
  EXPECT(film.tally().accepted == samples);
  std::printf("%.1f ns a sample, %.0f ms to review, %.0f ms to preview, %.0f ms to report\n",
              adding * 1e9 / samples, reviewing * 1e3, previewing * 1e3, reporting * 1e3);
}
