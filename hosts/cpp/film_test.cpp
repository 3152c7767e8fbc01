// Tests the built library through film.hpp.
#include "film.hpp"

#include <atomic>
#include <cmath>
#include <cstring>
#include <map>
#include <random>
#include <thread>

#include "expect.hpp"
#include "fraction.hpp"

namespace {

void bad_samples_are_counted_and_left_out() {
  film::Film film(film::default_settings(4, 1));
  EXPECT(film.add(nullptr, 0) == 0);
  EXPECT(film.add({{0.5, 0.5, {1, NAN, 1}},
                   {0.5, 0.5, {0.25f, 0.5f, 1}},
                   {INFINITY, 0.5, {1, 1, 1}},
                   {4.0, 0.5, {1, 1, 1}}}) == 3);

  film::Tally tally = film.tally();
  EXPECT(tally.received == 4 && tally.accepted == 1);
  EXPECT(tally.rejected.invalid == 2 && tally.rejected.outside == 1);

  std::vector<film::Color> pixels = film.preview();
  EXPECT(pixels.size() == 4 && pixels[3].blue == 0);
  EXPECT(pixels[1].red == 0.25f && pixels[1].green == 0.5f && pixels[1].blue == 1);
}

void a_report_gives_each_pixel() {
  film::Settings settings = film::default_settings(3, 1);
  EXPECT(!settings.weigh_by_pixel);
  settings.quality.min_samples = settings.quality.max_samples = 2;
  film::Film film(settings);
  film.add({{0.5, 0.5, {1, 1, 1}}, {0.5, 0.5, {3, 3, 3}}, {2.5, 0.5, {100, 0, 0}}});
  EXPECT(!film.report(-1) && !film.report(1));

  auto [area, pixels] = film.report(0).value();
  EXPECT(area.left == 0 && area.right == 3 && area.bottom == 1 && pixels.size() == 3);
  EXPECT(pixels[0].accepted == 2 && pixels[0].noise == 0.5 && !pixels[0].is_wanted);
  EXPECT(pixels[2].held == 1 && pixels[2].noise == INFINITY && pixels[2].is_wanted);
}

void a_deadline_finishes_a_noisy_tile() {
  film::Settings settings = film::default_settings(1, 1);
  settings.quality.min_samples = 2;
  film::Film film(settings);
  film.add({{0.5, 0.5, {1, 1, 1}}, {0.5, 0.5, {3, 3, 3}}, {0.5, 0.5, {100, 0, 0}}});
  EXPECT(film.review().work.size() == 1);

  film.declare_time_up();
  film::PixelReport pixel = film.report(0).value().pixels[0];
  EXPECT(pixel.held == 1 && pixel.noise == 0.5 && !pixel.is_wanted && !film.final_tile(0));

  film::Review review = film.review();
  EXPECT(review.work.empty() && review.finished == std::vector<int64_t>{0});
  EXPECT(film.final_tile(0).value().pixels[0].red == 2);
  EXPECT(film.tally().held == 0 && film.tally().rejected.uncorroborated == 1);
}

void a_film_that_is_too_large_throws() {
  EXPECT(throws<std::bad_alloc>([] { film::Film film(film::default_settings(999, 999), 1 << 20); }));
}

void running_out_of_memory_loses_just_the_film() {
  film::Settings settings = film::default_settings(32, 32);
  settings.outliers.witnesses = 255;
  film::Film film(settings, 3 << 19);

  // At 28 for each pixel, none of these has enough witnesses, so all have to be stored.
  std::vector<film::Sample> batch;
  for (int i = 0; i < 28 * 1024; i++) batch.push_back({i % 32 + 0.5, i / 32 % 32 + 0.5, {99, 0, 0}});
  EXPECT(throws<std::bad_alloc>([&] { film.add(batch); }));
  EXPECT(throws<std::runtime_error>([&] { film.preview(); }));
  EXPECT(throws<std::runtime_error>([&] { film.review(); }));
  EXPECT(throws<std::runtime_error>([&] { film.report(0); }));
  EXPECT(throws<std::runtime_error>([&] { film.declare_time_up(); }));
}

// One sample for each pixel, with more noise toward the right, and a few NaNs and bright ones.
std::vector<film::Sample> rough_pass(film::Area area, std::mt19937 &random) {
  std::vector<film::Sample> batch;
  for (int64_t y = area.top; y < area.bottom; y++) {
    for (int64_t x = area.left; x < area.right; x++) {
      double luck = fraction(random);
      float level = luck < 0.01 ? NAN : luck < 0.012 ? 5000 : 0.5 + fraction(random) * x / 100;
      batch.push_back({x + fraction(random), y + fraction(random), {level, level, level}});
    }
  }
  return batch;
}

// The threads race for the same tiles, so their samples may arrive after another has closed one.
// A deadline comes in each thread's third pass, before any pixel has its minimum.
void threads_add_and_review_at_once(bool weigh_by_pixel, bool has_deadline) {
  film::Settings settings = film::default_settings(100, 60);
  settings.tile_size = 16;
  settings.weigh_by_pixel = weigh_by_pixel;
  film::Film film(settings);
  // The passes' bright samples may all find witnesses in time, but this one can't.
  EXPECT(film.add({{15.5, 15.5, {1e9, 1e9, 1e9}}}) == 0);
  std::atomic<int64_t> pushed{1}, refused{0}, reported{0};
  std::mutex finals_mutex;
  std::map<int64_t, film::FinalTile> finals;

  auto render = [&](unsigned seed) {
    std::mt19937 random(seed);
    int pass = 0;
    for (bool has_work = true; has_work;) {
      if (++pass == 3 && has_deadline) film.declare_time_up();
      film::Review review = film.review();
      has_work = !review.work.empty();
      for (int64_t tile : review.finished) {
        std::lock_guard lock(finals_mutex);
        EXPECT(finals.emplace(tile, film.final_tile(tile).value()).second);
        film::TileReport report = film.report(tile).value();
        for (const film::PixelReport &pixel : report.pixels) {
          EXPECT(pixel.held == 0 && !pixel.is_wanted);
          EXPECT(pixel.accepted >= settings.quality.min_samples);
          EXPECT(!has_deadline || pixel.accepted < 4 * settings.quality.min_samples);
          reported += pixel.accepted;
        }
      }
      for (const film::Work &work : review.work) {
        std::vector<film::Sample> batch = rough_pass(work.area, random);
        pushed += batch.size();
        refused += film.add(batch);
      }
      for (film::Color color : film.preview()) EXPECT(std::isfinite(color.red));
    }
  };
  std::vector<std::thread> threads;
  for (unsigned seed = 0; seed < 4; seed++) threads.emplace_back(render, seed);
  for (std::thread &thread : threads) thread.join();

  film::Tally tally = film.tally();
  EXPECT(tally.received == pushed && tally.held == 0 && tally.rejected.uncorroborated > 0);
  EXPECT(tally.accepted + refused + tally.rejected.uncorroborated == pushed);
  EXPECT(tally.accepted == reported);
  EXPECT(finals.size() == 7 * 4 && !film.final_tile(7 * 4) && !film.final_tile(-1));

  // Each tile, as it was when it was first handed out, is still what the picture shows.
  std::vector<film::Color> picture = film.preview();
  for (const auto &[index, tile] : finals) {
    int64_t width = tile.area.right - tile.area.left;
    for (int64_t y = tile.area.top; y < tile.area.bottom; y++) {
      EXPECT(std::memcmp(&picture[y * settings.width + tile.area.left],
                         &tile.pixels[(y - tile.area.top) * width],
                         width * sizeof(film::Color)) == 0);
    }
  }
}

}  // namespace

int main() {
  bad_samples_are_counted_and_left_out();
  a_report_gives_each_pixel();
  a_deadline_finishes_a_noisy_tile();
  a_film_that_is_too_large_throws();
  running_out_of_memory_loses_just_the_film();
  for (bool weigh_by_pixel : {false, true}) {
    for (bool has_deadline : {false, true}) {
      threads_add_and_review_at_once(weigh_by_pixel, has_deadline);
    }
  }
}
