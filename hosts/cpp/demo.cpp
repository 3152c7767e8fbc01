// Renders a small scene on every core, sending samples only where the film asks for them.
#include <algorithm>
#include <atomic>
#include <fstream>
#include <future>
#include <iostream>
#include <string>
#include <thread>

#include "film.hpp"
#include "scene.hpp"

namespace {

constexpr int width = 480, height = 270, samples_per_pass = 16;

struct Pixel {
  int64_t column, row;
  int64_t kept;  // Its accepted and held samples.
};

// The pixels of one tile that a pass traces.
struct Job {
  int64_t tile;
  std::vector<Pixel> pixels;
};

// How many samples the film has kept in a pixel, and how many were traced since that last grew.
struct Progress {
  int64_t kept = 0, tries = 0;
};

std::vector<Pixel> wanted_pixels(const film::TileReport &report) {
  std::vector<Pixel> wanted;
  auto pixel = report.pixels.begin();
  for (int64_t row = report.area.top; row < report.area.bottom; row++) {
    for (int64_t column = report.area.left; column < report.area.right; column++, pixel++) {
      if (pixel->is_wanted) wanted.push_back({column, row, pixel->accepted + pixel->held});
    }
  }
  return wanted;
}

std::vector<film::Sample> trace_pixels(const std::vector<Pixel> &pixels, scene::Random &random) {
  std::vector<film::Sample> batch;
  for (const Pixel &pixel : pixels) {
    for (int i = 0; i < samples_per_pass; i++) {
      double x = pixel.column + random.fraction(), y = pixel.row + random.fraction();
      scene::Vec light = scene::trace((x - width / 2) / height, y / height - 0.5, random);
      batch.push_back({x, y, {float(light.x), float(light.y), float(light.z)}});
    }
  }
  return batch;
}

void run_pass(film::Film &film, const std::vector<Job> &jobs, int64_t pass) {
  std::atomic<size_t> next{0};
  auto take_tiles = [&] {
    for (size_t i = next++; i < jobs.size(); i = next++) {
      std::seed_seq seed{pass, jobs[i].tile};
      scene::Random random{std::mt19937(seed)};
      film.add(trace_pixels(jobs[i].pixels, random));
    }
  };
  std::vector<std::future<void>> workers(std::max(1u, std::thread::hardware_concurrency()));
  for (auto &worker : workers) worker = std::async(std::launch::async, take_tiles);
  for (auto &worker : workers) worker.get();
}

void paste(std::string &picture, const film::FinalTile &tile) {
  auto color = tile.pixels.begin();
  for (int64_t y = tile.area.top; y < tile.area.bottom; y++) {
    for (int64_t x = tile.area.left; x < tile.area.right; x++, color++) {
      size_t at = 3 * (y * width + x);
      for (float light : {color->red, color->green, color->blue}) {
        picture[at++] = char(std::lround(255 * std::pow(std::min(light, 1.0f), 1 / 2.2)));
      }
    }
  }
}

}  // namespace

int main(int argc, char **argv) {
  if (argc != 2) {
    std::cerr << "usage: demo PICTURE.ppm\n";
    return 2;
  }

  film::Settings settings = film::default_settings(width, height);
  settings.tile_size = 16;
  settings.quality.max_samples = 256;
  settings.weigh_by_pixel = true;
  film::Film film(settings);

  std::vector<Progress> progress(width * height);
  std::string picture(3 * width * height, '\0');
  for (int pass = 0;; pass++) {
    film::Review review = film.review();
    for (int64_t tile : review.finished) paste(picture, film.final_tile(tile).value());
    std::cout << "pass " << pass << ": " << review.finished.size() << " tiles finished, "
              << review.work.size() << " need work, " << film.tally().held << " samples held\n";
    if (review.work.empty()) break;

    // Planning comes before any tracing, so that the threads' timing can't change the picture.
    std::vector<Job> jobs;
    for (const film::Work &work : review.work) {
      jobs.push_back({work.tile, wanted_pixels(film.report(work.tile).value())});
      for (const Pixel &pixel : jobs.back().pixels) {
        // One that only ever gets NaNs would be wanted for ever. A limit on passes wouldn't do,
        // since work can spread from pixel to pixel for any number of them.
        Progress &own = progress[pixel.row * width + pixel.column];
        if (pixel.kept > own.kept) own = {pixel.kept, 0};
        if (own.tries >= 4 * settings.quality.max_samples) {
          std::cerr << "gave up on pixel (" << pixel.column << ", " << pixel.row << ")\n";
          return 1;
        }
        own.tries += samples_per_pass;
      }
    }

    run_pass(film, jobs, pass);
  }

  film::Tally tally = film.tally();
  std::cout << tally.received << " samples: " << tally.accepted << " accepted, "
            << film_Rejections_total(&tally.rejected) << " rejected, of which "
            << tally.rejected.uncorroborated << " were fireflies\n";

  std::ofstream file(argv[1], std::ios::binary);
  file << "P6\n" << width << ' ' << height << "\n255\n" << picture;
  file.close();
  if (!file) {
    std::cerr << "can't write " << argv[1] << '\n';
    return 1;
  }
}
