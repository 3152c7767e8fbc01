// Tests film.hpp when it's the C++ side that runs out of memory.
#include <cstdlib>
#include <utility>

#include "expect.hpp"
#include "film.hpp"

namespace {

// One allocation fails, after this many have succeeded. If it's negative, none does.
int allocations_left = -1;

// A row of three tiles, each of which is one pixel and needs one sample.
film::Settings strip() {
  film::Settings settings = film::default_settings(3, 1);
  settings.tile_size = 1;
  settings.quality.min_samples = settings.quality.max_samples = 1;
  return settings;
}

void a_review_that_cannot_be_returned_loses_the_film() {
  film::Film film(strip());
  film.add({{0.5, 0.5, {1, 1, 1}}, {1.5, 0.5, {1, 1, 1}}, {2.5, 0.5, {1, 1, 1}}});
  allocations_left = 0;
  EXPECT(throws<std::bad_alloc>([&] { film.review(); }));
  EXPECT(throws<std::runtime_error>([&] { film.review(); }));
}

// Renders the strip a tile at a time, and tries each call again if it runs out of memory.
void render_with_retries(film::Film &film) {
  auto retried = [](auto call) {
    try {
      return call();
    } catch (const std::bad_alloc &) {
      return call();
    }
  };

  int64_t next_to_finish = 0;
  for (int tile = 0; tile < 3; tile++) {
    film::Sample sample{tile + 0.5, 0.5, {1, 1, 1}};
    EXPECT(retried([&] { return film.add(&sample, 1); }) == 0);
    film::Review review = retried([&] { return film.review(); });
    EXPECT(review.work.size() == size_t(2 - tile));

    // A call that only reads mustn't lose the film.
    EXPECT(!throws<std::runtime_error>([&] {
      for (int64_t index : review.finished) {
        EXPECT(index == next_to_finish++);
        EXPECT(retried([&] { return film.final_tile(index); }).value().pixels[0].red == 1);
      }
      EXPECT(retried([&] { return film.preview(); })[tile].red == 1);
      EXPECT(retried([&] { return film.report(tile); }).value().pixels[0].accepted == 1);
      EXPECT(retried([&] { return film.tally(); }).received == tile + 1);
    }));
  }
  EXPECT(next_to_finish == 3);
}

void whichever_allocation_fails_the_render_is_whole_or_known_to_be_lost() {
  for (int failing = 0;; failing++) {
    film::Film film(strip());
    allocations_left = failing;
    bool is_lost = throws<std::runtime_error>([&] { render_with_retries(film); });
    bool none_failed = std::exchange(allocations_left, -1) >= 0;
    if (none_failed) {
      EXPECT(failing > 0 && !is_lost);
      return;
    }
  }
}

}  // namespace

// If GCC inlines these, it takes the `free` for a mismatch with `new`.
[[gnu::noinline]] void *operator new(size_t size) {
  bool must_fail = allocations_left >= 0 && allocations_left-- == 0;
  void *block = must_fail ? nullptr : std::malloc(size);
  if (!block) throw std::bad_alloc();
  return block;
}

[[gnu::noinline]] void operator delete(void *block) noexcept { std::free(block); }
[[gnu::noinline]] void operator delete(void *block, size_t) noexcept { std::free(block); }

int main() {
  whichever_allocation_fails_the_render_is_whole_or_known_to_be_lost();
  a_review_that_cannot_be_returned_loses_the_film();
}
