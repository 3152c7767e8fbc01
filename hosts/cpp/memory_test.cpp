// Tests film.hpp when it's the C++ side that runs out of memory.
#include <cstdlib>

#include "expect.hpp"
#include "film.hpp"

namespace {

// One allocation fails, after this many have succeeded. If it's negative, none does.
int allocations_left = -1;

// A row of three tiles, each of which is one pixel and needs one sample.
film::Settings strip() {
  film::Settings settings = film::default_settings(3, 1);
  settings.tile_size = 1;
  settings.quality.min_samples = settings.quality.max_samples = 1;
  return settings;
}

void a_review_that_cannot_be_returned_loses_the_film() {
  film::Film film(strip());
  film.add({{0.5, 0.5, {1, 1, 1}}, {1.5, 0.5, {1, 1, 1}}, {2.5, 0.5, {1, 1, 1}}});
  allocations_left = 0;
  EXPECT(throws<std::bad_alloc>([&] { film.review(); }));
  EXPECT(throws<std::runtime_error>([&] { film.review(); }));
}

}  // namespace

// If GCC inlines these, it takes the `free` for a mismatch with `new`.
[[gnu::noinline]] void *operator new(size_t size) {
  bool must_fail = allocations_left >= 0 && allocations_left-- == 0;
  void *block = must_fail ? nullptr : std::malloc(size);
  if (!block) throw std::bad_alloc();
  return block;
}

[[gnu::noinline]] void operator delete(void *block) noexcept { std::free(block); }
[[gnu::noinline]] void operator delete(void *block, size_t) noexcept { std::free(block); }

int main() {
  a_review_that_cannot_be_returned_loses_the_film();
}
