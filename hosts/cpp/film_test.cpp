// Tests the built library through film.hpp.
#include "film.hpp"

#include <cmath>
#include <cstdio>
#include <cstdlib>

#define EXPECT(...)                                                                  \
  do {                                                                               \
    if (!(__VA_ARGS__)) {                                                            \
      std::fprintf(stderr, "%s:%d: failed: %s\n", __FILE__, __LINE__, #__VA_ARGS__); \
      std::abort();                                                                  \
    }                                                                                \
  } while (false)

namespace {

template <class Error, class Action>
bool throws(Action action) {
  try {
    action();
  } catch (const Error &) {
    return true;
  }
  return false;
}

void bad_samples_are_counted_and_left_out() {
  film::Film film(film::default_settings(4, 1));
  EXPECT(film.add(nullptr, 0) == 0);
  EXPECT(film.add({{0.5, 0.5, {1, NAN, 1}},
                   {0.5, 0.5, {0.25f, 0.5f, 1}},
                   {INFINITY, 0.5, {1, 1, 1}},
                   {4.0, 0.5, {1, 1, 1}}}) == 3);

  film::Tally tally = film.tally();
  EXPECT(tally.received == 4 && tally.accepted == 1);
  EXPECT(tally.rejected.invalid == 2 && tally.rejected.outside == 1);

  std::vector<film::Color> pixels = film.preview();
  EXPECT(pixels.size() == 4 && pixels[3].blue == 0);
  EXPECT(pixels[1].red == 0.25f && pixels[1].green == 0.5f && pixels[1].blue == 1);
}

bool is_refused(void (*change)(film::Settings &)) {
  film::Settings settings = film::default_settings(8, 8);
  change(settings);
  return throws<std::invalid_argument>([&] { film::Film film(settings); });
}

void bad_settings_are_refused() {
  EXPECT(throws<std::invalid_argument>([] { film::default_settings(0, 8); }));
  EXPECT(!is_refused([](auto &) {}));
  EXPECT(is_refused([](auto &settings) { settings.height = -1; }));
  EXPECT(is_refused([](auto &settings) { settings.filter = 9; }));
  EXPECT(is_refused([](auto &settings) { settings.filter_radius = 0.25; }));
  EXPECT(is_refused([](auto &settings) { settings.filter_radius = NAN; }));
}

void a_film_that_is_too_large_throws() {
  EXPECT(throws<std::bad_alloc>([] { film::Film film(film::default_settings(999, 999), 1 << 20); }));
}

}  // namespace

int main() {
  bad_samples_are_counted_and_left_out();
  bad_settings_are_refused();
  a_film_that_is_too_large_throws();
}
