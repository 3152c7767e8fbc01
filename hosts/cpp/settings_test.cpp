// Tests what film.hpp says of a setting that it refuses.
#include <cmath>
#include <cstring>
#include <random>
#include <set>
#include <string>

#include "expect.hpp"
#include "film.hpp"

namespace {

// Gives nothing if the action isn't refused.
template <class Action>
std::optional<std::string> refusal_of(Action action) {
  try {
    action();
  } catch (const std::invalid_argument &error) {
    return error.what();
  }
  return std::nullopt;
}

template <class Change>
std::optional<std::string> refusal_after(Change change) {
  film::Settings settings = film::default_settings(8, 8);
  change(settings);
  return refusal_of([&] { film::Film film(settings); });
}

void a_refusal_names_the_setting_and_what_it_may_be() {
  EXPECT(refusal_after([](auto &s) { s.width = 0; }) == "width must be from 1 to 1048576");
  for (int height : {-1, 1'048'577}) {
    EXPECT(refusal_after([&](auto &s) { s.height = height; }) ==
           "height must be from 1 to 1048576");
  }
  EXPECT(refusal_after([](auto &s) { s.tile_size = 0; }) == "tile_size must be from 1 to 1048576");
  for (int filter : {4, 9}) {
    EXPECT(refusal_after([&](auto &s) { s.filter = filter; }) ==
           "filter must be box, tent, gaussian or blackman_harris");
  }
  for (double radius : {0.25, 0.4, double(NAN)}) {
    EXPECT(refusal_after([&](auto &s) { s.filter_radius = radius; }) ==
           "filter_radius must be from 0.5 to 16");
  }
  EXPECT(refusal_after([](auto &s) { s.quality.min_samples = 0; }) ==
         "quality.min_samples must be at least 1");
  for (int count : {0, 8, 15}) {
    EXPECT(refusal_after([&](auto &s) { s.quality.max_samples = count; }) ==
           "quality.max_samples must be at least quality.min_samples");
  }
  for (double target : {-1.0f, NAN}) {
    EXPECT(refusal_after([&](auto &s) { s.quality.noise_target = target; }) ==
           "quality.noise_target must be 0 or more");
  }
  EXPECT(refusal_after([](auto &s) { s.quality.dark_level = 0; }) ==
         "quality.dark_level must be finite and above 0");
  for (double threshold : {-1.0f, NAN}) {
    EXPECT(refusal_after([&](auto &s) { s.outliers.threshold = threshold; }) ==
           "outliers.threshold must be 0 or more");
  }
  for (double ratio : {0.5f, INFINITY}) {
    EXPECT(refusal_after([&](auto &s) { s.outliers.ratio = ratio; }) ==
           "outliers.ratio must be finite and at least 1");
  }
  for (int count : {0, 256}) {
    EXPECT(refusal_after([&](auto &s) { s.outliers.witnesses = count; }) ==
           "outliers.witnesses must be from 1 to 255");
  }
}

void the_defaults_for_a_bad_size_name_the_side() {
  EXPECT(refusal_of([] { film::default_settings(8, 0); }) == "height must be from 1 to 1048576");
  EXPECT(refusal_of([] { film::default_settings(0, 8); }) == "width must be from 1 to 1048576");
}

void the_defaults_and_settings_at_their_limits_are_taken() {
  EXPECT(!refusal_after([](auto &) {}));
  EXPECT(!refusal_after([](auto &settings) {
    settings.filter_radius = 16;
    settings.quality.noise_target = 0;
    settings.outliers.threshold = INFINITY;
    settings.outliers.ratio = 1;
    settings.outliers.witnesses = 255;
  }));
}

// A row of README.md's table, and how to give that setting a value at or beside some limit.
struct Setting {
  std::string name;
  void (*change)(film::Settings &, std::mt19937 &);
};

int64_t any_whole(std::mt19937 &random) {
  int64_t limits[] = {INT64_MIN + 1, 0, 1, 16, 255, 1024, 1 << 20, INT64_MAX - 1};
  return limits[random() % std::size(limits)] + (int(random() % 3) - 1);
}

double any_real(std::mt19937 &random) {
  double limits[] = {-INFINITY, -0.0, 0, 0.5, 1, 16, INFINITY, NAN};
  double limit = limits[random() % std::size(limits)];
  double directions[] = {-INFINITY, limit, INFINITY};
  return std::nextafter(limit, directions[random() % 3]);
}

const Setting table[] = {
    {"width", [](auto &s, auto &r) { s.width = any_whole(r); }},
    {"height", [](auto &s, auto &r) { s.height = any_whole(r); }},
    {"tile_size", [](auto &s, auto &r) { s.tile_size = any_whole(r); }},
    {"filter", [](auto &s, auto &r) { s.filter = r() % 7 - 1; }},
    {"filter_radius", [](auto &s, auto &r) { s.filter_radius = any_real(r); }},
    {"quality.min_samples", [](auto &s, auto &r) { s.quality.min_samples = any_whole(r); }},
    {"quality.max_samples", [](auto &s, auto &r) { s.quality.max_samples = any_whole(r); }},
    {"quality.noise_target", [](auto &s, auto &r) { s.quality.noise_target = any_real(r); }},
    {"quality.dark_level", [](auto &s, auto &r) { s.quality.dark_level = any_real(r); }},
    {"outliers.threshold", [](auto &s, auto &r) { s.outliers.threshold = any_real(r); }},
    {"outliers.ratio", [](auto &s, auto &r) { s.outliers.ratio = any_real(r); }},
    {"outliers.witnesses", [](auto &s, auto &r) { s.outliers.witnesses = any_whole(r); }},
    // A Settings that was never filled in can have any byte here.
    {"weigh_by_pixel", [](auto &s, auto &r) { std::memset(&s.weigh_by_pixel, r() % 3, 1); }},
};

// Settings are checked before any memory is needed, so with one byte none are costly to try.
bool is_refused_by_plain_c(const film::Settings &settings) {
  film_Heap heap{};
  heap.limit = 1;
  film_Film film;
  film_TryStatus status = film_try_Film_new(&heap, &settings, &film);
  film_free_heap(&heap);
  return status != film_OUT_OF_MEMORY;
}

std::optional<std::string> refusal_by_class(const film::Settings &settings) {
  return refusal_of([&] { throws<std::bad_alloc>([&] { film::Film film(settings, 1); }); });
}

// The settings that a message has as words.
std::set<std::string> names_in(const std::string &message) {
  std::set<std::string> names;
  for (const Setting &setting : table) {
    if ((" " + message + " ").find(" " + setting.name + " ") != std::string::npos) {
      names.insert(setting.name);
    }
  }
  return names;
}

// Changes up to three settings, and tries each change alone too, to learn which are bad.
void just_what_plain_c_refuses_is_refused_with_the_name_of_a_bad_setting() {
  const std::set<std::string> counts = {"quality.min_samples", "quality.max_samples"};
  std::mt19937 random;
  std::set<std::string> ever_named;
  for (int round = 0; round < 20'000; round++) {
    film::Settings settings = film::default_settings(8, 8);
    std::set<std::string> bad;
    for (int changes = 1 + random() % 3; changes > 0; changes--) {
      const Setting &setting = table[random() % std::size(table)];
      film::Settings alone = film::default_settings(8, 8);
      std::mt19937 same = random;
      setting.change(alone, same);
      setting.change(settings, random);
      if (is_refused_by_plain_c(alone)) bad.insert(setting.name);
    }

    std::optional<std::string> message = refusal_by_class(settings);
    EXPECT(message.has_value() == is_refused_by_plain_c(settings));
    if (!message) continue;

    std::set<std::string> names = names_in(*message);
    if (names == counts) {
      EXPECT(settings.quality.max_samples < settings.quality.min_samples);
    } else {
      EXPECT(names.size() == 1 && bad.count(*names.begin()));
    }
    EXPECT(message->find(" must be ") != std::string::npos);
    EXPECT(message->find(".stet") == std::string::npos);
    ever_named.merge(names);
  }
  EXPECT(ever_named.size() == std::size(table));
}

}  // namespace

int main() {
  a_refusal_names_the_setting_and_what_it_may_be();
  the_defaults_for_a_bad_size_name_the_side();
  the_defaults_and_settings_at_their_limits_are_taken();
  just_what_plain_c_refuses_is_refused_with_the_name_of_a_bad_setting();
}
