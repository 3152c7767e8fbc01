// The library as a C++17 class, which frees what it owns, throws its errors and can be shared by
// threads. The generated film.h documents each call and field.
#pragma once

#include <cstdint>
#include <cstring>
#include <memory>
#include <mutex>
#include <new>
#include <optional>
#include <stdexcept>
#include <string>
#include <vector>

// Without this, film.h's types are hidden, and GCC warns of every class that has one as a member.
#ifndef STET_HIDES_NOTHING
#define STET_HIDES_NOTHING
#endif
#include "film.h"

namespace film {

using Area = film_Area;
using Color = film_Color;
using PixelReport = film_PixelReport;
using Sample = film_Sample;
using Settings = film_Settings;
using Tally = film_Tally;
using Work = film_Work;

struct Review {
  std::vector<Work> work;         // Tiles that need more samples, noisiest first.
  std::vector<int64_t> finished;  // Tiles that this review finished.
};

struct FinalTile {
  Area area;
  std::vector<Color> pixels;  // Row by row.
};

struct TileReport {
  Area area;
  std::vector<PixelReport> pixels;  // Row by row.
};

namespace detail {

inline void check(film_TryStatus status) {
  if (status == film_OUT_OF_MEMORY) throw std::bad_alloc();
  if (status != film_RETURNED) throw std::runtime_error(film_stopped());
}

// Frees a result of the library's, even if copying it throws.
template <class Result>
using Owner = std::unique_ptr<Result, void (*)(Result *)>;

template <class List>
auto to_vector(const List &list) {
  return std::vector(list.data, list.data + list.size);
}

// Throws std::invalid_argument, with a message that names a bad setting and says what it may be.
inline void check_settings(const Settings &settings) {
  film_Draft draft{};
  draft.width = settings.width;
  draft.height = settings.height;
  draft.tile_size = settings.tile_size;
  draft.filter = settings.filter;
  draft.filter_radius = settings.filter_radius;
  draft.min_samples = settings.quality.min_samples;
  draft.max_samples = settings.quality.max_samples;
  draft.noise_target = settings.quality.noise_target;
  draft.dark_level = settings.quality.dark_level;
  draft.threshold = settings.outliers.threshold;
  draft.ratio = settings.outliers.ratio;
  draft.witnesses = settings.outliers.witnesses;
  std::memcpy(&draft.weigh_by_pixel, &settings.weigh_by_pixel, 1);  // It may not be a valid bool.

  film_SettingsOrRefusal answer;
  check(film_try_check_settings(nullptr, &draft, &answer));
  if (answer.kind == film_SettingsOrRefusal_ok) return;
  Owner<film_Refusal> owner(&answer.failed, film_drop_Refusal);
  throw std::invalid_argument(std::string(owner->message.data, owner->message.size));
}

}  // namespace detail

// Throws std::invalid_argument if a side is out of range.
inline Settings default_settings(int64_t width, int64_t height) {
  // The library's own call would refuse a bad side without saying which.
  Settings settings = film_default_settings(1, 1);
  settings.width = width;
  settings.height = height;
  detail::check_settings(settings);
  return settings;
}

// Calls from several threads take turns. If one that changes the film runs out of memory, it throws
// std::bad_alloc, the film is lost, and later calls throw std::runtime_error.
class Film {
 public:
  // Throws std::invalid_argument if a setting is out of range. A memory limit of 0 means none.
  explicit Film(const Settings &settings, size_t memory_limit = 0) {
    detail::check_settings(settings);
    heap_.limit = memory_limit;
    detail::check(film_try_Film_new(&heap_, &settings, &film_));
  }

  ~Film() { film_free_heap(&heap_); }

  // A heap can't move, so neither can a Film.
  Film(const Film &) = delete;
  Film &operator=(const Film &) = delete;

  // Returns how many of the samples were rejected.
  int64_t add(const Sample *samples, size_t count) {
    Lock lock(mutex_);
    return edit_for_result<int64_t>(film_try_Film_add, film_SampleSlice{samples, count});
  }

  int64_t add(const std::vector<Sample> &batch) { return add(batch.data(), batch.size()); }

  // From now on, a pixel is settled once it has min_samples. The next review does the rest.
  void declare_time_up() {
    Lock lock(mutex_);
    edit(film_try_Film_declare_time_up);
  }

  Review review() {
    Lock lock(mutex_);
    auto found = edit_for_result<film_Review>(film_try_Film_review);
    auto drop = [this](film_Review *review) { film_try_drop_Review(&heap_, review); };
    std::unique_ptr<film_Review, decltype(drop)> owner(&found, drop);

    // No later review lists these tiles, so the film can't go on unless the caller gets them.
    is_lost_ = true;
    Review review{detail::to_vector(found.work), detail::to_vector(found.finished)};
    is_lost_ = false;
    return review;
  }

  // Returns nothing if the tile isn't finished, or if there's no such tile.
  std::optional<FinalTile> final_tile(int64_t tile) const {
    auto found = read<film_FinalTileOrNone>(film_try_Film_final_tile, tile);
    if (!found.is_some) return std::nullopt;
    detail::Owner<film_FinalTile> owner(&found.value, film_drop_FinalTile);
    return FinalTile{found.value.area, detail::to_vector(found.value.pixels)};
  }

  // Returns nothing if there's no such tile.
  std::optional<TileReport> report(int64_t tile) const {
    auto found = read<film_TileReportOrNone>(film_try_Film_report, tile);
    if (!found.is_some) return std::nullopt;
    detail::Owner<film_TileReport> owner(&found.value, film_drop_TileReport);
    return TileReport{found.value.area, detail::to_vector(found.value.pixels)};
  }

  Tally tally() const { return read<Tally>(film_try_Film_tally); }

  std::vector<Color> preview() const {
    auto pixels = read<film_ColorList>(film_try_Film_preview);
    detail::Owner<film_ColorList> owner(&pixels, film_drop_ColorList);
    return detail::to_vector(pixels);
  }

 private:
  using Lock = std::lock_guard<std::mutex>;

  void check_not_lost() const {
    if (is_lost_) throw std::runtime_error("the film was lost when an earlier call stopped");
  }

  // A call that only reads is made without the film's heap, so that it can't lose the film.
  template <class Result, class Call, class... Arguments>
  Result read(Call call, Arguments... arguments) const {
    Lock lock(mutex_);
    check_not_lost();
    Result result;
    detail::check(call(nullptr, &film_, arguments..., &result));
    return result;
  }

  // Makes a call that changes the film, which is lost if that stops. The caller holds the lock.
  template <class Call, class... Arguments>
  void edit(Call call, Arguments... arguments) {
    check_not_lost();
    film_TryStatus status = call(&heap_, &film_, arguments...);
    is_lost_ = status != film_RETURNED;
    detail::check(status);
  }

  // The same, for a call with a result. A list in that belongs to the film's heap, so the caller
  // has to keep the lock until it has freed the list.
  template <class Result, class Call, class... Arguments>
  Result edit_for_result(Call call, Arguments... arguments) {
    Result result;
    edit(call, arguments..., &result);
    return result;
  }

  mutable std::mutex mutex_;
  film_Heap heap_{};
  film_Film film_;
  bool is_lost_ = false;
};

}  // namespace film
