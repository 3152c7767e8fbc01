// Ways to rig a renderer's samples, so that test/hosts.sh can see when it gives up on a pixel.
// That script defines MAX_SAMPLES as the renderer's `quality.max_samples`.
#pragma once

#include <cmath>
#include <cstdio>

#include "film.hpp"

namespace rigs {

// Pixel (37, 5) only ever gets NaNs.
inline void nan_pixel(film::Sample &sample) {
  if (int(sample.x) == 37 && int(sample.y) == 5) sample.color = {NAN, 0, 0};
}

// Work creeps along a row, for some 7 times the passes that one pixel can need. Each pixel there
// finds a firefly halfway to max_samples, and only then is the next one wanted.
inline void creeping_work(film::Sample &sample) {
  constexpr int length = 16;  // It's all in one tile, so only one thread at a time counts paths.
  static int paths[length];
  int column = int(sample.x);
  if (column >= length || int(sample.y) != 5) return;
  if (++paths[column] != (column == 0 ? 1 : MAX_SAMPLES / 2)) return;

  sample.color = {100, 0, 0};
  if (column == length - 1) std::fputs("reached the end", stderr);
}

}  // namespace rigs
