# film

Gathers a renderer's light samples into finished tiles. Your C++ renderer does the tracing and pushes batches of samples. The library spreads each over nearby pixels, holds fireflies aside until other samples corroborate them, says which tiles and pixels need more samples, and hands out each tile once its neighbors can no longer change it.

## Build and run
You need Stet, and GCC or Clang with C++17. This builds the library and the demo, a small path tracer.

```sh
stet release film.stet --lib c -o out
cc -O2 -c out/film_rt.c -o out/film_rt.o
cc -O2 -c out/film_try.c -o out/film_try.o
c++ -std=c++17 -O2 -Iout -Ihosts/cpp hosts/cpp/demo.cpp \
  out/film_rt.o out/film_try.o out/libfilm.a -pthread -o out/demo
out/demo out/demo.ppm
```

To start your own renderer, put this in place of demo.cpp.

```cpp
#include <cstdio>
#include <random>

#include "film.hpp"

film::Color trace(double x, double y) { return {float(x / 64), float(y / 48), 0.5f}; }

// How many samples the film has kept in a pixel, and how many were traced since that last grew.
struct Progress {
  int64_t kept = 0, tries = 0;
};

int main() {
  film::Settings settings = film::default_settings(64, 48);
  settings.weigh_by_pixel = true;  // Since some pixels will get more samples than others.
  film::Film film(settings);
  std::vector<Progress> progress(settings.width * settings.height);
  std::mt19937 random;
  auto jitter = [&] { return random() / 4294967296.0; };

  while (true) {
    film::Review review = film.review();
    for (int64_t index : review.finished) {
      film::FinalTile tile = film.final_tile(index).value();
      std::printf("tile %d is final, with %zu pixels\n", int(index), tile.pixels.size());
    }
    if (review.work.empty()) break;

    for (const film::Work &work : review.work) {
      film::TileReport report = film.report(work.tile).value();
      auto pixel = report.pixels.begin();
      std::vector<film::Sample> batch;
      for (int64_t row = work.area.top; row < work.area.bottom; row++) {
        for (int64_t column = work.area.left; column < work.area.right; column++, pixel++) {
          if (!pixel->is_wanted) continue;

          // A pixel that only ever gets NaNs can't reach its minimum, so don't wait for ever.
          Progress &own = progress[row * settings.width + column];
          if (pixel->accepted + pixel->held > own.kept) own = {pixel->accepted + pixel->held, 0};
          if (own.tries++ == 4 * settings.quality.max_samples) {
            std::fprintf(stderr, "gave up on pixel (%d, %d)\n", int(column), int(row));
            return 1;
          }

          double x = column + jitter(), y = row + jitter();
          batch.push_back({x, y, trace(x, y)});
        }
      }
      film.add(batch);
    }
  }
}
```

## Calls
| Call | What it does |
|-|-|
| `add(batch)` | Takes samples from anywhere in the picture, and returns how many it rejected. |
| `review()` | Lists the tiles that need work, noisiest first, and those that have just finished. A tile that leaves the work list takes no more samples. |
| `declare_time_up()` | Settles every pixel that has `min_samples`, so that the next review can end the render. It can't be undone. |
| `report(index)` | Gives any tile's area and, for each pixel as it stands, its `accepted` and `held` samples, its `noise` and whether it `is_wanted`. It gives nothing if there's no such tile. |
| `final_tile(index)` | Gives a finished tile's area and pixels. |
| `preview()` | Gives the whole picture as it stands. |
| `tally()` | Counts the samples that are accepted, held, or rejected as invalid, outside, late or uncorroborated. |

Colors are linear, positions are in pixels from the top left, and pixels come row by row. Tiles may get very different numbers of samples. Within a tile, a pixel leans toward a neighbor that has more samples than it does, unless `weigh_by_pixel` is on. So **turn `weigh_by_pixel` on before you follow the report,** and without it, spread a tile's samples evenly.

**Spread your samples over the whole of each pixel.** If they're all at centers, the default filter leaves a faint seam: a white pixel gives its neighbor 0.10 inside a tile, and 0.15 across a tile's edge. For centers alone, any filter is safe with a `filter_radius` of 1 or less, where each sample lights only its own pixel, and so is a box of 1.5, 2.5 and so on. With `weigh_by_pixel` on no radius leaves a seam, but that neighbor gets 0.15 everywhere.

A sample lights its own pixel, and any other whose center is nearer than `filter_radius` along both axes. A position that's a multiple of 1/256 of a pixel is weighed just where it is, and others are rounded by less than 1/256.

A pixel is wanted if its tile hasn't left the work list, it has fewer than `max_samples` accepted, and it or one of the eight around it needs more samples, in whichever tile. The neighbors bring witnesses, and find the rest of a rare light. This is only advice: a sample for an unwanted pixel is taken like any other, and may make it wanted again. Work can spread from pixel to pixel, so a healthy render may take any number of passes. Limit the tries for each pixel instead, as the example does.

A sample with a negative channel is invalid, however small that is. So a spectral renderer should push XYZ, or bring its colors into gamut first.

[film.hpp](hosts/cpp/film.hpp) lets threads share a Film, and throws on a bad setting or a lack of memory. If `add` or `review` runs out of memory, the film is lost and later calls throw. The generated film.h under it is plain C.

## Ending a render at its deadline
When your time runs out, call `declare_time_up()` and review once more. From the call on, `max_samples` is `min_samples`. So a pixel that has its minimum needs no more, however noisy it is and whatever it holds.

- The call itself takes no tile off the work list, finishes none, and changes no count, noise or color. Reports stop wanting those pixels at once, and go on giving their true noise.
- The next review takes the tiles off the list, rejects the samples that are still held as uncorroborated, and lists the tiles that it finishes. If you've pushed nothing since the call, they have just the pixels that a preview showed before it.
- A sample pushed between the call and that review is taken as usual, and may be a witness.
- Making the call again, or after the render has ended, changes nothing.

**A deadline doesn't waive `min_samples`.** A pixel with fewer accepted samples isn't settled. It stays wanted, and its tile stays on the work list and holds up its neighbors as usual. So give the whole picture its minimum first, going by each pixel's `accepted`, since **held samples don't count.** With the defaults, fifteen samples of 1 and one of 100 leave a pixel one short. Then check that the last review's work list is empty. If it isn't, trace the pixels that are still wanted, or take the unfinished tiles from a preview.

## Settings
The defaults suit a scene in which white is about 1. If a setting is out of range, making a `Film` throws `std::invalid_argument`, as `default_settings` does for a bad size. The message names one bad setting, as in "outliers.witnesses must be from 1 to 255". Plain C gets those messages from `film_check_settings`.

| Setting | Default | Meaning |
|-|-|-|
| `width`, `height` | | From 1 to 2^20 pixels |
| `tile_size` | 32 | The side of a tile, from 1 to 2^20 pixels |
| `filter` | `film_Filter_gaussian` | Or `box`, `tent` or `blackman_harris` |
| `filter_radius` | 1.5 | From 0.5 to 16 pixels |
| `quality.min_samples` | 16 | Every pixel needs this many accepted samples |
| `quality.noise_target` | 0.05 | It then needs more until its standard error is at most this fraction of its mean and it holds no sample, |
| `quality.max_samples` | 1024 | or until it has this many |
| `quality.dark_level` | 0.1 | A darker pixel's noise is measured against this instead |
| `outliers.threshold` | 8 | A sample with a channel above this is held. Infinity holds none |
| `outliers.witnesses` | 3 | It's accepted once this many others (1 to 255), in its pixel or the eight around it, |
| `outliers.ratio` | 4 | are at least 1 / ratio as bright |
| `weigh_by_pixel` | `false` | Averages each pixel's samples on their own, and mixes those averages by how much of the filter lies over each pixel. It changes nothing but colors |

A pixel that holds a sample needs more samples, however low its noise, until it holds none or has `max_samples` accepted. So one true firefly can cost `max_samples`, which with the defaults is 64 times the minimum, for each of nine pixels if you follow the report, or else for each of its tile's. Such a tile may be listed with a noise of 0.

A sample at a tile's edge stays held after its tile leaves the work list, for as long as a witness could arrive in the next tile. So a firefly there also delays its own final tile, and those within the filter's reach. In return, if no sample is late, the same samples give the same final picture, but for rounding, whenever you review.

A small or rare light, such as a star or a caustic, can still be lost in three ways:
- No sample hits it before its tile leaves the work list, or if you follow the report, while its pixel is wanted. Raise `min_samples`.
- It has too few witnesses by `max_samples`. Raise that, or raise `threshold` above the light.
- It has too few witnesses when time is up. Raise `threshold` above the light.

**A whole area can go dark too,** if it's lit by rare paths. These figures are for 128 by 128 pixels, with `weigh_by_pixel` on and 16 samples a pass.
- Where 1 path in 3,000 gives 300 and the rest 0, tracing whole tiles kept about 60% of the light, and following the report about 10%. Raise `max_samples`: following the report with 4,096 kept 98%. A `threshold` above the light hardly helps, and kept 15%.
- Where 1 path in 100 gives 50, a deadline after one pass kept 22%. Raise `threshold` above the light, which kept 98%.

**The tally doesn't measure lost light.** It counts samples, and knows nothing of the paths that were never traced. In the first case, the darker picture had a tenth as many uncorroborated samples.

With the defaults, a sample takes about 60 ns on one server core when batches go tile by tile, or 160 ns in a scene that's full of fireflies. A film takes about 105 bytes a pixel, and 120 for each held sample. That's 0.9 GB at 4K, where a preview or a review of every tile takes about 0.5 s. A report takes about 40 ns for each of its tile's pixels.

With `weigh_by_pixel` on and the default filter, adding takes up to twice as long, and typically 1.4 times. A film takes about 360 bytes a pixel, or 3 GB at 4K, where making it, a preview or a review of every tile takes about 1.5 s. It stays under 400 bytes unless tiles are 1 or 2 pixels wide, when it takes about 750 or 450. A wider filter costs more, since a pixel keeps 32 bytes for each one that its samples can light. That comes to about 870 bytes a pixel at a radius of 2.5, and 35 KB at 16.

## What's proved
These hold for all settings and any series of calls, unless memory runs out. The proofs cover the Stet library, and not the C++ class over it. They have two main gaps:

- **No proof says which color a pixel gets.** A black picture would meet them all. So colors are only tested, including which pixels a sample lights, that mirrored samples give a mirrored picture, that tiles blend without a seam, that previews match final tiles, and that invalid samples, the timing of reviews and a deadline don't change the picture.
- **No proof says when a pixel is too noisy.** It's proved that a pixel needs more samples below `min_samples`, needs none at `max_samples`, and in between needs more while it holds a sample. Measuring its noise and comparing that with `noise_target` are only tested.

Below, a sample is *let in* if `add` doesn't reject it.

- **Counted once.** Accepted, held and rejected samples always add up to the number pushed, and the reports of all tiles add up to the tally's accepted and held samples. `add` rejects just the samples that are invalid, are outside the picture or fall in a tile that has left the work list, and returns how many those were. Any other goes into its own tile exactly once. Whether a valid sample's rejection is counted as outside, late or uncorroborated is only tested.
- **No contamination.** `add` counts a sample with a NaN, an infinity or a negative channel as invalid, and never accepts it, holds it or takes it as a witness. A tile's light and noise only change when it accepts a sample. Every channel of a preview or a final tile is finite and not negative.
- **Enough samples.** At least `min_samples` accepted samples fell in each pixel of a final tile, even after a deadline.
- **Final is final.** Once a tile is finished, `final_tile` and `report` give the same answers for it after any later call.
- **Tiles wait for their neighbors.** After a review, a tile is finished exactly when no tile within the filter's reach, itself included, takes samples or holds one. That reach covers `filter_radius`. That it's no wider than it needs to be is only tested.
- **No lone fireflies.** A sample that's brighter than the threshold is only accepted once its witnesses have been let in, in whichever tile. By the time `add` returns, every sample that was let in and has its witnesses, or needs none, has been accepted. So which of them are accepted doesn't depend on when the reviews came.
- **Time for witnesses.** Until time is up, no tile leaves the work list while one of its pixels holds a sample and has fewer than `max_samples` accepted.
- **No early rejection.** A sample that lacks its witnesses stays held exactly as long as its pixel, or one of the eight around it, is in a tile on the work list.
- **The work list.** A review lists a tile exactly when one of its pixels needs more samples. It lists it once, with its own area, and a tile that has left the list never returns. If the list is empty, every tile is finished and nothing is held. The list's order and the numbers in each entry's `shortfall` are only tested, though those are proved never to be stale.
- **Finished tiles.** Only a review finishes tiles. Its `finished` lists just those that it finished, each once and by rising number.
- **Reports.** `report` answers for every tile at any time, and for no other number. It gives the tile's area and each pixel's true counts of accepted and held samples. Its noise is the one that a review would go by, and is infinite below two accepted samples. A pixel is wanted exactly as "Calls" describes.
- **Work is wanted.** Every pixel that needs more samples is wanted. Right after a review, a tile has a wanted pixel exactly when it's listed.
- **Deadlines.** `declare_time_up` changes no count, noise, light or held sample, takes no tile off the work list and finishes none. A second call changes nothing. From the call on, a pixel is wanted exactly when it has fewer than `min_samples` accepted, and a review lists just the tiles that have such a pixel. Held samples don't count, so pushing `min_samples` into every pixel may not be enough to end the render.
- **Settings.** `check_settings` refuses exactly the values that the library's `Settings` can't hold, and gives any others back unchanged. The words of its message, and that they name the right setting, are only tested.
- **No overflow.** No index or sum goes out of range, short of 2^56 samples.

It's only tested that `weigh_by_pixel` gives the colors that tiles of 1 pixel do, that it makes a pixel's part in them independent of its number of samples, and that it changes nothing else.

What's only tested is checked by examples, by generated batches and against a slow model (tests/model.tests). The model renders small pictures to their end, with every filter, both ways of weighing, tiles of up to 32 pixels and radii of up to 16. Some of its renders with small tiles run out of time.

test/hosts.sh tests the C++ class, with bad settings, four threads at once, a deadline, too little memory and a 4K frame, and checks that small batches and large tiles don't slow `add` much, and what `weigh_by_pixel` costs. It checks that stars and a caustic keep their light, whether whole tiles or only wanted pixels are traced, and that reviews leave no dark grid. It also runs the demo and the example above as they're written, with a pixel that only gets NaNs, and with work that creeps from pixel to pixel.

Two things are checked at run time, as a film is made: the settings, and that each of the filter's weights is from 0 to 1, which the proof of finite pixels relies on.
