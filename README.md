# film

This library turns a path tracer's noisy samples into a finished picture. Your C++ renderer traces light paths, and pushes batches of *samples*, each of which is a color at a position. The library spreads them over nearby pixels, keeps stray bright ones out, tells you where to trace next, and hands you each square *tile* of the picture once it's final.

## How a render works
You make a `Film`, and then take turns to *review* it and to add samples, until a review lists no more work.

Most samples are *accepted* into the picture at once. One is *rejected* if it's outside the picture, or if it's *invalid*, which means that it has a NaN, an infinity or a negative channel. One that's brighter than a threshold may be a *firefly*, a fluke that would leave a white speck, so it's *held* aside. It's accepted once it has enough *witnesses*, which are other bright samples in its pixel or the eight around it. If they can no longer come, it's rejected as uncorroborated.

A pixel is *settled* when it needs no more samples. That takes `min_samples` accepted ones, low noise and no held sample, or else `max_samples` accepted ones. Held samples count toward neither number, and don't affect the noise.

A tile starts out *open*, and each review's *work list* has the open tiles. A review *closes* a tile for good once all its pixels are settled, and any later sample for it is rejected as late. A review *finishes* a closed tile once no sample, in it or in a neighbor, can still change its pixels.

## Build and run
You need Stet, and GCC or Clang with C++17. These commands build the library and run the demo, which is a small path tracer.

```sh
stet release film.stet --lib c -o out
cc -O2 -c out/film_rt.c -o out/film_rt.o
cc -O2 -c out/film_try.c -o out/film_try.o
c++ -std=c++17 -O2 -Iout -Ihosts/cpp hosts/cpp/demo.cpp \
  out/film_rt.o out/film_try.o out/libfilm.a -pthread -o out/demo
out/demo out/demo.ppm
```

To start your own renderer, save this as example.cpp, build it in place of demo.cpp, and run it.

```cpp
#include <cstdio>
#include <random>

#include "film.hpp"

film::Color trace(double x, double y) { return {float(x / 64), float(y / 48), 0.5f}; }

// How many samples the film has kept in a pixel, and how many were traced since that last grew.
struct Progress {
  int64_t kept = 0, tries = 0;
};

int main() {
  film::Settings settings = film::default_settings(64, 48);
  settings.weigh_by_pixel = true;  // Since some pixels will get more samples than others.
  film::Film film(settings);
  std::vector<Progress> progress(settings.width * settings.height);
  std::mt19937 random;
  auto jitter = [&] { return random() / 4294967296.0; };

  while (true) {
    film::Review review = film.review();
    for (int64_t index : review.finished) {
      film::FinalTile tile = film.final_tile(index).value();
      std::printf("tile %d is final, with %zu pixels\n", int(index), tile.pixels.size());
    }
    if (review.work.empty()) break;

    for (const film::Work &work : review.work) {
      film::TileReport report = film.report(work.tile).value();
      auto pixel = report.pixels.begin();
      std::vector<film::Sample> batch;
      for (int64_t row = work.area.top; row < work.area.bottom; row++) {
        for (int64_t column = work.area.left; column < work.area.right; column++, pixel++) {
          if (!pixel->is_wanted) continue;

          // A pixel that only ever gets NaNs can't reach its minimum, so don't wait for ever.
          Progress &own = progress[row * settings.width + column];
          if (pixel->accepted + pixel->held > own.kept) own = {pixel->accepted + pixel->held, 0};
          if (own.tries++ == 4 * settings.quality.max_samples) {
            std::fprintf(stderr, "gave up on pixel (%d, %d)\n", int(column), int(row));
            return 1;
          }

          double x = column + jitter(), y = row + jitter();
          batch.push_back({x, y, trace(x, y)});
        }
      }
      film.add(batch);
    }
  }
}
```

It prints:

```text
tile 0 is final, with 1024 pixels
tile 1 is final, with 1024 pixels
tile 2 is final, with 512 pixels
tile 3 is final, with 512 pixels
```

## Calls
| Call | What it does |
|-|-|
| `add(batch)` | Takes samples from anywhere in the picture, and returns how many it rejected. |
| `review()` | Gives the work list, noisiest tile first, and the tiles that it finished. No other call closes or finishes a tile. |
| `report(index)` | Gives a tile's area and, for each pixel as it stands, its `accepted` and `held` samples, its `noise` and `is_wanted`, which says whether to trace it next. |
| `final_tile(index)` | Gives a finished tile's area and pixels. |
| `preview()` | Gives the whole picture as it stands. |
| `tally()` | Counts the samples that are accepted, held, or rejected as invalid, outside, late or uncorroborated. |
| `declare_time_up()` | Lets the next review end the render early. |

Colors are linear, positions are in pixels from the top left, and tiles and pixels come row by row. `report` and `final_tile` give nothing if there's no such tile.

The class is in [film.hpp](hosts/cpp/film.hpp), and threads may share one `Film`. A call throws if memory runs out. If that call was `add` or `review`, the film is lost and later calls throw too. Plain C can use the generated film.h.

## Settings
The defaults suit a scene in which white is about 1.

| Setting | Default | Meaning |
|-|-|-|
| `width`, `height` | | Each side of the picture is from 1 to 2^20 pixels. |
| `tile_size` | 32 | A tile's side is from 1 to 2^20 pixels. |
| `filter` | `film_Filter_gaussian` | This shapes a sample's spread. The others are `box`, `tent` and `blackman_harris`. |
| `filter_radius` | 1.5 | A sample lights its own pixel, and any whose center is nearer than this along both axes. It's from 0.5 to 16. |
| `quality.min_samples` | 16 | No pixel is settled with fewer accepted samples. |
| `quality.max_samples` | 1024 | A pixel with this many accepted samples is always settled. |
| `quality.noise_target` | 0.05 | A pixel's noise, which is its standard error over its mean, is low if it's at most this. |
| `quality.dark_level` | 0.1 | A darker pixel's noise is measured against this in place of its mean. |
| `outliers.threshold` | 8 | A sample with a channel above this needs witnesses. Infinity holds no sample. |
| `outliers.witnesses` | 3 | A held sample needs this many witnesses, from 1 to 255. |
| `outliers.ratio` | 4 | A witness has to be at least 1 / ratio as bright as the held sample. |
| `weigh_by_pixel` | `false` | This averages each pixel's samples before the filter mixes them, as tiles of 1 pixel would. It changes nothing but colors. |

A setting that's out of range makes `Film` or `default_settings` throw `std::invalid_argument`, with a message such as "outliers.witnesses must be from 1 to 255". Plain C gets those messages from `film_check_settings`.

## Choosing your samples
You can trace all of each listed tile, or follow the report and trace only its *wanted* pixels. A pixel is wanted if its tile is open, it has fewer than `max_samples` accepted, and it or one of the eight around it, in whichever tile, is unsettled. That's only advice: a sample for an unwanted pixel is taken like any other, and may make it wanted again.

**Turn `weigh_by_pixel` on before you follow the report.** Without it, a pixel leans toward a neighbor in its tile that has more samples, so spread each tile's samples evenly. Different tiles may always get very different numbers.

**Limit the tries for each pixel,** as the example does, since one that only gets invalid samples never settles. Don't limit the passes, because work can spread from pixel to pixel for any number of them.

**Spread your samples over the whole of each pixel.** If they're all at centers, the default filter leaves a faint seam: a white pixel gives its neighbor 0.10 inside a tile, and 0.15 across a tile's edge. Centers are safe with a radius of 1 or less, or a box of 1.5, 2.5 and so on. With `weigh_by_pixel` on no radius leaves a seam, but that neighbor gets 0.15 everywhere. Positions that aren't multiples of 1/256 of a pixel are rounded, by less than 1/256.

**Push no negative channel,** since even a tiny one loses the whole sample. A spectral renderer should push XYZ, or bring its colors into gamut first.

## Ending a render at its deadline
When your time runs out, call `declare_time_up()` and review once more. The call lowers `max_samples` to `min_samples` for good, so a pixel that has its minimum is settled, however noisy it is and whatever it holds. The review then closes tiles, rejects the samples that are still held, and finishes the tiles. A sample that's pushed between the call and the review is taken as usual, and may be a witness. If there's none, the final pixels are those that a preview showed.

**A deadline doesn't waive `min_samples`.** A pixel with fewer keeps its tile open, and that holds up its neighbors. So give the whole picture its minimum first, going by each pixel's `accepted`: with the defaults, fifteen samples of 1 and a held one of 100 leave a pixel one short. If the last work list isn't empty, trace the pixels that are still wanted, or take the unfinished tiles from a preview.

## When light is lost
A small or rare light, such as a star or a caustic, can be lost in three ways:
- No sample hits it while its tile is open or, if you follow the report, while its pixel is wanted. Raise `min_samples`.
- It has too few witnesses by `max_samples`. Raise that, or raise `threshold` above the light.
- It has too few witnesses when time is up. Raise `threshold` above the light.

**A whole area can go dark too,** if it's lit by rare paths. These figures are for 128 by 128 pixels, with `weigh_by_pixel` on and 16 samples a pass.
- Where 1 path in 3,000 gives 300 and the rest 0, tracing whole tiles kept about 60% of the light, and following the report about 10%. Following it with a `max_samples` of 4,096 kept 98%, but with a `threshold` above the light only 15%.
- Where 1 path in 100 gives 50, a deadline after one pass kept 22%. A `threshold` above the light kept 98%.

**The tally doesn't measure lost light,** since it knows nothing of the paths that were never traced. In the first case, the darker picture had a tenth as many uncorroborated samples.

## Speed and memory
With the defaults, a sample takes about 60 ns on one server core when batches go tile by tile, or 160 ns in a scene that's full of fireflies. A report takes about 40 ns a pixel. A film takes about 105 bytes a pixel, and 120 for each held sample. That's 0.9 GB at 4K, where a preview or a review of every tile takes about 0.5 s.

With `weigh_by_pixel` on, adding typically takes 1.4 times as long, and at most twice. A film takes about 360 bytes a pixel, or 3 GB at 4K, where making it, a preview or a full review takes about 1.5 s. It stays under 400 bytes unless tiles are 1 or 2 pixels wide, when it takes about 750 or 450. A wider filter than the default costs 32 bytes for each pixel that a sample can light, which makes about 870 bytes a pixel at a radius of 2.5, and 35 KB at 16.

**One true firefly can cost `max_samples`,** which by default is 64 times the minimum, for each of nine pixels if you follow the report, or else for its whole tile. That tile may be listed with a noise of 0. A firefly at a tile's edge also waits for witnesses in the next tile, which delays its own final tile and those within the filter's reach.

## What's proved
These hold for all settings and any series of calls, unless memory runs out. They cover the Stet library, and not the C++ class.

- **Counted once.** Accepted, held and rejected samples add up to the number pushed, and the reports add up to the tally's accepted and held samples. `add` rejects just the invalid, outside and late samples, and returns how many. It lets each other sample into its own tile exactly once.
- **No contamination.** An invalid sample is counted as such, and is never accepted, held or taken as a witness. A tile's light and noise only change when it accepts a sample. Every channel of a preview or a final tile is finite and not negative.
- **Enough samples.** Each pixel of a final tile has at least `min_samples` accepted, even after a deadline.
- **Final is final.** A finished tile's `final_tile` and `report` never change.
- **Tiles wait for their neighbors.** After a review, a tile is finished exactly when no tile within the filter's reach, itself included, is open or holds a sample. That reach covers `filter_radius`. Only a review finishes tiles, and it lists just those that it finished, once each and by rising number.
- **No lone fireflies.** Between calls, the accepted samples are just those that `add` has let in and that have their witnesses, in whichever tile, or need none. So which of those are accepted doesn't depend on when the reviews came.
- **Time for witnesses.** Until time is up, no tile closes while one of its pixels holds a sample and has fewer than `max_samples` accepted.
- **No early rejection.** A sample that lacks its witnesses stays held exactly as long as its pixel, or one of the eight around it, is in an open tile.
- **The work list.** A review lists a tile, once and with its area, exactly when one of its own pixels is unsettled. Its `shortfall`, which sums up those pixels, is never stale. A closed tile never reopens. If the list is empty, every tile is finished and nothing is held.
- **Reports.** `report` answers for every tile, and for no other number. It gives the tile's area, each pixel's true counts, and just the wanted pixels as wanted. Its noise is the one that a review would go by, and is infinite below two accepted samples.
- **Work is wanted.** Every unsettled pixel is wanted. Right after a review, a tile has a wanted pixel exactly when it's listed.
- **Deadlines.** `declare_time_up` changes no count, noise, light or held sample. It closes no tile, changes no closed one, and changes nothing the second time. From then on, just the pixels below `min_samples` are wanted, and a review lists just their tiles.
- **Settings.** `check_settings` refuses exactly the values that `Settings` can't hold, and gives any others back unchanged.
- **No overflow.** No index or sum goes out of range, short of 2^56 samples.

Two things are checked at run time, as a film is made: the settings, and that each of the filter's weights is from 0 to 1, which the proof of finite pixels relies on.

## What's only tested
- **No proof says which color a pixel gets,** so a black picture would meet them all. Tests check which pixels a sample lights, that tiles blend without a seam, that mirrored samples give a mirrored picture, that previews match final tiles, and all that `weigh_by_pixel` does. They also check that invalid samples and a deadline don't change the picture, and that if no sample is late, the timing of reviews only changes its rounding.
- **No proof says when a pixel is too noisy.** The rest of what settles a pixel is proved, but measuring its noise and comparing that with `noise_target` are only tested.
- Tests alone check the reason that's counted for a valid sample's rejection, the work list's order, the numbers in a `shortfall`, that the filter's reach is no wider than it needs to be, and the words of a refusal.

`stet prove --thorough` checks the proofs, and `stet test --thorough --scripts` runs the tests. Those use examples, generated batches and a slow model (tests/model.tests), which renders small pictures with every filter, both ways of weighing, tiles of up to 32 pixels, radii of up to 16, and deadlines in small tiles.

test/hosts.sh tests the C++ class with bad settings, four threads, a deadline, too little memory and a 4K frame. It checks the speed of `add`, that stars and a caustic keep their light, and that reviews leave no dark grid. It also runs the demo and the example above, both as they're written and with pixels that are hard to settle.
