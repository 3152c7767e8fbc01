# Reviews

## 2027-01-08, of 9563656
**No bug found.** All of this was tried from C++, on the library as README.md builds it.

- 30,000 random series of calls on small pictures, against a new model written from README.md and NOTES.md. They mixed every filter, both ways of weighing, deadlines, ties, the largest and smallest floats, and invalid, outside and late samples. Every tally, review, report and color agreed.
- Bad and extreme settings, 13,000 pairs of a filter and a radius at the edge of a weight, 675 memory limits, and hosts that flush denormals, round another way or trap on NaNs.
- Eight threads adding, reviewing, reading and saying that time is up, and 300 films in a row without a leak.
- Times and memory at 8K, on pictures of 2^20 by 1, with tiles of 1 and of 2^20, a radius of 16, 255 witnesses and ever brighter samples. Nothing was out of line with README.md.

### For the owner to decide
README.md or NOTES.md names each of these, so none counts as a bug. The worst is first.

1. **Pushing `min_samples` into every pixel isn't enough for a deadline to end a render.** A held sample doesn't count toward the minimum. With the defaults and a picture of 1 by 1, push fifteen samples of 1 and one of 100, say that time is up, and review: the tile is still listed, and the sample still held. On the demo's scene, with `weigh_by_pixel` on and 16 samples in every pixel, 49 such pixels left 81 of the 135 tiles unfinished. With 17, all finished. This bears on the open question in NOTES.md. Should a held sample count toward the minimum once time is up?
2. **An early deadline darkens a whole area that's lit by rare paths,** and not just a star or a caustic. Take 128 by 128 with `weigh_by_pixel` on, where 1 path in 100 gives 50 and the rest 0, and trace 16 samples a pass in each wanted pixel. A deadline after 1, 2 or 4 passes kept 25%, 51% or 82% of the light. With 1 path in 500 giving 250, it kept 0%, 1% or 6%. With no deadline it kept all. The only sign is the tally's count of uncorroborated samples. Should the tally or a report say how much light was rejected?
3. **Following the report with the default settings shifts edges, with no warning.** In a picture of 2 by 1, a black pixel with 16 samples beside a white one with 1,024 comes out at 0.93. With `weigh_by_pixel` on, it's 0.18. Should that be the default?
4. **A tiny negative channel loses the whole sample.** Sixteen samples of 1 and sixteen of (-1e-7, 5, 5) in one pixel give a final green of 1, where clamping would give 3. The tally does count them as invalid.

### What's called proved
- In a scratch copy, all 218 claims were still proved when pixels settled at 100 times `noise_target`, and when every preview and final tile was black. README.md now says both gaps plainly.
- The generated film.h lists the eight `every method` claims, such as "Final is final", as "not proved". That seems to be a slip of the toolchain's: `stet prove` proves them for each method, and refused a change that broke one.

## 2027-01-08, of 2faca9e
**One bug found.** This review looked where the one above didn't. All of it was tried from C++, on the library as README.md builds it.

- Final pixels against exact filter sums, with no rounding of positions: every filter, five radii, both ways of weighing, and samples that are centered, on a grid, stratified or random.
- 3,000 small pictures of random samples, each mirrored, transposed, shuffled and dimmed. All agreed, but for rounding.
- Whole renders of scenes with a known mean, tracing whole tiles or just the wanted pixels, and a line thinner than a pixel.
- The library inside a host: two plugins loaded and unloaded 100 times, fibers with 16 KB of stack, a fork, static constructors and destructors, a film handed from thread to thread, C++20 and 23, `-ffast-math`, LTO, sanitizers and Valgrind. Each gave the same picture, and 2 million reviews under a memory limit leaked nothing.
- The time of a review while many tiles wait, and the demo, whose picture is the same on one core and on four.

### Bug: with a whole-number radius, a sample at a pixel's center lights a pixel out of its reach, on one side only
This leaves a seam along the tile grid, or shifts the whole picture right and down. It takes a renderer that doesn't jitter its samples, as in TICKET.md's cases, and a filter such as the common tent of radius 1. The default radius doesn't show it.

**Input.** Take `default_settings(64, 1)`, with `filter = film_Filter_tent` and `filter_radius = 1`. Push 16 samples at the center of each pixel, (x + 0.5, 0.5). They're 1 in pixel 31 and 0 in all the others. Review, and read the two final tiles.

**Right answer.** Pixel 31 is 1, and the rest are 0. `filter_radius` is documented in film.stet and film.h as "A sample lights the pixels whose centers are nearer than this", and a tent's weight at its radius is 0. NOTES.md lets a position be rounded to 1/256 of a pixel, but 0.5 needs no rounding, and that much would only be worth 0.004. The input is also the same on both sides of the pixel, and the answer shouldn't jump at a tile's edge (rule 5, "No seams").

**What it did.** Pixel 32 came out at 0.125, which is about 99 of 255 on a screen, where it should be black. The numbers are the same with 1,024 samples a pixel. In each row below, the right answer is 0, 1, 0.

| Filter, of radius 1 | `weigh_by_pixel` | White pixel | The one before | Itself | The one after |
|-|-|-|-|-|-|
| tent | off | 15, inside a tile | 0 | 0.998 | 0.002 |
| tent | off | 31, the last of a tile | 0 | 0.998 | **0.125** |
| tent | off | 32, the first of a tile | 0 | **0.875** | 0.002 |
| tent | on | 15, 31 or 32 | 0 | **0.857** | **0.143** |
| box | off | 15 | 0 | **0.5** | **0.5** |
| box | off | 31 | 0 | **0.5** | **0.25** |
| box | off | 32 | 0 | **0.75** | **0.5** |
| box | on | 15, 31 or 32 | 0 | **0.667** | **0.333** |

On a checkerboard of 64 by 64 with `weigh_by_pixel` off, the tent is out by up to 0.22 at tile edges, and by 0.004 elsewhere. The gaussian is out by 0.11 there, and Blackman-Harris by 0.07. A radius of 2 does the same more faintly: with `weigh_by_pixel` on, a tent gives 0.032 two pixels after the white one, and 0 two before it.

### For the owner to decide
README.md or NOTES.md gives the rule behind each of these, so neither counts as a bug. The worst is first.

1. **Following the report loses far more of a rare light than tracing whole tiles does, even with no deadline.** Take 128 by 128 with `weigh_by_pixel` on, where 1 path in 3,000 gives 300 and the rest 0, and trace 16 samples a pass. Tracing whole tiles kept about 59% of the light, and tracing the wanted pixels kept 9%. The darker picture also looks healthier in the tally, with about 220 uncorroborated samples against 2,300. At 1 path in 1,000, both kept nearly all. README.md says this can happen to a small or rare light, but not that a whole area can go dark. Should it?
2. **Samples at pixel centers also leave a faint seam with the default settings.** Use the bug's input with the default filter and radius. A white pixel gives its neighbor 0.10 inside a tile, and 0.15 across a tile's edge, however many samples there are. With `weigh_by_pixel` on there's no seam, but it's 0.15 everywhere, so that setting blurs even an evenly sampled picture. This follows from NOTES.md's rule on edges. Should README.md tell a renderer to jitter its samples over the whole pixel?

## Since those reviews
The bug is fixed, and the owner has answered every question above. `weigh_by_pixel` stays off by default, a negative channel stays invalid, and a held sample doesn't count toward the minimum. README.md gives the other limits.
