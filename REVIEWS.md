# Reviews

## 2027-01-08, of 9563656
**No bug found.** All of this was tried from C++, on the library as README.md builds it.

- 30,000 random series of calls on small pictures, against a new model written from README.md and NOTES.md. They mixed every filter, both ways of weighing, deadlines, ties, the largest and smallest floats, and invalid, outside and late samples. Every tally, review, report and color agreed.
- Bad and extreme settings, 13,000 pairs of a filter and a radius at the edge of a weight, 675 memory limits, and hosts that flush denormals, round another way or trap on NaNs.
- Eight threads adding, reviewing, reading and saying that time is up, and 300 films in a row without a leak.
- Times and memory at 8K, on pictures of 2^20 by 1, with tiles of 1 and of 2^20, a radius of 16, 255 witnesses and ever brighter samples. Nothing was out of line with README.md.

### For the owner to decide
README.md or NOTES.md names each of these, so none counts as a bug. The worst is first.

1. **Pushing `min_samples` into every pixel isn't enough for a deadline to end a render.** A held sample doesn't count toward the minimum. With the defaults and a picture of 1 by 1, push fifteen samples of 1 and one of 100, say that time is up, and review: the tile is still listed, and the sample still held. On the demo's scene, with `weigh_by_pixel` on and 16 samples in every pixel, 49 such pixels left 81 of the 135 tiles unfinished. With 17, all finished. This bears on the open question in NOTES.md. Should a held sample count toward the minimum once time is up?
2. **An early deadline darkens a whole area that's lit by rare paths,** and not just a star or a caustic. Take 128 by 128 with `weigh_by_pixel` on, where 1 path in 100 gives 50 and the rest 0, and trace 16 samples a pass in each wanted pixel. A deadline after 1, 2 or 4 passes kept 25%, 51% or 82% of the light. With 1 path in 500 giving 250, it kept 0%, 1% or 6%. With no deadline it kept all. The only sign is the tally's count of uncorroborated samples. Should the tally or a report say how much light was rejected?
3. **Following the report with the default settings shifts edges, with no warning.** In a picture of 2 by 1, a black pixel with 16 samples beside a white one with 1,024 comes out at 0.93. With `weigh_by_pixel` on, it's 0.18. Should that be the default?
4. **A tiny negative channel loses the whole sample.** Sixteen samples of 1 and sixteen of (-1e-7, 5, 5) in one pixel give a final green of 1, where clamping would give 3. The tally does count them as invalid.

### What's called proved
- In a scratch copy, all 218 claims were still proved when pixels settled at 100 times `noise_target`, and when every preview and final tile was black. README.md now says both gaps plainly.
- The generated film.h lists the eight `every method` claims, such as "Final is final", as "not proved". That seems to be a slip of the toolchain's: `stet prove` proves them for each method, and refused a change that broke one.
