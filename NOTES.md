# Notes

## Rules that always hold
1. **Counted once.** Every sample that I push is counted exactly once, as accepted, held or rejected. The reports of all tiles add up to the tally's accepted and held samples.
2. **No contamination.** An invalid number never gets into a pixel.
3. **Enough samples.** No tile is finished before each of its pixels has the minimum sample count, even if time is up.
4. **Final is final.** A finished tile's pixels and its report never change.
5. **No seams.** A sample near a tile's edge lights the pixels on both sides, and a tile isn't finished while a neighbor could still light it.
6. **No lone fireflies.** An extremely bright sample stays out of the picture until others corroborate it, and goes in once they do.
7. **Time for witnesses.** Until time is up, no tile closes while one of its pixels holds a sample and is below `max_samples`.
8. **No early rejection.** A sample is only rejected as uncorroborated once no witness can arrive any more. So when none is late, the same samples give the same final picture, but for rounding, whenever the reviews came.
9. **No leaning.** With `weigh_by_pixel` on, a pixel's part in the picture doesn't depend on how many samples it got. Accepting each of its samples twice changes no color, but for rounding.
10. **Work is wanted.** Right after a review, a tile has a wanted pixel exactly when it is listed, and every unsettled pixel is wanted.
11. **A deadline changes no color.** With no sample pushed after I say that time is up, each final tile has just the pixels that a preview showed before.
12. **No light out of reach.** A sample always lights its own pixel. One whose position is a multiple of 1/256 of a pixel is weighed just where it is, and lights no other pixel whose center is the radius or more away along either axis.
13. **No favored side.** In a picture of whole tiles, mirroring centered samples mirrors the colors, but for rounding of sums.
14. **A refusal says why.** Its message names one bad setting as README.md's table does, says what that may be, and cites no source.

## Other rules
- The picture includes its top and left edges, and not the other two. A sample outside it is rejected, even if the filter would reach in. One that's both invalid and outside counts as invalid.
- Along each axis, a position that isn't a multiple of 1/256 of a pixel is weighed halfway between the two multiples around it.
- For its own pixel, a sample counts as at most 0.999999 of the radius away. That only matters on the pixel's top or left edge, with a radius of about 0.5.
- Along an edge, each tile counts by how much of the pixel's filter lies over it, however many samples it has. A tile with no sample that lights the pixel is left out. With `weigh_by_pixel` on, the same goes for each pixel.
- Any sample that `add` let in may be a witness, whether it's accepted, held or since rejected as uncorroborated. A late sample is no witness, and lights no pixel.
- A pixel with one sample needs a second, unless `max_samples` is 1 or `noise_target` is infinite.
- In a tile's `shortfall`, a pixel that's unsettled because it holds a sample counts like any other, with its accepted samples and their noise.
- Tiles with equal noise are listed in the order of their numbers.
- A `max_samples` below `min_samples` is refused by a message that names both, even if it's also below 1.
- The demo and README.md's example give up on a wanted pixel, and name it, once none of its last 4 times `max_samples` samples was accepted or held.
