# Notes

## Open questions
None.

## Rules that always hold
1. **Counted once.** Every sample that I push is counted exactly once, as accepted, held or rejected. The reports of all tiles add up to the tally's accepted and held samples.
2. **No contamination.** An invalid number never gets into a pixel.
3. **Enough samples.** No tile is finished before each of its pixels has the minimum sample count, even if time is up.
4. **Final is final.** A finished tile's pixels and its report never change.
5. **No seams.** A sample near a tile's edge lights the pixels on both sides, and a tile isn't finished while a neighbor could still light it.
6. **No lone fireflies.** An extremely bright sample stays out of the picture until others corroborate it, and goes in once they do.
7. **Time for witnesses.** Until time is up, no tile leaves the work list while one of its pixels holds a sample and is below `max_samples`.
8. **No early rejection.** A sample is only rejected as uncorroborated once no witness can arrive any more. So when none is late, the same samples give the same final picture, but for rounding, whenever the reviews came.
9. **No leaning.** With `weigh_by_pixel` on, a pixel's part in the picture doesn't depend on how many samples it got. Accepting each of its samples twice changes no color, but for rounding.
10. **Work is wanted.** Right after a review, a tile has a wanted pixel exactly when it is listed, and every unsettled pixel is wanted.
11. **A deadline changes no color.** With no sample pushed after I say that time is up, each final tile has just the pixels that a preview showed before.
12. **No light out of reach.** A sample always lights its own pixel. One whose position is a multiple of 1/256 of a pixel is weighed just where it is, and lights no other pixel whose center is the radius or more away along either axis.
13. **No favored side.** In a picture of whole tiles, mirroring centered samples mirrors the colors, but for rounding of sums.
14. **A refusal says why.** Its message names one bad setting as README.md's table does, says what that may be, and cites no source.

## Other rules
- A `max_samples` below `min_samples` is refused by a message that names both, even if it's also below 1.
- The minimum is for each pixel, and counts accepted samples. A pixel that only gets invalid ones keeps its tile on the work list, so a renderer needs its own limit. That has to be for each pixel, since a healthy render may take any number of passes. The demo and README.md's example give up on a wanted pixel, and name it, once none of its last 4 times `max_samples` samples was accepted or held.
- A noisy pixel is settled at `max_samples`.
- Once time is up, `min_samples` stands in for `max_samples` in the rules below, for good. So a pixel that has the minimum is settled, however noisy it is and whatever it holds, and isn't wanted even beside one that lacks it.
- A negative channel is invalid, however small.
- With `weigh_by_pixel` off, a renderer should spread its samples evenly within a tile. Uneven ones are taken, but a pixel leans toward a neighbor in its tile that has more.
- With it on, the colors are those that tiles of 1 pixel give with it off, but for rounding. It changes no count, noise, review or report.
- A report describes the film as it stands, and not as of the last review.
- A pixel is wanted exactly when its tile hasn't left the work list, it has fewer than `max_samples` accepted, and it or one of the eight around it, in whichever tile, is unsettled.
- Being wanted is only advice. A sample for an unwanted pixel is taken like any other, and a tile doesn't stay on the list for a pixel in another tile.
- Only `review` closes or finishes tiles, so a tile takes any number of samples between two reviews.
- A sample for a tile that has left the work list is rejected as late. It lights no neighbor, and corroborates nothing.
- A tile never returns to the work list, even if it then accepts a sample that it held.
- A held sample is rejected as uncorroborated by the first review whose work list has neither its own tile nor that of any of the eight pixels around it.
- After a review, a tile is finished exactly when no tile within the filter's reach, itself included, takes samples or holds one. An empty work list means that every tile is finished and nothing is held.
- The picture includes its top and left edges, and not the other two. A sample outside it is rejected, even if the filter would reach in. One that's both invalid and outside counts as invalid.
- Along each axis, a position that isn't a multiple of 1/256 of a pixel is weighed halfway between the two multiples around it.
- For its own pixel, a sample counts as at most 0.999999 of the radius away. That only matters on the pixel's top or left edge, with a radius of about 0.5.
- Along an edge, each tile counts by how much of the pixel's filter lies over it, however many samples it has. A tile with no sample that lights the pixel is left out. With `weigh_by_pixel` on, the same goes for each pixel.
- A held sample is accepted by the end of the batch that corroborates it, even if its tile has left the work list. Until then it counts toward neither its pixel's minimum nor its noise.
- A pixel that holds a sample and is below `max_samples` counts among its tile's unsettled pixels, with its accepted count and its usual noise.
- A witness may be accepted, held or since rejected as uncorroborated, and may be in another tile.
- A pixel with one sample has infinite noise, so it needs a second unless `max_samples` is 1 or `noise_target` is infinite.
- Tiles with equal noise are listed in the order of their numbers.
