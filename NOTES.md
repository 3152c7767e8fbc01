# Notes

## Open questions
SPEC.md is a short brief. These are the readings that the library follows until the owner says otherwise.

- **What becomes of a held sample that's never corroborated?** It's rejected when its tile stops taking samples, and doesn't keep the tile open. That can remove a real light. With the defaults, a star of brightness 100 that covers a tenth of a pixel is missing from 90% of renders, against 18% if nothing is held. The alternative is to keep sampling a tile that holds any, up to `max_samples`, which is 64 times the minimum.
- **Should a held sample at a tile's edge wait for the next tile?** It doesn't, though a witness could still arrive there. So a highlight that lies across an edge can lose one side, if a review comes between the two tiles' samples. The alternative is to hold it until the neighbors close, which would delay final tiles.
- **Is the minimum sample count for a tile, or for each of its pixels?** For each pixel, and only accepted samples count, so that a finished tile has no holes. A pixel that only ever gets invalid samples therefore keeps its tile on the work list and the eight around it unfinished, and a renderer needs its own limit on passes. The alternative is to give up on such a pixel, and finish its tile below the minimum.
- **Is a negative color an invalid number?** Yes, even -1e-9. A spectral renderer has to bring its colors into gamut before it pushes them, or a pixel may never finish. The alternative is to raise such a channel to 0.
- **May a renderer give a tile's pixels very different numbers of samples?** They're taken, but a pixel leans toward a neighbor in its tile that has more. A black pixel with 16 samples, beside white ones with 1,024, comes out as 0.92 and not 0.15. The alternative is to weigh each pixel separately, as a `tile_size` of 1 does, in about seven times the memory.
- **May a tile finish while it's still noisy?** Only if each noisy pixel has reached a maximum sample count that the caller sets.

## Rules that always hold
1. **Counted once.** Every sample that I push is counted exactly once, as accepted, held or rejected.
2. **No contamination.** An invalid number never gets into a pixel.
3. **Enough samples.** No tile is finished before each of its pixels has the minimum sample count.
4. **Final is final.** A finished tile never changes.
5. **No seams.** A sample near a tile's edge lights the pixels on both sides, and a tile isn't finished while a neighbor could still light it.
6. **No lone fireflies.** An extremely bright sample stays out of the picture until others corroborate it, and goes in once they do.

## Other rules
- Only `review` closes or finishes tiles, so a tile takes any number of samples between two reviews.
- A sample for a tile that has left the work list is rejected as late. It lights no neighbor, and corroborates nothing.
- The picture includes its top and left edges, and not the other two. A sample outside it is rejected, even if the filter would reach in. One that's both invalid and outside counts as invalid.
- Positions are rounded to 1/256 of a pixel for weighting.
- Along an edge, each tile counts by how much of the pixel's filter lies over it, however many samples it has. A tile with no sample that lights the pixel is left out.
- A held sample is accepted by the end of the batch that corroborates it. Until then it counts toward neither its pixel's minimum nor its noise.
- A witness may be accepted, held or since rejected as uncorroborated, and may be in another tile.
- A pixel with one sample has infinite noise, so it needs a second unless `max_samples` is 1 or `noise_target` is infinite.
- Tiles with equal noise are listed in the order of their numbers.
