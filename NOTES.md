# Notes

## Open questions
SPEC.md is a short brief. These are the readings that the library follows until the owner says otherwise.

- **Is the minimum sample count for a tile, or for each of its pixels?** For each pixel, and only accepted samples count, so that a finished tile has no holes. A pixel that only ever gets invalid samples therefore keeps its tile on the work list, and a renderer needs its own limit on passes.
- **Is a negative color an invalid number?** Yes. A spectral renderer has to bring its colors into gamut before it pushes them.
- **What becomes of a held sample that's never corroborated?** It's rejected when its tile stops taking samples, and doesn't keep the tile open. That loses a little light, as any removal of outliers does.
- **May a tile finish while it's still noisy?** Only if each noisy pixel has reached a maximum sample count that the caller sets.

## Rules that always hold
1. **Counted once.** Every sample that I push is counted exactly once, as accepted, held or rejected.
2. **No contamination.** An invalid number never gets into a pixel.
3. **Enough samples.** No tile is finished before each of its pixels has the minimum sample count.
4. **Final is final.** A finished tile never changes.
5. **No seams.** A sample near a tile's edge lights the pixels on both sides, and a tile isn't finished while a neighbor could still light it.
6. **No lone fireflies.** An extremely bright sample stays out of the picture until others corroborate it, and goes in once they do.

## Other rules
- Only `review` closes or finishes tiles, so a tile takes any number of samples between two reviews.
- A sample for a tile that has left the work list is rejected as late. It lights no neighbor, and corroborates nothing.
- The picture includes its top and left edges, and not the other two. A sample outside it is rejected, even if the filter would reach in. One that's both invalid and outside counts as invalid.
- Positions are rounded to 1/256 of a pixel for weighting.
- Along an edge, each tile counts by how much of the pixel's filter lies over it, however many samples it has. A tile with no sample that lights the pixel is left out.
- A held sample is accepted by the end of the batch that corroborates it. Until then it counts toward neither its pixel's minimum nor its noise.
- A witness may be accepted, held or since rejected as uncorroborated, and may be in another tile.
- A pixel with one sample has infinite noise, so it needs a second unless `max_samples` is 1.
- Tiles with equal noise are listed in the order of their numbers.
