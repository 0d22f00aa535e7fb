# Notes

## Open questions
- **The thresholds have never met a real X-ray.** SPEC.md gives no numbers for "clear weave", "minimum overlap" or "real variation". Ours are chosen on simulated cloth, and should be tried on a pair of paintings that's known to match.
- **Which image format do the curators have?** SPEC.md doesn't say. The program reads binary PGM, which any image tool can write without loss, and is told the resolution.

## Rules that must always hold
1. An area with no clear weave never counts for or against a match.
2. Two paintings never match on less than the minimum overlap of clear weave.
3. Two perfectly even canvases never match: both sides of a match have real bands of tighter and looser threads.
4. Turning an image a quarter turn exactly swaps its two integer spacing maps.
5. The spacing and tilt that are shown are those of the cloth, whatever the image's resolution.
6. Two pieces of one roll are found, at the right offset, however they're turned or flipped, and unrelated cloth isn't suggested.
7. A damaged image is refused with a message, and never crashes the program.
