# threadcount
Maps the spacing and tilt of the threads in X-rays of paintings, and suggests which canvases may have been cut from the same roll. Handwoven cloth has bands of tighter and looser threads along its length, so two pieces of one roll show the same bands.

## Trying it
    stet build -o tmp/threadcount
    cd tmp
    ./threadcount samples --out .      # saves four simulated X-rays
    ./threadcount map harbor.pgm --dpi 300 --out maps
    ./threadcount compare harbor.pgm portrait.pgm tulips.pgm copy.pgm --dpi 300 --out matches

After a table of thread counts, `compare` prints:

    Match 1: harbor.pgm and portrait.pgm may be from one roll.
    Score 12.1, from a correlation of 1.00 over 19 cm of clear weave.
    The middle of portrait.pgm lies 6 cm to the right of the middle of harbor.pgm.
    harbor.pgm    vertical            ██▇▆▇▇▆▅▅▅▅▂▁▂▃▂▁▂▄▆██▇▆▆▆▃▁▂▄▆██▇▆▃▁▃▄▄▂▂▁▁▃▄▃▂▂▂▁▁▁▃▃▂▂▃
    portrait.pgm  vertical, reversed                      ██▇▇▆▆▃▁▂▅▆███▇▄▂▃▄▄▃▂▁▁▃▄▃▂▂▂▂▁▂▃▄▃▂▄▅▅▄▄

    Taller bars are looser threads, and dots have no clear weave.

    No match for tulips.pgm: no other image shares enough of its bands.
    No match for copy.pgm: too even to match anything.

## Using it
An image is a binary PGM of 8 or 16 bits, which most image editors can export. Its threads have to be 5 to 30 to the centimeter, and within about 10° of its edges. `--dpi` is its pixels per inch of canvas, from 200 to 2400. For images with different resolutions, give `--dpi` once for each, in order.

`map` slides a 1 cm window over the image in steps of 2.5 mm, with a bank of 416 stripe filters for each direction of thread. With `--out`, it saves four maps, each as a CSV table and a PNG: `vertical-spacing`, `vertical-tilt`, `horizontal-spacing` and `horizontal-tilt`. The direction is the way that the threads run. Spacing is in micrometers, and tilt in hundredths of a degree clockwise. Red is looser or more clockwise than the image's median, and blue the opposite. A cell with no clear weave is empty in a table, and dark gray in a picture.

`compare` reduces each map to a profile across its threads. It tries every pair of images in both directions, flipped and not, at every offset. With `--out`, it saves each match as `match-N.png`, with one map above the other. A match needs all of these:
- 10 cm where both have a clear weave (`--min-overlap`)
- spacing that varies by at least 1% in both, beyond what noise or one seam would explain
- thread counts within 5% of each other, and a correlation of at least 0.7
- a score of 5 (`--min-score`). That's about how many standard deviations the correlation is above chance. Fewer than one unrelated pair in a hundred reached it in simulations, so a match is a lead to follow up, and a large collection may have some false ones.

The exit code is 0 with or without a match, 2 for a bad option or image, and 3 if output couldn't be written.

## Speed
These are typical times with `--out`, on four cores with AVX-512, for files that the system has cached. With only AVX2, they're a little over twice as long.

| Command | Images | Time | Memory |
|-|-|-|-|
| `map` | 92 x 73 cm, at 600 dpi and 16 bits | 0.13 s | 29 MB |
| `compare` | 8 paintings, at 600 dpi and 16 bits | 0.65 s | 35 MB |
| `compare` | 40 paintings, at 300 dpi and 8 bits | 1.0 s | 38 MB |

Images are read a few rows at a time, and each core needs about 6 MB at 600 dpi. A pipe is read whole, so it also needs its own size in memory. A window only runs the filters that could change its answer, so very noisy or tilted cloth takes about half as long again.

## What's proved
- A match compares two profiles at exactly the places where both are clear, and has at least the minimum overlap of those places. Choosing which offsets to try is only tested.
- A profile whose spacings are all less than 1% apart matches nothing.
- The windows lie inside the image, and in the same places when it's seen from the other end.
- No file can crash the reader of PGM headers, and it only accepts a header whose pixels fill the rest of the file exactly. Reading those pixels is only tested.

## What's only tested
All of this is tested on simulated cloth. It hasn't been tried on a real X-ray.
- A quarter turn exactly swaps the two spacing maps, and the two tilt maps.
- Every cell is exactly that of a plain version, which runs all the filters, however the image is shared among the cores. Clean, even cloth is measured to about 0.1% and 0.05°.
- The quick first look at two profiles never rules out an offset that matches.
- A file that's replaced while it's being read isn't mixed with the new one.
- Blanks, noise, edges and thick paint are marked as unclear, and unclear cells don't move a profile.
- An X-ray of even cloth gives a profile that matches nothing, even if it's noisy.
- Pieces of one roll are found at the right offset, however they're turned, and unrelated ones aren't.
- The reports, tables and pictures say what was measured.

Outside the reader of PGM headers, indexes and arithmetic that the compiler can't prove safe are checked at run time.
