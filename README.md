# threadcount
Maps the spacing and tilt of the threads in X-rays of paintings, and suggests which canvases may have been cut from the same roll. Handwoven cloth has bands of tighter and looser threads along its length, so two pieces of one roll show the same bands.

## Trying it
    stet build -o tmp/threadcount
    cd tmp
    ./threadcount samples --out .      # saves four simulated X-rays
    ./threadcount map harbor.pgm --dpi 300 --out maps
    ./threadcount compare harbor.pgm portrait.pgm tulips.pgm copy.pgm --dpi 300 --out matches
    ./threadcount rolls harbor.pgm portrait.pgm tulips.pgm copy.pgm --dpi 300 --out rolls

After a table of thread counts, `compare` prints:

    Match 1: harbor.pgm and portrait.pgm may be from one roll.
    Score 12.1, from a correlation of 1.00 over 19 cm of clear weave.
    The middle of portrait.pgm lies 6 cm to the right of the middle of harbor.pgm.
    harbor.pgm    vertical            ██▇▆▇▇▆▅▅▅▅▂▁▂▃▂▁▂▄▆██▇▆▆▆▃▁▂▄▆██▇▆▃▁▃▄▄▂▂▁▁▃▄▃▂▂▂▁▁▁▃▃▂▂▃
    portrait.pgm  vertical, reversed                      ██▇▇▆▆▃▁▂▅▆███▇▄▂▃▄▄▃▂▁▁▃▄▃▂▂▂▂▁▂▃▄▃▂▄▅▅▄▄

    Taller bars are looser threads, and dots have no clear weave.

    No match for tulips.pgm: no other image shares enough of its bands.
    No match for copy.pgm: too even to match anything.

## Using it
An image is a binary PGM of 8 or 16 bits, which most image editors can export. Its threads have to be 5 to 30 to the centimeter, and within about 10° of its edges. Any bars that hide the cloth, such as a stretcher's or a cradle's, have to be at least 7 mm wide, and come more than 1.5 cm apart. A piped image has to fit in memory. `--dpi` is an image's pixels per inch of canvas, from 200 to 2400. For images with different resolutions, give `--dpi` once for each, in order.

`map` slides a 1 cm window over the image in steps of 2.5 mm, with a bank of 416 stripe filters for each direction of thread. With `--out`, it saves four maps, each as a CSV table and a PNG: `vertical-spacing`, `vertical-tilt`, `horizontal-spacing` and `horizontal-tilt`. The direction is the way that the threads run. Spacing is in micrometers, and tilt in hundredths of a degree clockwise. Red is looser or more clockwise than the image's median, and blue the opposite. A cell with no clear weave is empty in a table, and dark gray in a picture.

`compare` reduces each map to a profile across its threads. Every distance is measured square to the threads, so a tilt doesn't change it. A point that's next to two or more unclear ones in a row is partly hidden, so it's unclear too, in charts and comparisons alike. `compare` tries every pair of images in both directions, flipped and not, at every offset. Profiles are only slid, so a long piece that has stretched or narrowed by 2 cm or so can be missed. With `--out`, it saves each match as `match-N.png`, with one map above the other. A match needs all of these:
- 10 cm where both have a clear weave (`--min-overlap`)
- spacing that varies by at least 1% in both, beyond its margin of error, even without the tightest and loosest fifths
- thread counts within 5% of each other, and a correlation of at least 0.7
- a correlation of at least 0.5 without any 3 cm (12 points in a row) of that clear weave, so that one seam isn't enough. The parts before and after the gap are each taken relative to their own mean, and in each image one of them has to vary by 1%, beyond its margin of error. So nothing under 3.75 cm can match, whatever `--min-overlap` is
- a score of 5 (`--min-score`). That's about how many standard deviations the correlation is above chance. In simulations with bands up to 2 cm wide, fewer than one unrelated pair in a hundred reached it. With 4 cm bands, at least one or two in a hundred did. So a match is a lead to follow up, and a large collection may have some false ones.

Once `compare --out` has saved its pictures, it removes those that an earlier run left: each ordinary file in that folder named `match-N.png`, where N is above this run's number of matches and has no leading zero. So rename a picture to keep it. Links and folders stay, and a refused run removes nothing.

If a direction has some clear cells, but under a quarter of its map, each command ends with a caution that its count may be wrong.

The exit code is 0 with or without a match or a caution, 2 for a bad option or image, and 3 if output couldn't be written or an old picture couldn't be removed. If the reader of its output has gone, it stops quietly with 141.

## Limits
An image can't always settle whether stripes are threads, or how many. None of these gets a caution of its own.
- The range of 5 to 30 threads to the centimeter applies to every band. Threads that are out of range, diagonal cloth and a noiseless gradient can get a wrong count.
- Tightly woven cloth also shows stripes at multiples of its count. So the threads are taken to be the coarsest regular stripes that go a whole number of times into the strongest, and are at least two thirds as strong. Threads that are thick and thin by turns can be counted in pairs, if that pattern is over half as deep as they are.
- Stripes that are under a sixth as strong as the image's cloth are taken for a scanner's streaks, unless they're very regular. So faint, irregular cloth behind a bar can be left out. Stronger streaks can still pass for weave, and so can any in an image that shows almost no cloth running their way.
- A lining, an X-ray grid, or threads that lie in pairs can give a wrong count, or make or lose a match.
- A cradle can lose a match whose bands are gentle.
- Pull from evenly spaced tacks, or edges that tighten alike, can pass for bands.
- A piece under about 20 cm wide, with gentle bands, can be taken for even cloth with a seam. Even cloth can still pass for banded if it has two seams, or one that's over 2 cm wide in an overlap under 20 cm.
- Sharp threads that are nearly a whole number of pixels apart make a moiré, which can leave them unclear or lose a match. If their gaps can fall between the pixels altogether, as when an image is shrunk without averaging, it can even pass for bands. So scan those more finely. With very narrow gaps, threads under 5.5 to the centimeter can be unclear too.

## Sorting a collection into rolls
`rolls` pieces `compare`'s matches together, and has the same options, refusals and exit codes, as well as `--confirm`. It prints each roll like this, with the largest first:

    Roll 1: 3 images across 15 cm, from 2 matches. Its weakest join is match 2, scoring 8.2.
    a.pgm  vertical            0 to 11 cm  ▃▄▄▅▅▆▆▄▁▁▁▁▁▄▅▅▅▅▆▇▇▇▆▆▅▄▃▃▃▅██▇▄▃▂▂▁▁▁▁▃▄▄
    b.pgm  vertical, reversed  5 to 14 cm                      ▇▇▆▆▅▄▃▃▃▅██▇▄▃▂▂▁▁▁▁▃▄▄▄▄▃▃▃▃▃▄▄▄▅▅
    c.pgm  horizontal          8 to 15 cm                                  █▅▃▃▂▂▁▁▂▃▄▄▄▄▄▃▃▃▄▄▄▅▅▅▆▆▇▇

**One false match at their edges can still join two rolls, so the weakest join deserves a look.** `compare` shows it under the same number, given the same images and options.

A piece is one image's profile in one direction, and starts alone. The matches are taken in `compare`'s order, with any confirmed ones first:
- A match between two groups joins them at its offset and flip. It's set aside instead if that would put both of an image's pieces together, or if two pieces would clash.
- Two pieces clash if they share at least twice the minimum overlap of clear weave, both have real bands there, and they don't correlate at 0.5, as laid or at any offset up to 1 cm away.
- A match inside a group agrees if it has the layout's flip, and its offset is at most 2 cm off. Otherwise it's set aside.

A match that's set aside is never retried. A group of two or more pieces is a roll, and its earliest image on the command line is never reversed. Its heading counts the matches that joined or agreed. Each row gives the ends of a profile, which is about 1 cm shorter than its image. After the rolls come the matches that were set aside, and a line for each image that's on two rolls or none.

With `--out`, each roll is saved as `roll-N.png`, with its maps one above another. Old `roll-N.png` files are then removed by the same rules as `compare`'s pictures. Neither command touches the other's.

### Confirming a match
Once you've checked a match against the paintings, give its number to `rolls` as `--confirm N`. That's its number in `compare`, for the same images and options. Repeat the option for several matches, in any order.

    ./threadcount rolls a.pgm b.pgm c.pgm --dpi 300 --confirm 2

Confirmed matches are laid first, in order of number, and are never set aside. The others follow by the usual rules, so they're the ones that give way. Every match keeps its number and score. If a confirmed match joined a roll, its heading ends with one of these:

    Its weakest unconfirmed join is match 1, scoring 10.2.
    All its joins are confirmed.

The run is refused with exit code 2 if N isn't a match's number. It's also refused if a confirmed match doesn't fit those with lower numbers, because it disagrees with them, would lay an image on one roll twice, or would make two pieces clash. The message says which match, and why. A refused run prints no report, and saves and removes nothing.

## Speed
These are typical times with `--out`, on four cores with AVX-512, for files that the system has cached. With only AVX2, they're a little over twice as long.

| Command | Images | Time | Memory |
|-|-|-|-|
| `map` | 92 x 73 cm, at 600 dpi and 16 bits | 0.13 s | 34 MB |
| `compare` | 8 paintings, at 600 dpi and 16 bits | 0.65 s | 40 MB |
| `compare` | 40 paintings, at 300 dpi and 8 bits | 1.0 s | 43 MB |

`rolls` takes about as long as `compare`. Cloth that slowly loosens correlates at nearly every offset, so it takes longer: about 6 s for 100 strips that are 2 m wide, where others take 1.5 s. If `--min-score` is so low that they all match, it takes minutes.

Images are read a few rows at a time, and each core needs about 6 MB at 600 dpi. A pipe is read whole, so it also needs its own size in memory. A window only runs the filters that could change its answer, so very noisy or tilted cloth takes about half as long again.

## What's proved
`stet prove` checks all of this. The rules that the claims use are mostly in src/match_rules.stet, src/roll_rules.stet, src/peak_rules.stet and the end of src/profile.stet.

Two gaps apply throughout. It isn't proved that a map shows the cloth's true spacing, or that the right cells are called clear, so a misread image can still give a false match or lose a true one. And the proofs stop at the matches and rolls that are worked out. Printing and drawing them is only tested.

**From an image to its maps**
- No file can crash the reading of its header, or the reading and measuring of its pixels. That leaves out running out of memory, and one check at run time, that a cell's spacing and tilt are in range. Sharing an ordinary file among the cores, and joining their results, is only tested.
- A header is only accepted if its pixels fill the rest of the file exactly. That a good image is accepted is only tested.
- The windows lie inside the image, and in the same places when it's seen from the other end.
- Skipping filters for speed can't change whether a window is clear by itself, which stripes it finds, or how many of them it gives each thread. That assumes that no skipped filter is stronger than the limit that's worked out for it, which is only tested. Which cells are then dropped as streaks is only tested too.

**From a map to its profile**
- A map is first straightened, so that its columns follow the threads. That only slides each row, and narrows them all evenly by skipping cells. How far they slide and narrow is only tested.
- Each point of a profile is the median of the clear cells in one column, and needs four of them in a row. Unclear cells don't move it.
- A point that's next to two unclear ones in a row is dropped as partly hidden, which changes no other point.
- The only other points that are dropped are misread ones, and each is over 20% from another within 3 cm. That misread points are caught is only tested.
- If a map's clear spacings are all less than 1% apart, so are its profile's.

**From profiles to matches**
- A match is judged at exactly the places where both profiles are clear. There it meets each of the five conditions under "Using it". The formula for the score is only tested.
- If two canvases meet those conditions at any offset, in any direction or flip, then that direction and flip is listed, at an offset with the best score. The best match is first.
- A canvas whose profiles each vary by less than 1% matches nothing. That even cloth is measured as even is only tested.
- A canvas is only judged too even, or short of clear weave, if no other canvas could match it at the minimum overlap. That it gets the right one of those reasons, whenever it should, is only tested.

**From matches to rolls**
- No roll holds an image twice, or two pieces that clash. A file that's named twice counts as two images.
- Each roll is connected by the matches that joined it, at exactly their offsets and flips. No roll is left out.
- A match that's said to agree or disagree with a roll has both its pieces on that roll, and does agree or disagree with where they end up.
- Every other match is set aside, for an image twice or a clash. That this reason is true, and names the earliest image or pair, is only tested.
- A confirmed match is never set aside. That's checked on every run, and it's proved that there's no report or picture unless each one exists, and joins a roll or agrees with it. One that agrees can lie up to 2 cm off. That confirmed matches are laid first, and that a run is only refused when it should be, is only tested.

**Removing files**
- Apart from saving output, only `compare` and `rolls` change any file, and only after saving their pictures. Which files they then remove, and that a failed save stops them, is only tested. Saving a map or picture replaces any file of the same name.

## What's only tested
All of this is tested on simulated cloth. The thresholds were chosen on it too, and nothing has been tried on a real X-ray.
- A quarter turn exactly swaps the two spacing maps, and the two tilt maps. That's tried from 200 to 2400 dpi, and through the built program on files of several tiles.
- The limit on the filters that aren't run holds, despite rounding. Its worst case is worked out for every size of window, by an argument that the prover hasn't checked. It's also tried on images from 200 to 2400 dpi.
- Every cell is exactly that of a plain version, which runs all the filters, however the image is shared among the cores. Clean, even cloth is measured to about 0.1% and 0.05°.
- A cell's spacing and tilt are in range, even for the flattest peaks.
- A damaged file or pipe is refused with a message, without being read much past where its header says that it ends. One that's replaced while it's being read isn't mixed with the new one.
- Tightly woven cloth, and threads of uneven thickness, get their own count.
- Blanks, noise, edges, thick paint and faint streaks are marked as unclear, and regular cloth that shows through a bar isn't. Beside a blank, a profile's last point has some cloth in the 2.5 mm that it counts for.
- An X-ray of even cloth gives a profile that matches nothing, even if it's noisy, its threads are sharp, it has a seam, or wide bars hide some of it. That rests on the margins of error, and when those are widened is only tested. Bars can still pass for bands if they're under 7 mm wide, or come every 1.5 cm or less.
- Pieces of one roll are found at the right offset, however they're turned, and even if they're 6 m wide and tilted by 10°. Unrelated ones aren't, even if each has a seam.
- The quick ceiling on a score, which rules out cloth that only shares a drift, doesn't lower the score of any that could match.
- Every piece's place and every match's verdict are those of a slow model, on drawn collections with false matches, and with or without confirmed ones. Any one match can be confirmed. Rolls and their rows are in order, and their headings count and name the right matches.
- Each image gets its own name and `--dpi`, and the reports, cautions, tables and pictures say what was measured.

Outside the reading and measuring of a file, indexes and arithmetic that the compiler can't prove safe are checked at run time.
