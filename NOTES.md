# Notes

## Rules that must always hold
1. An area with no clear weave never counts for or against a match.
2. Two paintings never match on less than the minimum overlap of clear weave.
3. Both sides of a match have real bands of tighter and looser threads, so no match rests on one seam alone, and even cloth matches nothing. That's for bars, seams and gaps within README.md's limits. A small piece that could be even cloth with one seam matches nothing either.
4. Turning an image a quarter turn exactly swaps its two integer spacing maps.
5. The spacing and tilt that are shown are those of the cloth, whatever the image's resolution, and however tightly it's woven.
6. Within README.md's limits, two pieces of one roll are found, at the right offset, however they're turned or flipped, and despite faint streaks or a tilt of up to 10°. Unrelated cloth isn't suggested.
7. A damaged image is refused with a message, and never crashes the program.
8. The program removes nothing but the running command's old pictures. An image that's being compared isn't one, whatever its name.
9. No roll holds an image twice, or two pieces that clash.
10. Each roll is connected by matches that `compare` lists, at exactly their offsets and flips. Every other match agrees or is reported as set aside.
11. A confirmed match is never set aside.

## Other rules

### Reading images
- An image under 1.25 cm either way is refused. So is a PGM with a header of over 1 MiB, or with anything after its pixels, such as a second image.
- A damaged ordinary file is refused by its header and size, and a pipe as soon as it has a bad header or runs past its last pixel. If several images are bad, the first is the one that's named.
- An image that changes while it's being read is read again, and is refused if it changes that time too.

### Maps
- Each cell of a map comes from a 1 cm window, and a bank of 416 stripe filters for each direction of thread.
- A map is centered on its image, has an even number of rows and columns, and stops about half a window short of each edge.
- A window is clear if its strongest stripes are at least half a gray level deep, and stand out from the filters around them and from the bank as a whole.
- Tightly woven cloth also shows stripes at multiples of its count. So the threads are the coarsest stripes that are two thirds as strong as the strongest, are within 0.15 to the centimeter of a whole fraction of them, lean the same way, and are three times as strong as the filters two counts away.
- A cell is faint if a quarter of its map's clear cells are over six times as strong. It's then dropped as streaks, unless it's ten times as strong as the counts around it, or shares a side with a clear cell that isn't faint.

### Profiles
- A profile follows the image's median tilt, and its distances are square to the threads. It's about 1 cm shorter than its image.
- A point needs four clear cells in a row, and is left out as misread if it's over 20% from the median of the points within 3 cm.
- A point that's next to two unclear ones in a row is partly hidden, so it's unclear too, in charts and comparisons alike. Those are left out once, after misread ones and after the margins are set. So a misread point counts toward a run of unclear ones, and a partly hidden one doesn't.
- A point's margin of error covers noise. Beside an unclear point it's at least half a thread to the centimeter, and a quarter at the next point.
- It's also at least a pixel to the centimeter, for ripple, in each even stretch, and in the whole profile if every other stretch is even but for one seam.
  - An unbroken stretch is even if its threads stray less than 0.25 mm from evenly spaced ones, or half that once single points that jump are leveled.
  - A seam is up to 4 cm of points and a quarter of its stretch, and starts before any 15 cm has strayed 0.25 mm. On each side of it, every 15 cm has to stray less than the pixels could explain: a pixel if the threads are nearly a whole number of pixels apart, half if every second one is, and otherwise a quarter. A side of 30 cm or more may stray 0.25 mm instead.

### Matches
- An overlap is counted in points of 2.5 mm, so cloth between two blanks can be counted as up to about 2.5 mm longer than it is, or 4 mm shorter. Bands are only judged inside it.
- The 3 cm that are left out for a seam are 12 clear points in a row. The parts before and after them are each taken relative to their own mean, and in each image one of them has to vary by 1% beyond its margin of error.
- A pair of images is listed once for each direction and flip in which it matches. "Reversed" doesn't say whether the cloth was turned or flipped over.
- A file that's named twice is two images, so it matches itself, and has two rows on one roll.

### Rolls
- A piece is one image's profile in one direction, and starts alone. A match between two groups joins them at its offset and flip, unless it's set aside, and then it's never retried. A group of two or more pieces is a roll.
- A match inside a group agrees if it has the layout's flip, and its offset is at most 2 cm off.
- Two pieces clash if they share at least twice the minimum overlap of clear weave, both have real bands there, and they don't correlate at 0.5, as laid or at any offset up to 1 cm away. Each of those correlations is over whatever is clear in both at that offset. Thread counts play no part.
- The pair that's named for a clash is the one with the earliest first image, and then the earliest second.
- A match that disagrees names the roll that its pieces end up on. One that was set aside between two groups keeps its reason and isn't counted, even if another match joins them later.
- A roll's earliest image on the command line is never reversed. Its heading counts the matches that joined or agreed. After the rolls come the matches that were set aside, and a line for each image that's on two rolls or none.
- Rolls of one size are ordered by the lowest-numbered match that joined them, confirmed or not. A match that only agrees plays no part.
- Confirmed matches are laid in order of number, and every match keeps its number and score. A confirmed match that agrees with those before it is counted, but isn't a join, so it can lie up to 2 cm off.
- If a confirmed match joined a roll, its heading names the weakest unconfirmed join, or says that all its joins are confirmed.
- A refusal of `--confirm` says which match doesn't fit those with lower numbers, and why.

### Output
- A refused run prints no report, and saves and removes nothing. If the reader of its output has gone, the program stops quietly with 141.
- A chart's bars end about 5% from the mean, and a picture's colors end 6% or 3° from the median. Each cell is 4 pixels square.
- `map` names its files `vertical-spacing`, `vertical-tilt`, `horizontal-spacing` and `horizontal-tilt`, by the way that the threads run. A picture of a match or a roll has its maps one above another.
- An old picture is an ordinary file whose number has no leading zero. Links and folders stay.
- `samples` never replaces a file.
- `--out` saves several files at once, so if one can't be saved, any of the others may have been. No old picture is removed then. The first removal that fails ends the run, with no report.
