# threadcount
threadcount maps the threads in X-rays of paintings, and suggests which canvases may have been cut from the same roll. Handwoven cloth has bands of tighter and looser threads along its length, so two pieces of one roll show the same bands. The program has only been tried on simulated cloth, and never on a real X-ray.

## Comparing paintings
These commands build the program, save four simulated X-rays, and compare them. The later examples run in the same folder.

    stet build -o tmp/threadcount
    cd tmp
    ./threadcount samples --out .
    ./threadcount compare harbor.pgm portrait.pgm tulips.pgm copy.pgm --dpi 300 --out matches

After a table of thread counts, `compare` prints this, and saves a picture of the match as matches/match-1.png.

    Match 1: harbor.pgm and portrait.pgm may be from one roll.
    Score 12.1, from a correlation of 1.00 over 19 cm of clear weave.
    The middle of portrait.pgm lies 6 cm to the right of the middle of harbor.pgm.
    harbor.pgm    vertical            ██▇▆▇▇▆▅▅▅▅▂▁▂▃▂▁▂▄▆██▇▆▆▆▃▁▂▄▆██▇▆▃▁▃▄▄▂▂▁▁▃▄▃▂▂▂▁▁▁▃▃▂▂▃
    portrait.pgm  vertical, reversed                      ██▇▇▆▆▃▁▂▅▆███▇▄▂▃▄▄▃▂▁▁▃▄▃▂▂▂▂▁▂▃▄▃▂▄▅▅▄▄

    Taller bars are looser threads, and dots have no clear weave.

    No match for tulips.pgm: no other image shares enough of its bands.
    No match for copy.pgm: too even to match anything.

Your own images have to be binary PGM files of 8 or 16 bits, which most image editors can export. `--dpi` is an image's pixels per inch of canvas, from 200 to 2400. Give it once, or once for each image in order.

Each row of bars is a *profile*, which gives the spacing of the threads every 2.5 mm across the canvas. `compare` tries every pair of profiles at every offset, flipped and not. A match has to meet five conditions:
1. Both images have a clear weave over 10 cm (`--min-overlap`).
2. Both have real bands there. Their spacing varies by 1% beyond its margin of error, even without the tightest and loosest fifths.
3. Their thread counts are within 5% of each other, and their profiles correlate at 0.7.
4. One seam isn't enough. With any 3 cm left out, both still vary by 1%, and they still correlate at 0.5.
5. The score is at least 5 (`--min-score`). That's about how many standard deviations the correlation is above chance.

## Sorting a collection into rolls
`rolls` pieces the matches together, and takes the same options as `compare`.

    ./threadcount rolls harbor.pgm portrait.pgm tulips.pgm copy.pgm --dpi 300 --out rolls

It prints each roll like this, with the largest first, and saves this one as rolls/roll-1.png.

    Roll 1: 2 images across 31 cm, from 1 match. Its weakest join is match 1, scoring 12.1.
    harbor.pgm    vertical            0 to 29 cm   ██▇▆▇▇▆▅▅▅▅▂▁▂▃▂▁▂▄▆██▇▆▆▆▃▁▂▄▆██▇▆▃▁▃▄▄▂▂▁▁▃▄▃▂▂▂▁▁▁▃▃▂▂▃
    portrait.pgm  vertical, reversed  10 to 31 cm                      ██▇▇▆▆▃▁▂▅▆███▇▄▂▃▄▄▃▂▁▁▃▄▃▂▂▂▂▁▂▃▄▃▂▄▅▅▄▄

The best matches are laid first. A later one is set aside if it disagrees with the roll, would put an image on it twice, or would make two pieces *clash*, by laying different bands side by side.

Once you've checked a match against the paintings, you can confirm it by its number in `compare`, for the same images and options. Confirmed matches are laid first, so the others give way. Repeat the option for several. The run is refused if a number isn't a match's, or the confirmed matches don't fit each other.

    ./threadcount rolls harbor.pgm portrait.pgm tulips.pgm copy.pgm --dpi 300 --confirm 1

## Mapping one painting
    ./threadcount map harbor.pgm --dpi 300 --out maps

This measures the spacing and the tilt of the vertical and the horizontal threads every 2.5 mm, and saves each of those four maps as a CSV table and a picture. Spacing is in micrometers, and tilt is in hundredths of a degree clockwise. Red is looser or more clockwise than the image's median, and blue is the opposite. A cell with no clear weave is empty in a table, and dark gray in a picture.

## Files and exit codes
`--out` replaces files of the same names. `compare` then removes any higher-numbered `match-N.png` that an earlier run left in that folder, and `rolls` does the same for `roll-N.png`. So rename a picture to keep it.

The exit code is 0 with or without a match, 2 for a bad option or image, and 3 if output couldn't be written or an old picture couldn't be removed.

## What's proved
`stet prove` checks these for every input.
- No file can crash the reading and measuring of an image, short of running out of memory, or a check that each spacing and tilt is in range. Sharing a file among the cores, and joining their results, is only tested.
- An image is only accepted if its pixels fill its file exactly.
- Skipping filters for speed doesn't change what's found at any place, so long as no skipped filter is stronger than the limit that's worked out for it.
- Each point of a profile is the median of the clear cells in one column of the straightened map. Unclear cells don't move it.
- Every match meets the five conditions, judged only where both profiles are clear. If two images' profiles meet them at any offset, their match is listed, at an offset with the best score. The best match is first.
- A canvas whose measured spacings are less than 1% apart in each direction matches nothing. One is only judged too even, or short of clear weave, if no other could match it at the minimum overlap.
- No roll holds two pieces that clash, or an image twice, though a file that's named twice counts as two images. Each roll is connected by the matches that joined it, at exactly their offsets and flips, and none is left out. A match that's said to agree or disagree with a roll really does.
- A confirmed match is never set aside. That's checked on every run, and it's proved that nothing is reported or saved if the check fails.
- Apart from saving output, only `compare` and `rolls` change any file, and only after saving their pictures.

## What's only tested
The proofs don't say that a map shows the real cloth, and they stop before anything is printed or drawn. `stet test --scripts` checks the rest, on simulated cloth.
- Clean, even cloth is measured to about 0.1% and 0.05°, and tightly woven cloth gets its own count. Blanks, noise, thick paint and faint streaks are marked as unclear.
- Every cell is that of a plain version that runs all the filters, however the work is shared among the cores. The limit on skipped filters holds, and each spacing and tilt is in range.
- A quarter turn of an image exactly swaps its two spacing maps, and its two tilt maps.
- A map is straightened by the right amount, and misread points are caught.
- Pieces of one roll are found at the right offset, even if they're 6 m wide and tilted by 10°. Unrelated ones aren't, and even cloth matches nothing, despite noise, sharp threads, bars or a seam.
- The score follows its formula, and the quick ceiling on it doesn't lower that of any match.
- Rolls are laid out as in a slow model, with confirmed matches first and the right reason for each match that's set aside.
- Good images are accepted, damaged ones are refused with a message, and only old pictures are removed.
- The reports, tables and pictures say what was measured.

## Limits
If under a quarter of a map is clear, but not none of it, the report cautions that its count may be wrong. None of the limits below gets a caution of its own.

**A count can be wrong.**
- Threads have to be 5 to 30 to the centimeter in every band, and within about 10° of the image's edges. Other threads, or a noiseless gradient, can get a wrong count. With very narrow gaps, threads under 5.5 to the centimeter can be unclear.
- Threads that are thick and thin by turns can be counted in pairs, if that pattern is over half as deep as they are.
- A lining, an X-ray grid, or threads that lie in pairs can give a wrong count, or make or lose a match.
- Stripes under a sixth as strong as the cloth are taken for a scanner's streaks unless they're very regular, so faint, irregular cloth behind a bar can be left out. Stronger streaks can pass for weave, and so can any in an image with almost no cloth running their way.

**A match can be false,** so treat each as a lead to follow up.
- In simulations with bands up to 2 cm wide, fewer than one unrelated pair in a hundred scored 5. With 4 cm bands, at least one or two did. One false match can join two rolls, so the weakest join deserves a look.
- Bars that hide the cloth, such as a stretcher's or a cradle's, can pass for bands if they're under 7 mm wide, or come every 1.5 cm or less. So can the pull of evenly spaced tacks, or edges that tighten alike.
- Even cloth can pass for banded if it has two seams, or one that's over 2 cm wide in an overlap under 20 cm.
- So can even cloth whose gaps fall between the pixels, as when an image is shrunk without averaging. Scan it more finely.

**A true match can be missed.**
- Profiles are only slid, so a long piece that has stretched or narrowed by 2 cm or so can be missed. So can a wide piece that's sheared: at 2 m, it's found with a shear of 5°, but missed with 8°.
- Gentle bands can be lost behind a cradle. In a piece under about 20 cm wide, they can be taken for even cloth with a seam.
- Sharp threads that are nearly a whole number of pixels apart make a moiré, which can leave them unclear or lose a match.
- Nothing under 3.75 cm can match, whatever `--min-overlap` is.

**Some runs need more time or memory.** On four cores with AVX-512, 40 paintings at 300 dpi are compared in about a second and 43 MB, and with only AVX2 in a little over twice as long.
- Very noisy or tilted cloth takes about half as long again.
- Cloth that slowly loosens from side to side takes about 6 s for 100 strips that are 2 m wide, or minutes if `--min-score` is so low that they all match.
- A piped image has to fit in memory, though a file doesn't.

NOTES.md has the finer rules.
