# Reviews

## 2027-01-08, of commit 2638288
Three bugs were seen, all on tightly woven cloth: flat threads with narrow gaps between them. None was found in `rolls` or `--confirm`.

### Bugs, worst first
This Python draws their images, at 300 dpi. `gap` is the share of each spacing that's gap, and each pixel is the mean of the cloth under it. Every image is within README.md's limits, and has no bars.

```python
import random
def cloth(name, per_cm, gap, width=25, phase=0, bands=0, start=0):
    random.seed(1)
    loose = [1 + random.uniform(-bands, bands) for _ in range(100)]
    gaps_up_to = lambda t: t // 1 * gap + min(t % 1, gap)
    cm, t, row = 300 / 2.54, phase, bytearray()
    for x in range(int(width * cm)):
        step = per_cm / cm / loose[int(start + x / cm)]
        row.append(round(80 + 100 * (gaps_up_to(t + step) - gaps_up_to(t)) / step))
        t += step
    open(name, "wb").write(b"P5 %d 236 255\n" % len(row) + row * 236)

cloth("even1.pgm", 5.39, 0.1, width=40)
cloth("even2.pgm", 5.39, 0.1, width=40, phase=0.4)
cloth("tight.pgm", 8.5, 0.15)
cloth("left.pgm", 7.5, 0.1, bands=0.04)
cloth("right.pgm", 7.5, 0.1, bands=0.04, start=5, phase=0.4)
```

**1. Two perfectly even canvases match.**
- Input: `compare even1.pgm even2.pgm --dpi 300`.
- Right answer: no match. SPEC.md says that "two perfectly even canvases never match" (rule 3 in NOTES.md).
- Seen: two matches and no caution. The first is "Score 15.8, from a correlation of 1.00 over 13.75 cm of clear weave." `rolls` puts the two on one roll.
- It's rare: 5 of 2,000 pairs, from 5 to 15 threads to the centimeter in steps of 0.01, with gaps of 0.1 and 0.15. The others were 10.42, 12.43 and 12.44 with 0.1, and 6.56 with 0.15.

**2. The thread count is doubled, with no caution.**
- Input: `map tight.pgm --dpi 300`.
- Right answer: 8.5 per cm and 1176 µm, since the spacing that's shown has to be the cloth's (rule 5).
- Seen: `vertical 17.0 588 µm 0.00° 100%`.
- Of 101 counts from 5 to 15, 6 were wrong with a gap of 0.15, and 19 with 0.1. At 600 dpi, it was 10 and 27. None was wrong with a gap of 0.2, 0.25 or 0.5. It was also seen with noise, tilt and both sets of threads.

**3. Two pieces of one roll are missed.**
- Input: `compare left.pgm right.pgm --dpi 300`.
- Right answer: a match, 5 cm to the right (rule 6). The pieces share 20 cm of the same bands, and with a gap of 0.25 they score 12.4.
- Seen: no match, and "No match for right.pgm: too little clear weave", though the table calls its vertical threads 100% clear.
- Of the same 101 counts, 20 were missed with a gap of 0.1, and one (5.4) with 0.15.

### For the owner to decide
Each was seen, and could mislead a curator, but could fairly be what's wanted.
- **Should a cradle lose a true match?** Two 50 cm pieces with bands of ±2% score 15.5. Behind 2 cm bars every 8 cm, they're still about 75% clear, but don't match even with `--min-score 0`. NOTES.md widens the margins on purpose, but its rule 1 says that unclear areas never count against a match, and README.md gives no warning.
- **Should cusping count as bands?** Two even cloths of 40 x 30 cm, at 12 and 12.4 threads to the centimeter, score 5.7 if both are pulled 1 mm sideways toward tacks every 5 cm along the top and bottom. The pull faded over about 4 cm.
- **Should the report say which images a confirmed match joins?** `--confirm 2` meant b and c. Once d was added, it meant b and d, with no warning, so a match that nobody had checked was treated as confirmed.
- **May a confirmed match be laid off its own offset?** One that agrees with lower-numbered confirmed matches was laid 1.5 cm off, under "All its joins are confirmed." At 3 cm off, the run was refused, as NOTES.md's open question says.
- **Should other stripes get a caution?** Even stripes at 28 to the centimeter, as from an X-ray grid, and a little stronger than the cloth's 12, are shown as 28.0 and 100% clear. Two pieces of one roll are then "too even to match anything".
- **Should `--out` replace an image that's being compared?** `compare o/match-1.png b.pgm --out o` replaces that X-ray with a picture, though it would never remove it. A PGM is unlikely to have that name.

The limits that the owner has already accepted still apply, with no caution. Threads at 4 to the centimeter are shown as 12.0, diagonal ones at 12 as 17.0, and a stepped gradient as 11.8. Even cloth behind 3.7 mm bars scores 17.6, and a 1 m piece that has stretched by 3% is missed.

### What else was tried
All of it was on the built program, with cloth that was simulated independently of the project's.
- 300 drawn collections, with turns, flips, tilts, mixed resolutions and false matches. Of 995 true pairs, 992 were found at the right offset and flip. The other three were short, and scored about 4.3 to 5.0.
- 2,368 runs of `rolls` on those, with up to four matches confirmed. The rows, order, headings and verdicts were those of a separate model, which took the clashes on trust. Each of the 268 refusals had two or more confirmed matches, named `--confirm` and printed no report.
- 4,200 pairs of even canvases with wider gaps, with solid and see-through bars, paint or resampling. One matched, but it was enlarged from 150 dpi, which is under the limit.
- 1,500 quarter turns, from 200 to 2400 dpi. Each swapped the spacing maps exactly.
- Odd option values, headers and file names, pipes, links, near misses of old pictures' names, a full disk for the report, and a file that's replaced or cut short while it's being read.
- A 4.4 GB image of 4.5 x 7 m took 6 s with its roll's picture, and 300 images were sorted into their ten rolls in 2 s.

## 2027-01-08, of commit c413aed
This looked where the review above didn't: at wide paintings, marks from the scanner, other weaves, and time. It saw four more bugs. The code hasn't changed, so the three above are still open.

### Bugs, worst first
This Python draws their images, as strips 2 cm high at 200 dpi, in under a minute. Lengths are in centimeters, and `second` is the depth of the threads' second harmonic. Every image is within README.md's limits.

```python
import random
from math import cos, sin, radians, tau
cm = 200 / 2.54
def cloth(name, per_cm, width, bands=0, seed=1, start=0, tilt=0, drift=0,
          seam=-9, second=0, bar=0, streaks=0):
    roll, scanner = random.Random(seed), random.Random(name)
    loose = [1 + roll.uniform(-bands, bands) for _ in range(300)]
    t, shade = 0, []  # Every 10 µm, from 1 cm before the left edge.
    for i in range(-1000, 1000 * width + 1000):
        x = i / 1000
        spacing = loose[int(start + x + 1)] * (1 + drift * x / width) / per_cm
        t += 0.001 / spacing / (1.08 if seam <= x < seam + 1 else 1)
        gray = 120 + 25 * cos(tau * t) + second * cos(2 * tau * t)
        shade.append(200 if 20 <= x < 20 + bar else gray)
    columns = [scanner.gauss(0, streaks) for _ in range(int(width * cm))]
    c, s = (f(radians(tilt)) * 1000 / cm for f in (cos, sin))
    row = lambda y: bytes(round(shade[int(1000 + x * c + y * s)] + e) for x, e in enumerate(columns))
    pixels = b"".join(map(row, range(-80, 80))) if tilt else row(0) * 160
    open(name, "wb").write(b"P5 %d 160 255\n" % len(columns) + pixels)

cloth("bar1.pgm", 10, 50, bands=0.03, bar=6, streaks=2)
cloth("bar2.pgm", 10, 50, bands=0.03, bar=6, streaks=2, start=5)
cloth("seam1.pgm", 25.8, 40, second=8, seam=3)
cloth("seam2.pgm", 25.8, 40, second=8, seam=35)
cloth("square.pgm", 12, 200, bands=0.04)
cloth("tilted.pgm", 12, 200, bands=0.04, start=5, tilt=8)
for i in range(100): cloth(f"drift{i}.pgm", 12, 200, bands=0.005, seed=i, drift=0.04)
```

**1. An area with no weave is compared, and loses a true match.**
- Input: `compare bar1.pgm bar2.pgm --dpi 200`. In each, a solid 6 cm bar hides the cloth. Each column of pixels is about 2 gray levels off, as from a scanner's streaks, and the threads are 25 deep.
- Right answer: a match, 5 cm to the right. SPEC.md says that "areas with no clear weave are left out of every comparison" (rules 1 and 6 in NOTES.md). Without streaks, they score 19.3.
- Seen: no match and no caution. `map bar2.pgm` gives a spacing for 10 of the 20 columns of cells that are wholly behind the bar, from 352 to 1383 µm.
- Of 100 pairs at 12 threads to the centimeter, 18 were missed, and 11 with streaks of 1 gray level. None was missed with just the bar, or just the streaks. It was also seen with both sets of threads and noise of 2 gray levels, but that pair matched with noise of 4.

**2. One seam in each of two even cloths makes a match.**
- Input: `compare seam1.pgm seam2.pgm --dpi 200`. Each is perfectly even, but for 1 cm that's 8% looser.
- Right answer: no match, since no match rests on one seam alone, and both sides need real bands (rules 8 and 3). Without the seams, both are "too even to match anything".
- Seen: "Score 15.0, from a correlation of 0.97 over 38 cm of clear weave", above two charts that are flat but for the seam. There's no caution.
- It's rare: 6 of 251 counts from 5 to 30, all between 25.7 and 26.7. The flat threads of the review above gave 9 with a gap of 0.2 and 3 with 0.3, and none without a seam or at 300 dpi.

**3. A wide painting that's tilted is missed.**
- Input: `compare square.pgm tilted.pgm --dpi 200`. They're 2 m pieces of one roll. Neither is stretched, and one lies at 8°.
- Right answer: a match, about 5 cm to the right, since README.md allows about 10° (rule 6). Without the tilt, they score 43.4.
- Seen: no match, even with `--min-score 0`, though both are 100% clear and the tilt is shown as 8.00°.
- Of 12 rolls, 11 were missed at 2 m and 8°, 10 at 1.5 m and 9°, and 4 at 1 m and 10°. None was missed at 6° or less. It was also seen on images 40 cm high.
- With 5 mm bands and 9°, `rolls` said that two such pieces "would clash". So it set aside a true match with a third piece, and refused to confirm both true matches.

**4. Cloth that slowly loosens from one side to the other takes minutes.**
- Input: `compare drift*.pgm --dpi 200`. These are 100 unrelated 2 m canvases with faint bands, each 4% looser at one edge than at the other.
- Right answer: no match, in seconds. Without the drift, they take 0.9 s on four cores.
- Seen: no match, after 112 s with nothing printed.
- 40 of them took 28 s, or 15 s with bands of 1%, or 4 s at 1 m wide. With no bands and a drift of only 0.5%, 40 took 6 s, though all were "too even to match anything".

### For the owner to decide
Each was seen with no caution, and README.md mentions none of them.
- **Should README.md warn about lined paintings?** Two even canvases of 12 threads to the centimeter, each on an even lining of 12.7 that shows nearly as strongly, score 11.7 at 600 dpi. A fainter lining of 13 behind one piece lost a true match. Neither happened once the lining lay 0.2° askew.
- **Are threads that lie in pairs one thread or two?** Cloth of 12 to the centimeter, whose spacings are by turns about a third wider and narrower, is shown as 12 or as 6 after a slight change in that pairing, and as 100% clear. Two pieces on either side of that change don't match. At 8 to the centimeter, it's 0% clear.
- **Should tight edges count as bands?** Two 60 cm cloths with no bands, at 12 and 12.3 to the centimeter, score 7.5 if each gets smoothly tighter by 3% toward both edges.
- **Should `map` refuse a second `--dpi`?** `map harbor.pgm --dpi 300 --dpi 600` takes the last, and shows 28.2 threads for 14. `compare` refuses more than one for each image.
- **Is 30 to the centimeter the limit for a cloth, or for its tightest band?** At 206 dpi, two pieces of 30 with bands of ±3% are 52% and 65% clear, and "too even to match anything". At 29, they match.

### What else was tried
All of it was on the built program, with cloth from a new simulator. None of it showed a bug.
- 300 drawn maps, from 200 to 1200 dpi, at 8 and 16 bits and up to 10°. The tables' medians were within 0.14% and 0.02° of the cloth, and every cell of each picture agreed with its table.
- 200 drawn true pairs, some upside down. All were found, with the same score in either order, and their bands lined up in the pictures of the match and the roll.
- About 12,000 unrelated pairs from 30 cm to 2 m wide, with bands up to 2 cm, some behind cradles. In each collection under one pair in a hundred matched, as README.md says.
- Twill, uneven thread thickness, and threads that bow by 3 cm, fan out or are sheared by 8°. Each true match was found. The same streaks in two images never made a false one.
- From 1 to 256 cores, four runs at once into one folder, names that aren't UTF-8, a picture's name that links to an X-ray, limits on open files and file size, and a run that's killed while saving. That can leave hidden `.saving~` files, which later runs don't remove.
