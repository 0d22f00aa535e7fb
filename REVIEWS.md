# Reviews

## 2027-01-08, of commit 2638288
Three bugs were seen, all on tightly woven cloth: flat threads with narrow gaps between them. None was found in `rolls` or `--confirm`.

### Bugs, worst first
This Python draws their images, at 300 dpi. `gap` is the share of each spacing that's gap, and each pixel is the mean of the cloth under it. Every image is within README.md's limits, and has no bars.

```python
import random
def cloth(name, per_cm, gap, width=25, phase=0, bands=0, start=0):
    random.seed(1)
    loose = [1 + random.uniform(-bands, bands) for _ in range(100)]
    gaps_up_to = lambda t: t // 1 * gap + min(t % 1, gap)
    cm, t, row = 300 / 2.54, phase, bytearray()
    for x in range(int(width * cm)):
        step = per_cm / cm / loose[int(start + x / cm)]
        row.append(round(80 + 100 * (gaps_up_to(t + step) - gaps_up_to(t)) / step))
        t += step
    open(name, "wb").write(b"P5 %d 236 255\n" % len(row) + row * 236)

cloth("even1.pgm", 5.39, 0.1, width=40)
cloth("even2.pgm", 5.39, 0.1, width=40, phase=0.4)
cloth("tight.pgm", 8.5, 0.15)
cloth("left.pgm", 7.5, 0.1, bands=0.04)
cloth("right.pgm", 7.5, 0.1, bands=0.04, start=5, phase=0.4)
```

**1. Two perfectly even canvases match.**
- Input: `compare even1.pgm even2.pgm --dpi 300`.
- Right answer: no match. SPEC.md says that "two perfectly even canvases never match" (rule 3 in NOTES.md).
- Seen: two matches and no caution. The first is "Score 15.8, from a correlation of 1.00 over 13.75 cm of clear weave." `rolls` puts the two on one roll.
- It's rare: 5 of 2,000 pairs, from 5 to 15 threads to the centimeter in steps of 0.01, with gaps of 0.1 and 0.15. The others were 10.42, 12.43 and 12.44 with 0.1, and 6.56 with 0.15.

**2. The thread count is doubled, with no caution.**
- Input: `map tight.pgm --dpi 300`.
- Right answer: 8.5 per cm and 1176 µm, since the spacing that's shown has to be the cloth's (rule 5).
- Seen: `vertical 17.0 588 µm 0.00° 100%`.
- Of 101 counts from 5 to 15, 6 were wrong with a gap of 0.15, and 19 with 0.1. At 600 dpi, it was 10 and 27. None was wrong with a gap of 0.2, 0.25 or 0.5. It was also seen with noise, tilt and both sets of threads.

**3. Two pieces of one roll are missed.**
- Input: `compare left.pgm right.pgm --dpi 300`.
- Right answer: a match, 5 cm to the right (rule 6). The pieces share 20 cm of the same bands, and with a gap of 0.25 they score 12.4.
- Seen: no match, and "No match for right.pgm: too little clear weave", though the table calls its vertical threads 100% clear.
- Of the same 101 counts, 20 were missed with a gap of 0.1, and one (5.4) with 0.15.

### For the owner to decide
Each was seen, and could mislead a curator, but could fairly be what's wanted.
- **Should a cradle lose a true match?** Two 50 cm pieces with bands of ±2% score 15.5. Behind 2 cm bars every 8 cm, they're still about 75% clear, but don't match even with `--min-score 0`. NOTES.md widens the margins on purpose, but its rule 1 says that unclear areas never count against a match, and README.md gives no warning.
- **Should cusping count as bands?** Two even cloths of 40 x 30 cm, at 12 and 12.4 threads to the centimeter, score 5.7 if both are pulled 1 mm sideways toward tacks every 5 cm along the top and bottom. The pull faded over about 4 cm.
- **Should the report say which images a confirmed match joins?** `--confirm 2` meant b and c. Once d was added, it meant b and d, with no warning, so a match that nobody had checked was treated as confirmed.
- **May a confirmed match be laid off its own offset?** One that agrees with lower-numbered confirmed matches was laid 1.5 cm off, under "All its joins are confirmed." At 3 cm off, the run was refused, as NOTES.md's open question says.
- **Should other stripes get a caution?** Even stripes at 28 to the centimeter, as from an X-ray grid, and a little stronger than the cloth's 12, are shown as 28.0 and 100% clear. Two pieces of one roll are then "too even to match anything".
- **Should `--out` replace an image that's being compared?** `compare o/match-1.png b.pgm --out o` replaces that X-ray with a picture, though it would never remove it. A PGM is unlikely to have that name.

The limits that the owner has already accepted still apply, with no caution. Threads at 4 to the centimeter are shown as 12.0, diagonal ones at 12 as 17.0, and a stepped gradient as 11.8. Even cloth behind 3.7 mm bars scores 17.6, and a 1 m piece that has stretched by 3% is missed.

### What else was tried
All of it was on the built program, with cloth that was simulated independently of the project's.
- 300 drawn collections, with turns, flips, tilts, mixed resolutions and false matches. Of 995 true pairs, 992 were found at the right offset and flip. The other three were short, and scored about 4.3 to 5.0.
- 2,368 runs of `rolls` on those, with up to four matches confirmed. The rows, order, headings and verdicts were those of a separate model, which took the clashes on trust. Each of the 268 refusals had two or more confirmed matches, named `--confirm` and printed no report.
- 4,200 pairs of even canvases with wider gaps, with solid and see-through bars, paint or resampling. One matched, but it was enlarged from 150 dpi, which is under the limit.
- 1,500 quarter turns, from 200 to 2400 dpi. Each swapped the spacing maps exactly.
- Odd option values, headers and file names, pipes, links, near misses of old pictures' names, a full disk for the report, and a file that's replaced or cut short while it's being read.
- A 4.4 GB image of 4.5 x 7 m took 6 s with its roll's picture, and 300 images were sorted into their ten rolls in 2 s.
