import random
import ./peak { Filter }

// Its sides are anything from nothing to the top itself, and are often near either.
fn any_peak(edit rng: random.Rng) -> Peak {
  count = rng.between(5, 30)
  reach = min((count + 2) / 5, 5)
  top = rng.between(128, 1 << rng.between(8, 25))
  var sides = [u32(0); 4]
  for edit side in sides {
    part = rng.below(top + 1) >> [0, 0, 0, 5, 12, 25][rng.below(6)]
    side = u32(if rng.below(2) == 0 { part } else { top - part })
  }

  filter = Filter { count, slant: rng.between(-reach, reach) }
  harmonic = rng.between(1, min((count - 1) / 4, 6))
  Peak {
    filter,
    top: u32(top),
    sides,
    noise: u32(rng.below(top / 4 + 1)),
    is_distinct: true,
    harmonic,
  }
}

test "reading many peaks at once gives each its own reading" (seed: Int, size: u8, dpi: Dpi) {
  var rng = random.new(seed), found = List<(Size, Reading)>()
  peaks = List.filled_by(size, _ => any_peak(edit rng))
  each_of(peaks, dpi, (i, one) => found.push((i, one)))
  expect found == List.filled_by<(Size, Reading)>(size, i => (i, of(peaks[i], dpi)))
}

// This is all that the proof against crashes leaves out. The flattest peaks have the least to
// divide by, and the lowest and highest counts come nearest to a reading's limits.
test "stripes lie within half a filter of any peak, so its reading is in range" {
  top: u32 = each(1, 128, 1 << 25, 1 << 30)
  (count, slant, harmonic) = each((5, -1, 1), (30, 5, 1), (30, 5, 6))
  filter = Filter { count, slant }
  levels = [0, 1, top / 2, top - min(2, top), top - 1, top]
  for before in levels {
    for after in levels {
      expect refine(before, top, after).abs() <= 0.500_001
      peak = Peak {
        filter,
        top,
        sides: [before, after, after, before],
        noise: top,
        is_distinct: true,
        harmonic,
      }

      for dpi in [200, 201, 2400] {
        each_of([peak], dpi, (_, found) => {
          expect found == of(peak, dpi) and 300 < found.spacing < 2300
        })
      }
    }
  }
}

test "the series are as good as the rounding assumes" {
  expect height(0.0) == 0.0
  for i in 0..=3000 {
    share = (F64(-i) / 100.0).exp2()
    expect height(share).is_near(share.pow(parabola_power), 1e-11)
    slope = F64(i - 1500) / 4500.0
    expect small_atan(slope).is_near(slope.atan(), 1e-11)
  }
}
