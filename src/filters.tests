import random
import sim

// One filter, straight from its definition.
fn plain_strength(band: [u16], width: Int, start: Int, count: Int, slant: Int) -> F64 {
  window = band.size / width
  angles = List.filled_by(window, i => tau * (F64(i) + 0.5) / F64(window))
  hann = angles.map(angle => (1.0 - angle.cos()) / F64(window))
  var real = 0.0, imaginary = 0.0
  for y in 0..window {
    for x in 0..window {
      weighted = F64(band[y * width + start + x]) * hann[x] * hann[y]
      phase = F64(count) * angles[x] + F64(slant) * angles[y]
      real += weighted * phase.cos()
      imaginary += weighted * phase.sin()
    }
  }

  2.0 * real.hypot(imaginary) * F64(gray_level)
}

fn strengths_at(dpi: Dpi, band: [u16], width: Size, start: Size) -> Strengths {
  bank = Bank.new(dpi)
  var waves = Band.new(bank), scratch = Scratch.new()
  for left in 0..start + bank.window() by run_size {
    var rows = List.filled(bank.window(), [u16(0); run_size])
    for y in 0..rows.size {
      for x in left..min(left + run_size, width) { rows[y][x - left] = band[y * width + x] }
    }

    waves.add<16>(bank, left, rows, 0)
  }

  waves.measure<16>(bank, start, edit scratch)
  scratch.strengths
}

fn noise(size: Size, seed: Int) -> List<u16> {
  var rng = random.new(seed)
  List.filled_by(size, _ => u16(rng.below(65_536)))
}

// Single precision is good to an eighth of one of the 65,536 gray levels.
const tolerance = 32.0

test "every filter agrees with its plain version, up to the band's last column" {
  band = noise(78 * 83, 1)
  strengths = strengths_at(200, band, 83, 5)
  for row in 0..slants {
    for k in 0..counts {
      expected = plain_strength(band, 83, 5, min_count + k, row - max_slant)
      expect F64(strengths[row][k]).is_near(expected, tolerance)
    }
  }
}

type Extra = Int where 0 <= it <= 20
type LowDpi = Int where 200 <= it <= 330

test "the bank agrees with a plain filter at any size and place" (
  seed: Int,
  dpi: LowDpi,
  before: Extra,
  after: Extra,
) {
  window = grid.window_size(dpi)
  width = before + window + after
  band = noise(window * width, seed)
  (row, k) = (Sim.below(slants), Sim.below(counts))
  expected = plain_strength(band, width, before, min_count + k, row - max_slant)
  expect F64(strengths_at(dpi, band, width, before)[row][k]).is_near(expected, tolerance)
}

test "stripes of the full 16 bits have their amplitude as their strength" {
  band = List.filled_by(100 * 100, i => if i % 4 < 2 { u16(65_535) } else { u16(0) })
  strength = strengths_at(254, band, 100, 0)[max_slant][25 - min_count]
  expect F64(strength).is_near(65_535.0 / 2.0.sqrt() * F64(gray_level), tolerance)
}

test "a flip exactly swaps each slant with its opposite" (seed: Int) {
  band = noise(78 * 81, seed)
  mirrored = List.filled_by(band.size, i => band[i / 81 * 81 + 80 - i % 81])
  upside_down = List.filled_by(band.size, i => band[(77 - i / 81) * 81 + i % 81])
  var expected = strengths_at(200, band, 81, 1)
  expected.reverse()
  expect strengths_at(200, mirrored, 81, 2) == expected
  expect strengths_at(200, upside_down, 81, 1) == expected
}
