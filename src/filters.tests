import random
import sim

// One filter, straight from its definition.
fn plain_strength(band: [u16], width: Int, start: Int, count: Int, slant: Int) -> F64 {
  window = band.size / width
  angles = List.filled_by(window, i => tau * (F64(i) + 0.5) / F64(window))
  hann = angles.map(angle => (1.0 - angle.cos()) / F64(window))
  var real = 0.0, imaginary = 0.0
  for y in 0..window {
    for x in 0..window {
      weighted = F64(band[y * width + start + x]) * hann[x] * hann[y]
      phase = F64(count) * angles[x] + F64(slant) * angles[y]
      real += weighted * phase.cos()
      imaginary += weighted * phase.sin()
    }
  }

  2.0 * real.hypot(imaginary) * F64(gray_level)
}

// Runs every filter on one window.
fn window_at(dpi: Dpi, band: [u16], width: Size, start: Size) -> Window {
  bank = Bank.new(dpi)
  var waves = Band.new(bank), window = Window.new()
  for left in 0..start + bank.window() by run_size {
    var rows = List.filled(bank.ring_size(), [u16(0); run_size])
    for y in 0..bank.window() {
      for x in left..min(left + run_size, width) { rows[y][x - left] = band[y * width + x] }
    }

    waves.add(bank, left, rows, 0, [])
  }

  window.start(bank, waves, start)
  for slant in 2..=max_slant { window.add_slant(bank, waves, slant) }
  window
}

fn strengths_at(dpi: Dpi, band: [u16], width: Size, start: Size) -> Strengths {
  window_at(dpi, band, width, start).strengths
}

fn noise(size: Size, seed: Int) -> List<u16> {
  var rng = random.new(seed)
  List.filled_by(size, _ => u16(rng.below(65_536)))
}

// Single precision is good to an eighth of one of the 65,536 gray levels.
const tolerance = 32.0

test "every filter agrees with its plain version, up to the band's last column" {
  band = noise(78 * 83, 1)
  strengths = strengths_at(200, band, 83, 5)
  for row in 0..slants {
    for k in 0..counts {
      expected = plain_strength(band, 83, 5, min_count + k, row - max_slant)
      expect F64(strengths[row][k]).is_near(expected, tolerance)
    }
  }
}

type Extra = Int where 0 <= it <= 20
type LowDpi = Int where 200 <= it <= 330

test "the bank agrees with a plain filter at any size and place" (
  seed: Int,
  dpi: LowDpi,
  before: Extra,
  after: Extra,
) {
  window = grid.window_size(dpi)
  width = before + window + after
  band = noise(window * width, seed)
  (row, k) = (Sim.below(slants), Sim.below(counts))
  expected = plain_strength(band, width, before, min_count + k, row - max_slant)
  expect F64(strengths_at(dpi, band, width, before)[row][k]).is_near(expected, tolerance)
}

test "stripes of the full 16 bits have their amplitude as their strength" {
  band = List.filled_by(100 * 100, i => if i % 4 < 2 { u16(65_535) } else { u16(0) })
  strength = strengths_at(254, band, 100, 0)[max_slant][25 - min_count]
  expect F64(strength).is_near(65_535.0 / 2.0.sqrt() * F64(gray_level), tolerance)
}

test "a flip exactly swaps each slant with its opposite" (seed: Int) {
  band = noise(78 * 81, seed)
  mirrored = List.filled_by(band.size, i => band[i / 81 * 81 + 80 - i % 81])
  upside_down = List.filled_by(band.size, i => band[(77 - i / 81) * 81 + i % 81])
  var expected = strengths_at(200, band, 81, 1)
  expected.reverse()
  expect strengths_at(200, mirrored, 81, 2) == expected
  expect strengths_at(200, upside_down, 81, 1) == expected
}

// Returns how much of a slant's energy its filters account for.
fn share_of_energy(dpi: Dpi, window: Window, slant: Int) -> F64 {
  energy = Bank.new(dpi).energy
  var total = 0.0
  for k in 0..counts {
    for row in [max_slant - slant, max_slant + slant] {
      total += energy.gain(min_count + k) * F64(window.strengths[row][k]).powi(2)
    }
  }

  if total == 0.0 { 0.0 } else { total / F64(window.energies[slant]) }
}

// Stripes have all of their energy in the bank, so they come closest to the limit. A lone pixel
// tries one column's weight, and plain white tries the rounding.
test "a slant's energy limits its strengths" (seed: Int, dpi: LowDpi, before: Extra) {
  var rng = random.new(seed)
  window = grid.window_size(dpi)
  width = before + window
  (count, slant) = (34.0 * rng.float(), 14.0 * rng.float() - 7.0)
  (kind, spot) = (rng.below(4), rng.below(window * width))
  band = List.filled_by(window * width, i => match kind {
    0 => u16(rng.below(65_536))
    1 => if i == spot { u16(65_535) } else { u16(0) }
    2 => u16(65_535 - Int(i == spot))
    else => {
      cycles = (count * F64(i % width) + slant * F64(i / width)) / F64(window)
      u16((32_767.0 * (1.0 + (tau * cycles).cos())).to_int_clamped(0, 65_535))
    }
  })

  measured = window_at(dpi, band, width, before)
  for tried in min_energy_slant..=max_slant { expect share_of_energy(dpi, measured, tried) <= 1.0 }
}

test "the limit is close for stripes, at any resolution" {
  dpi = each(200, 300, 600, 1600, 2400)  // At 1600, the lag is exactly one block.
  window = grid.window_size(dpi)
  band = List.filled_by(window * window, i => {
    cycles = F64(14 * (i % window) + 4 * (i / window)) / F64(window)
    u16((9000.0 * (2.0 + (tau * cycles).cos())).to_int_clamped(0, 65_535))
  })

  expect 0.85 < share_of_energy(dpi, window_at(dpi, band, window, 0), 4) <= 1.0
}
