import random
import sim
import ./helpers { straining_band, window_at }

// One filter, straight from its definition.
fn plain_strength(band: [u16], width: Int, start: Int, count: Int, slant: Int) -> F64 {
  window = band.size / width
  angles = List.filled_by(window, i => tau * (F64(i) + 0.5) / F64(window))
  hann = angles.map(angle => (1.0 - angle.cos()) / F64(window))
  var real = 0.0, imaginary = 0.0
  for y in 0..window {
    for x in 0..window {
      weighted = F64(band[y * width + start + x]) * hann[x] * hann[y]
      phase = F64(count) * angles[x] + F64(slant) * angles[y]
      real += weighted * phase.cos()
      imaginary += weighted * phase.sin()
    }
  }

  2.0 * real.hypot(imaginary) * F64(gray_level)
}

fn strengths_at(dpi: Dpi, band: [u16], width: Size, start: Size) -> Strengths {
  window_at(dpi, band, width, start).strengths
}

fn noise(size: Size, seed: Int) -> List<u16> {
  var rng = random.new(seed)
  List.filled_by(size, _ => u16(rng.below(65_536)))
}

// Single precision is good to an eighth of one of the 65,536 gray levels.
const tolerance = 32.0

test "every filter agrees with its plain version, up to the band's last column" {
  band = noise(78 * 83, 1)
  strengths = strengths_at(200, band, 83, 5)
  for row in 0..slants {
    for k in 0..counts {
      expected = plain_strength(band, 83, 5, min_count + k, row - max_slant)
      expect F64(strengths[row][k]).is_near(expected, tolerance)
    }
  }
}

type Extra = Int where 0 <= it <= 20

test "the bank agrees with a plain filter at any size and place" (
  seed: Int,
  dpi: Dpi,
  before: Extra,
  after: Extra,
) {
  window = grid.window_size(dpi)
  width = before + window + after
  band = noise(window * width, seed)
  (row, k) = (Sim.below(slants), Sim.below(counts))
  expected = plain_strength(band, width, before, min_count + k, row - max_slant)
  expect F64(strengths_at(dpi, band, width, before)[row][k]).is_near(expected, tolerance)
}

test "stripes of the full 16 bits have their amplitude as their strength" {
  band = List.filled_by(100 * 100, i => if i % 4 < 2 { u16(65_535) } else { u16(0) })
  strength = strengths_at(254, band, 100, 0)[max_slant][25 - min_count]
  expect F64(strength).is_near(65_535.0 / 2.0.sqrt() * F64(gray_level), tolerance)
}

test "a flip exactly swaps each slant with its opposite" (seed: Int) {
  band = noise(78 * 81, seed)
  mirrored = List.filled_by(band.size, i => band[i / 81 * 81 + 80 - i % 81])
  upside_down = List.filled_by(band.size, i => band[(77 - i / 81) * 81 + i % 81])
  var expected = strengths_at(200, band, 81, 1)
  expected.reverse()
  expect strengths_at(200, mirrored, 81, 2) == expected
  expect strengths_at(200, upside_down, 81, 1) == expected
}

// Returns how much of a slant's energy its filters account for.
fn share_of_energy(dpi: Dpi, window: Window, slant: Int) -> F64 {
  energy = Bank.new(dpi).energy
  var total = 0.0
  for k in 0..counts {
    for row in [max_slant - slant, max_slant + slant] {
      total += energy.gain(min_count + k) * F64(window.strengths[row][k]).powi(2)
    }
  }

  if total == 0.0 { 0.0 } else { total / F64(window.energies[slant]) }
}

test "a slant's energy limits its strengths" (seed: Int, dpi: Dpi, before: Extra) {
  width = before + grid.window_size(dpi)
  band = straining_band(seed, grid.window_size(dpi), width)
  measured = window_at(dpi, band, width, before)
  for tried in min_energy_slant..=max_slant { expect share_of_energy(dpi, measured, tried) <= 1.0 }
}

// This is the sum that energy.tests reasons about. The window may start anywhere in its ring.
test "a slant's energy is the weighted sum of its columns' parts" (
  seed: Int,
  dpi: Dpi,
  before: u8,
) {
  (bank, window, slant) =
    (Bank.new(dpi), grid.window_size(dpi), min_energy_slant + Sim.below(energies))
  start = bank.energy.lag + before
  width = start + window
  band = noise(window * width, seed)
  var cos = List.filled(width, 0.0), sin = copy cos
  for y, row in band.chunks(width).list() {
    angle = tau * (F64(y) + 0.5) / F64(window)
    hann = (1.0 - angle.cos()) / F64(window)
    (along, across) = (hann * (F64(slant) * angle).cos(), hann * (F64(slant) * angle).sin())
    for x, pixel in row {
      cos[x] += along * F64(pixel)
      sin[x] += across * F64(pixel)
    }
  }

  var expected = 0.0
  for x in start..width {
    lagging = x - bank.energy.lag
    part = bank.energy.of_column(F32(cos[x]), F32(sin[x]), F32(cos[lagging]), F32(sin[lagging]))
    expected += F64(part) * F64(bank.energy.weights[energy.padding + x - start])
  }

  expect F64(window_at(dpi, band, width, start).energies[slant]).is_near(expected, 1e-4 * expected)
}

test "the limit is close for stripes, at any resolution" {
  dpi = each(200, 300, 600, 1600, 2400)  // At 1600, the lag is exactly one block.
  window = grid.window_size(dpi)
  band = List.filled_by(window * window, i => {
    cycles = F64(14 * (i % window) + 4 * (i / window)) / F64(window)
    u16((9000.0 * (2.0 + (tau * cycles).cos())).to_int_clamped(0, 65_535))
  })

  expect 0.85 < share_of_energy(dpi, window_at(dpi, band, window, 0), 4) <= 1.0
}
