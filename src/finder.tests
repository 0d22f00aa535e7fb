import random
import ./grid { Dpi }
import ./helpers { straining_band, window_at }
import ./plain
import ./reading { Reading }
import ./scan { Stripes }

// Shows the finder only the slants that it asks for, and the least energies that the others could
// have. Also returns which slants those were.
fn find(all: Strengths, dpi: Dpi) -> (Peak?, Slants) {
  bank = Bank.new(dpi)
  var energies = [F32(0); max_slant + 1], seen = [[u32(0); counts]; slants]
  for row in 0..slants {
    lean = (row - max_slant).abs()
    for k in 0..counts {
      energies[lean] += F32(1.001 * bank.energy.gain(min_count + k) * F64(all[row][k]).powi(2))
      if lean <= 1 or (lean == flank_slant and k < first_counts) { seen[row][k] = all[row][k] }
    }
  }

  var known = first_slants, strongest = strongest_peak<1>(seen)
  loop {
    match Finder.new(bank).verdict(seen, energies, known, strongest) {
      :clear(filter) => return (peak_at(seen, filter), known)
      :unclear => return (none, known)
      :needs(missing) => {
        expect missing != 0 and missing & known == 0
        known |= missing
        for row in 0..slants {
          if known & only(row - max_slant) != 0 { seen[row] = all[row] }
        }

        strongest = strongest_peak<max_slant - 1>(seen)
      }
    }
  }
}

// Each is also checked against the plain version.
pub fn read_bank(strengths: Strengths, dpi: Dpi) -> Stripes? {
  var found: Stripes? = none
  if find(strengths, dpi).0 is some(peak) {
    reading.each_of([peak], dpi, (_, one) => { found = Stripes.new(peak, one) })
  }

  expect found == plain.stripes(strengths, dpi)
  found
}

// Each item is a count, a slant and a strength.
pub fn bank_with(excited: [(Int, Int, u32)], background: u32 = 0) -> Strengths {
  var strengths = [[background; counts]; slants]
  for (count, slant, strength) in excited {
    strengths[slant + max_slant][count - min_count] = strength
  }

  strengths
}

pub fn read_at_254(excited: [(Int, Int, u32)], background: u32 = 0) -> Reading? {
  read_bank(bank_with(excited, background), 254)?.reading
}

test "nearly straight threads need no more filters" {
  expect find(bank_with([(13, 0, 9000), (13, 1, 8000)], background: 400), 300).1 == first_slants
}

// A few peaks of nearly the same strength, over a bank of which any share is only just loud.
test "the filters that aren't run make no difference" (seed: Int, dpi: Dpi) {
  var rng = random.new(seed)
  for _ in 0..20 {
    top = [128, 900, 1 << 24][rng.below(3)]
    (loud_percent, floor) = (rng.between(0, 70), rng.below(2) * top / 6)
    var strengths = [[u32(0); counts]; slants]
    for edit row in strengths {
      for edit strength in row {
        strength = u32(if rng.below(100) < loud_percent { top / 6 + 1 } else { floor })
      }
    }

    for i in 0..rng.between(1, 4) {
      slant = if i == 0 and rng.below(2) == 0 { 0 } else { rng.between(-max_slant, max_slant) }
      strength = if i == 0 { top } else { top / [1, 1, 2, 4][rng.below(4)] + rng.between(-1, 1) }
      strengths[max_slant + slant][rng.below(counts)] = u32(strength)
    }

    _ = read_bank(strengths, dpi)
  }
}

// The proof of `Finder.find` rests on this.
test "real strengths are within their energies, at any resolution" (seed: Int, dpi: Dpi) {
  size = grid.window_size(dpi)
  window = window_at(dpi, straining_band(seed, size, size), size, 0)
  claim Finder.new(Bank.new(dpi)).is_within(window.strengths, window.energies)
}

// The cheapest way to be strong, or for many to be loud, is to use the counts with the least gain.
test "the finder allows for the cheapest use of an energy, at every resolution" {
  for dpi in 200..=2400 {
    if dpi > 200 and grid.window_size(dpi) == grid.window_size(dpi - 1) { continue }
    bank = Bank.new(dpi)
    finder = Finder.new(bank)
    for count in 5..=30 {
      for lean in 2..=min((count + 2) / 5, 5) {
        expect 0.01 <= finder.least_gains[lean] <= F32(bank.energy.gain(count))
      }
    }

    gains = List.filled_by(2 * counts, i => bank.energy.gain(min_count + i / 2))
    var energy = 0.0
    for i, gain in gains.sorted_by(gain => gain) {
      energy += 1.001 * gain
      expect F64(i + 1) <= F64(finder.spare_loud) + energy / 2.25
    }
  }
}
