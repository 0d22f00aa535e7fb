// The prover can't follow cosines. So these tests check both steps of the argument for the limit,
// at every resolution, on the weights that the program really uses.
import ./grid

fn window_sizes() -> List<Size> {
  var sizes = List.filled_by(2201, i => grid.window_size(200 + i))
  sizes.dedup()
  sizes
}

fn hann(x: Int, window: Int) -> F64 {
  (1.0 - (tau * (F64(x) + 0.5) / F64(window)).cos()) / F64(window)
}

fn Energy.weight(self, x: Int) -> F64 { F64(@weights[padding + x]) }

// A strength is this many times its filter's output.
const scale = 512.0

// In exact arithmetic, the energy is at least this many times the sum of gain * strength^2.
const headroom = 1.049

// Both sides are quadratic forms in z. Their difference is never negative if each diagonal entry of
// its matrix outweighs the rest of its row. The first columns' changes only add to the energy.
test "without rounding, the energy has room to spare for any window" {
  for window in window_sizes() {
    energy = Energy.new(window)
    parseval = headroom * scale * scale * F64(window)
    var spare = List.filled_by(window, x => energy.weight(x) * F64(energy.leak))
    for x in 0..window {
      before = (x - energy.lag).floor_mod(window)
      (a, b) = (hann(x, window), hann(before, window))
      change = if before < x { energy.weight(x) } else { 0.0 }
      between = (parseval * a * b - change).abs()
      spare[x] += change - parseval * a * a - between
      spare[before] += change - parseval * b * b - between
    }

    expect spare.all(room => room >= 0.0)
    expect energy.weights[..padding].all(weight => weight == 0.0)
    expect energy.weights[padding + window..].all(weight => weight == 0.0)
  }
}

// Every operation is taken to round the wrong way, by as much as single precision can.
test "the worst rounding uses up less than that room" {
  rounding = F64(F32.epsilon()) / 2.0
  for window in window_sizes() {
    energy = Energy.new(window)

    // The sum of h |z| is at most sqrt(reach * energy), by the Cauchy-Schwarz inequality.
    var reach = 0.0, gains = 0.0
    for x in 0..window {
      reach += hann(x, window).powi(2) / (energy.weight(x) * F64(energy.leak))
    }

    for count in 2..34 { gains += 2.0 * energy.gain(count) }

    // A filter's two parts each add up half a window of terms, and an energy adds a whole window.
    filter_error = 2.0.sqrt() * F64(window / 2 + 8) * rounding
    energy_error = F64(window + 16) * rounding
    most = (1.0 / headroom).sqrt() + scale * filter_error * (gains * reach).sqrt()
    expect (most * (1.0 + 8.0 * rounding)).powi(2) * 1.001 <= 1.0 - energy_error
  }
}

test "a gain is what taking away the shifted copy does to a count" {
  for window in window_sizes() {
    energy = Energy.new(window)
    for count in 2..34 {
      angle = tau * F64(count * energy.lag) / F64(window)
      expect energy.gain(count).is_near((1.0 - angle.cos()).powi(2) + angle.sin().powi(2), 1e-12)
    }
  }
}

test "a column's part is its change squared, and what leaks" (waves: [i16; 4]) {
  energy = Energy.new(118)
  (cos, sin, cos_before, sin_before) = (F64(waves[0]), F64(waves[1]), F64(waves[2]), F64(waves[3]))
  expected = (cos - cos_before).powi(2)
    + (sin - sin_before).powi(2)
    + F64(energy.leak) * (cos * cos + sin * sin)
  found = energy.of_column(F32(cos), F32(sin), F32(cos_before), F32(sin_before))
  expect F64(found).is_near(expected, 1e-6 * expected)
}
