import ./helpers { points }

// It's 1% loose for some points, each of which moves the threads by 25 µm, and then as tight. It
// does that twice, since once would be two even cloths and a seam.
pub fn wavering(length: Size) -> Profile {
  wave = List.filled<Spacing?>(length, 1010) + List.filled<Spacing?>(length, 990)
  points(wave + wave)
}

pub fn margins_of(profile: Profile) -> List<Int> {
  profile.filter_map(point => point.map(found => Int(found.margin)))
}

fn margins(profile: Profile, dpi: Dpi) -> List<Int> { margins_of(widened(profile, dpi)) }

test "threads that stray less than 0.25 mm have a margin of a pixel in each centimeter" {
  expect margins(wavering(9), 200) == List.filled(36, 13)
  expect margins(wavering(9), 600) == List.filled(36, 5)
  expect margins(wavering(10), 200) == List.filled(40, 0)
}

// At 254 dpi, a pixel is 100 µm. The threads stray by about 20 µm for each point of `wave`.
fn has_ripple_margin(spacing: Spacing, wave: Size) -> Bool {
  side = List.filled_by<Spacing?>(60, i => spacing + if i / wave % 2 == 0 { 4 } else { -4 })
  margins(points(side + List.filled<Spacing?>(16, spacing + 40) + side), 254).all(one => one > 0)
}

test has_ripple_margin {
  500, 3 => true
  500, 6 => false
  550, 2 => true
  550, 3 => false
  525, 1 => true
  525, 2 => false
}

test "a stretch with a seam only counts as even if no other stretch has bands" {
  side = List.filled<Spacing?>(40, 1000)
  seamed = points(side + List.filled<Spacing?>(8, 1080) + side + [none])
  expect margins(seamed + wavering(9), 200)[0] == 13
  expect margins(seamed + wavering(10), 200)[0] == 0
  expect margins(wavering(9) + [none] + wavering(10), 200)[0] == 13
}

test "a point beside an unclear one may be off by half a thread, and the next by a quarter" {
  expect margins(wavering(10) + [none] + wavering(10), 200)
    == List.filled(38, 0) + [25, 50, 52, 26] + List.filled(38, 0)
}
