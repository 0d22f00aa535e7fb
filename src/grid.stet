// Where the filters' windows lie along one side of an image.
//
// Windows are 1 cm wide and 2.5 mm apart at every resolution, so any two images' maps can be
// compared cell by cell. They're laid out from the middle, so that turning or flipping the image
// puts the same pixels under a window.

// Below 200, the finest threads have too few pixels. The upper limit keeps a window under 1,000.
pub type Dpi = Int where 200 <= it <= 2400

pub const cells_per_cm = 4

// Returns the even number of pixels that's nearest to 1 cm.
pub fn window_size(dpi: Dpi) -> Size { (dpi * 50 + 127) / 254 * 2 }

// Returns the first pixel of each window. There's an even number of them, and may be none.
pub fn window_starts(length: Size, dpi: Dpi) -> List<Size> {
  require length <= 1 << 50

  // Every window is inside the image.
  claim every start in result { start + window_size(dpi) <= length }

  // Seen from the other end, the windows are in the same places.
  claim every i in 0..result.size {
    result[i] == length - (result[result.size - 1 - i] + window_size(dpi))
  }

  claim are_spread(result)
  claim result.size <= length
  claim never panics

  slack = length - window_size(dpi)
  var first_half = List<Size>()
  while 2 * distance_from_middle(first_half.size, dpi) <= slack {
    invariant every i, start in first_half { start == slack / 2 - distance_from_middle(i, dpi) }

    first_half.push(slack / 2 - distance_from_middle(first_half.size, dpi))
  }

  half = first_half.size
  List.filled_by(2 * half, i => if i < half {
    first_half[half - 1 - i]
  } else {
    slack - first_half[i - half]
  })
}

// They're in order, and far enough apart that 32 pixels can only complete two of them.
pub spec fn are_spread(starts: [Size]) -> Bool {
  every j in 0..starts.size {
    every i in 0..j { starts[j] - starts[i] >= 16 * (j - i) }
  }
}

// Returns 1.25 mm, 3.75 mm, 6.25 mm and so on, in pixels. Each is rounded by itself, so that the
// errors don't add up across a wide image.
fn distance_from_middle(index: Size, dpi: Dpi) -> Size { (2 * index + 1) * dpi * 25 / 508 }

test window_size {
  200  => 78
  254  => 100
  300  => 118
  2400 => 944
}

test "windows are 2.5 mm apart" {
  expect window_starts(123, 254) == []
  expect window_starts(124, 254) == [0, 24]
  expect window_starts(201, 254) == [13, 38, 63, 88]
}

test "windows don't drift, and reach both edges" (length: u16, dpi: Dpi) {
  starts = window_starts(length, dpi)
  step = F64(dpi) / 2.54 / 4.0
  slack = F64(Int(length) - window_size(dpi))
  expect F64(starts.size + 1) * step > slack
  for i, start in starts {
    expect F64(start).is_near(slack / 2.0 + (F64(i) - F64(starts.size - 1) / 2.0) * step, 1.0)
  }
}
