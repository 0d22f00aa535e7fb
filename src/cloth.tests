import ./helpers { measure }
import ./weave

const strip = Painting {
  warp: Yarn { per_cm: 14.0, seed: 1 },
  weft: Yarn { per_cm: 10.0, seed: 2, band_depth: 0.0 },
  width: 8.0,
  height: 2.0,
}

test "the map shows the bands that the cloth was woven with" {
  measured = measure(Painting { ..strip, left: 3.0 }.x_ray(254), 254)
  for column in 0..measured.vertical.columns {
    middle = 3.0 + 4.0 + (F64(column) + 0.5 - F64(measured.vertical.columns) / 2.0) / 4.0
    woven = 10_000.0 / 14.0 * (1.0 + 0.06 * smooth_noise(1, middle / band_width))
    expect measured.vertical.at(column, 1) is some(cell) and F64(cell.spacing).is_near(woven, 8.0)
    expect measured.horizontal.at(column, 1) is some(cell) and (cell.spacing - 1000).abs() <= 10
  }
}

test "thick paint hides the weave, and only where it lies" {
  painting = Painting { ..strip, thick_paint: [Disc { x: 2.0, y: 1.0, radius: 1.5 }] }
  map = measure(painting.x_ray(254), 254).map(each(weave.Direction.all))
  for row in 0..map.rows {
    for column in 4..8 { expect map.at(column, row) is none }
    for column in 14..map.columns { expect map.at(column, row) is not none }
  }
}
