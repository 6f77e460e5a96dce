import vectors { vec2, vec4 }

// The red rises from left to right.
fn corner(x: F64, y: F64) -> Corner {
  Corner { at: vec2(x, y), color: vec4(x * 100.0, 2.0, 3.0, 128.0) }
}

test "two triangles blend across a square, with no seam and no spill" {
  var raster = Raster(3, 2)
  raster.fill_triangle(corner(0.0, 0.0), corner(2.0, 0.0), corner(0.0, 2.0))
  raster.fill_triangle(corner(2.0, 0.0), corner(2.0, 2.0), corner(0.0, 2.0))
  row: List<u8> = [50, 2, 3, 128, 150, 2, 3, 128, 0, 0, 0, 0]
  expect raster.bytes == row + row
}

test "a triangle may run off the picture" {
  var raster = Raster(1, 1)
  raster.fill_triangle(corner(-9.0, -9.0), corner(30.0, -9.0), corner(-9.0, 30.0))
  expect raster.bytes == [50, 2, 3, 128]
}
