// Why the windows cover a shape, although their floats are rounded.
part of templates

proof fn windows_fit(tiling: Tiling, paper: Paper) {
  require 1 <= tiling.rows <= 22, 1 <= tiling.columns <= 22
  require tiling.corner.x.abs() <= 1e4, tiling.corner.y.abs() <= 1e4
  require identical(tiling.tile, paper.frame().extent())
  claim tiling.fits(paper)
}

// Which of the first `rows` rows has the point.
spec fn row_of(tiling: Tiling, point: Point, rows: Int) -> Int {
  require 1 <= rows <= 22
  claim 0 <= result < rows
  claim if tiling.corner_of(rows, 0).y <= point.y <= tiling.corner_of(0, 0).y {
    tiling.corner_of(result + 1, 0).y <= point.y <= tiling.corner_of(result, 0).y
  }

  if rows == 1 or point.y <= tiling.corner_of(rows - 1, 0).y {
    rows - 1
  } else {
    row_of(tiling, point, rows - 1)
  }
}

// Which of the first `columns` columns has the point.
spec fn column_of(tiling: Tiling, point: Point, columns: Int) -> Int {
  require 1 <= columns <= 22
  claim 0 <= result < columns
  claim if tiling.corner_of(0, 0).x <= point.x <= tiling.corner_of(0, columns).x {
    tiling.corner_of(0, result).x <= point.x <= tiling.corner_of(0, result + 1).x
  }

  if columns == 1 or tiling.corner_of(0, columns - 1).x <= point.x {
    columns - 1
  } else {
    column_of(tiling, point, columns - 1)
  }
}
