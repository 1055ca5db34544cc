const yard = Yard { columns: 10, rows: 5 }

test "a cell's center is in that cell" {
  cell = each(0, 9, 10, 49)
  expect yard.cell_at(yard.center_of(cell)) == cell
}

test "a circle covers the cells whose centers it holds, and doesn't wrap round an edge" {
  expect yard.cells_within(vec2(4.5, 2.5), 1) == [14, 23, 24, 25, 34]
  expect yard.cells_within(vec2(9.5, 0.5), 1) == [8, 9, 19]
  expect yard.cells_within(vec2(-20, 2), 3).is_empty()
}

test "a tall window gets a tall lawn" {
  (tall, wide) = (Yard.shaped_for(0.5), Yard.shaped_for(1.6))
  expect tall.rows > tall.columns and wide.columns > wide.rows
}
