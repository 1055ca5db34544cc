const yard = Yard { columns: 10, rows: 5 }

test "a cell's center is in that cell" {
  cell = each(0, 9, 10, 49)
  expect yard.cell_at(yard.center_of(cell)) == cell
}

test "a circle covers the cells whose centers it holds, and doesn't wrap round an edge" {
  expect yard.cells_within(vec2(4.5, 2.5), 1) == [14, 23, 24, 25, 34]
  expect yard.cells_within(vec2(9.5, 0.5), 1) == [8, 9, 19]
  expect yard.cells_within(vec2(-20, 2), 3).is_empty()
}

test "a tall window gets a tall lawn" {
  (tall, wide) = (Yard.shaped_for(0.5), Yard.shaped_for(1.6))
  expect tall.rows > tall.columns and wide.columns > wide.rows
}

test "an offset that's turned inside ends on the lawn, and is as long as it can be" (
  x: u8,
  y: u8,
  right: i8,
  down: i8,
) {
  wide = Yard { columns: 100, rows: 60 }
  (center, offset) = (vec2(F32(x), F32(y)) / 255 * wide.size(), vec2(F32(right), F32(down)))
  (near, far) = (center.min(vec2(3, 3)), center.max(vec2(97, 57)))
  corners = [near, far, vec2(near.x, far.y), vec2(far.x, near.y)]
  longest = corners.map(corner => (corner - center).length()).sorted()[3]

  turned = wide.turn_inside(center, offset, 3)
  expect turned.length().is_near(min(offset.length(), longest), 0.001)
  expect ((center + turned).max(near).min(far) - center - turned).length() < 0.001
  if wide.keep_inside(center + offset, 4) == center + offset { expect turned == offset }
}

test "an offset is mirrored off the hedge, swung along it, or else cut short at the far corner" {
  (wide, center) = (Yard { columns: 100, rows: 60 }, vec2(90, 27))
  expect wide.turn_inside(center, vec2(20, 5), 3) == vec2(-20, 5)
  expect wide.turn_inside(center, vec2(0, -50), 3) == vec2(-40, 30)
  expect wide.turn_inside(center, vec2(500, 0), 3) == vec2(-87, 30)
}
