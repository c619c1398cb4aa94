import ./helpers/shapes { mesh_of, plate }

test "a strip starts at a corner of one of its short edges" {
  atlas = Atlas(mesh_of(plate(2, 10)))
  end = atlas.ends.map(point => Int(point)).sorted()
  expect end == [0, 1, 2] or end == [30, 31, 32]
  expect atlas.starts.size == 1 and [end[0], end[2]].has(Int(atlas.starts[0]))
}

test "each piece has one start, and a point with no elements has none" {
  atlas = Atlas(mesh_of([[0, 1], [5, 6], [1, 2], [8]]))
  expect atlas.starts.map(point => Int(point)) == [0, 5, 8]
}
