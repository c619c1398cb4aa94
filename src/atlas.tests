import ./shapes { SmallElement, mesh_of, plate, tangle }

test "each point lists the elements that have a corner there" (elements: List<SmallElement>) {
  shape = tangle(elements)
  atlas = Atlas(mesh_of(shape))
  for point in 0..shapes.point_count(shape) {
    var expected = List<Int>()
    for element, corners in shape { expected.grow_by(corners.count(p => p == point), element) }
    expect atlas.elements_at(PointIndex(point)).map(element => Int(element)) == expected
  }
}

test "a strip starts at a corner of one of its short edges" {
  atlas = Atlas(mesh_of(plate(2, 10)))
  end = atlas.ends.map(point => Int(point)).sorted()
  expect end == [0, 1, 2] or end == [30, 31, 32]
  expect atlas.starts.size == 1 and [end[0], end[2]].has(Int(atlas.starts[0]))
}

test "each piece has one start, and a point with no elements has none" {
  atlas = Atlas(mesh_of([[0, 1], [5, 6], [1, 2], [8]]))
  expect atlas.starts.map(point => Int(point)) == [0, 5, 8]
}
