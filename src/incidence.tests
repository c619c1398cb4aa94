import ./helpers/shapes { SmallElement, mesh_of, tangle }

test "each point lists the elements that have a corner there" (elements: List<SmallElement>) {
  shape = tangle(elements)
  incidence = Incidence(mesh_of(shape))
  for point in 0..shapes.point_count(shape) {
    var expected = List<Int>()
    for element, corners in shape { expected.grow_by(corners.count(p => p == point), element) }
    expect incidence.elements_at(PointIndex(point)).map(element => Int(element)) == expected
  }
}
