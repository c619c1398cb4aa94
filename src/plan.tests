import ./mesh { Label, Point, PointIndex }

const origin = Point { id: 1, x: 0.0, y: 0.0, z: 0.0 }
const label = Label { id: 1, kind: 1, group: 1 }

fn id_of(point: Point, element: Label, corners: [Int], limit: Size) -> u64 {
  var mesh = Mesh()
  _ = mesh.add_point(point)
  _ = mesh.add_point(Point { ..origin, id: 2 })
  mesh.add_element(element, corners.map(i => PointIndex(i)))
  Plan(Atlas(mesh), limit).id
}

test "the id changes with the limit, and with anything that a caller is sent" {
  ids = [
    id_of(origin, label, [0, 1], 2),
    id_of(origin, label, [0, 1], 3),
    id_of(origin, label, [1, 0], 2),
    id_of(Point { ..origin, id: 3 }, label, [0, 1], 2),
    id_of(Point { ..origin, x: 1.0 }, label, [0, 1], 2),
    id_of(Point { ..origin, y: 1.0 }, label, [0, 1], 2),
    id_of(Point { ..origin, z: 1.0 }, label, [0, 1], 2),
    id_of(origin, Label { ..label, id: 2 }, [0, 1], 2),
    id_of(origin, Label { ..label, kind: 2 }, [0, 1], 2),
    id_of(origin, Label { ..label, group: 2 }, [0, 1], 2),
  ]
  expect Set.of(ids).size == ids.size
  expect id_of(origin, label, [0, 1], 2) == ids[0]
}

test "the id changes if the same mesh is ordered or released differently" {
  (a, b) = (ElementIndex(0), ElementIndex(1))
  early = Releases { by_corner: [true, true], repeats: 1 }
  late = Releases { by_corner: [false, true], repeats: 0 }
  expect identify(Mesh(), 1, [a, b], early) != identify(Mesh(), 1, [b, a], early)
  expect identify(Mesh(), 1, [a, b], early) != identify(Mesh(), 1, [a, b], late)
}
