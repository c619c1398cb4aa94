import ./exhaustive { fewest_sends }
import ./mesh { Label, Point, PointIndex }
import ./shapes { Shape, SmallElement, bar_in_rows, mesh_of, plate_in_rows, tangle }

const origin = Point { id: 1, x: 0.0, y: 0.0, z: 0.0 }
const label = Label { id: 1, kind: 1, group: 1 }

fn id_of(point: Point, element: Label, corners: [Int], limit: Size) -> u64 {
  var mesh = Mesh()
  _ = mesh.add_point(point)
  _ = mesh.add_point(Point { ..origin, id: 2 })
  mesh.add_element(element, corners.map(i => PointIndex(i)))
  Plan(Atlas(mesh), limit).id
}

test "the id changes with the limit, and with anything that a caller is sent" {
  ids = [
    id_of(origin, label, [0, 1], 2),
    id_of(origin, label, [0, 1], 3),
    id_of(origin, label, [1, 0], 2),
    id_of(Point { ..origin, id: 3 }, label, [0, 1], 2),
    id_of(Point { ..origin, x: 1.0 }, label, [0, 1], 2),
    id_of(Point { ..origin, y: 1.0 }, label, [0, 1], 2),
    id_of(Point { ..origin, z: 1.0 }, label, [0, 1], 2),
    id_of(origin, Label { ..label, id: 2 }, [0, 1], 2),
    id_of(origin, Label { ..label, kind: 99 }, [0, 1], 2),
    id_of(origin, Label { ..label, group: 2 }, [0, 1], 2),
  ]
  expect Set.of(ids).size == ids.size
  expect id_of(origin, label, [0, 1], 2) == ids[0]
}

test "the id changes if the same mesh is ordered or released differently" {
  (a, b) = (ElementIndex(0), ElementIndex(1))
  early = Releases { by_corner: [true, true], repeats: 1 }
  late = Releases { by_corner: [false, true], repeats: 0 }
  expect identify(Mesh(), 1, [a, b], early) != identify(Mesh(), 1, [b, a], early)
  expect identify(Mesh(), 1, [a, b], early) != identify(Mesh(), 1, [a, b], late)
}

fn fewest_repeats(shape: Shape, limit: Int) -> Int {
  fewest_sends(shape, limit) - Set.of(shape.flatten()).size
}

// The plan has the file's order just when that needs fewer repeats than the walk's.
fn check_order(shape: Shape, slack: Int) {
  atlas = Atlas(mesh_of(shape))
  limit = atlas.mesh.smallest_limit + slack
  walked = walk.order_elements(atlas, limit).map(element => Int(element))
  for_walk = fewest_repeats(walked.map(i => shape[i]), limit)
  for_file = fewest_repeats(shape, limit)

  plan = Plan(atlas, limit)
  expect plan.repeats == min(for_walk, for_file)
  expect plan.order.map(element => Int(element))
    == if for_file < for_walk { List.filled_by(shape.size, i => i) } else { walked }
}

type Slack = Int where 0 <= it <= 3

test "any mesh gets the better of the two orders" (elements: List<SmallElement>, slack: Slack) {
  check_order(tangle(elements), slack)
}

type Side = Int where 1 <= it <= 4
type Place = Int where 0 <= it < 16

// The file's order seldom wins in a tangle. Here it wins, ties and loses, often by one repeat.
test "a plate that's listed nearly in rows gets the better of the two orders" (
  width: Side,
  length: Side,
  swaps: [(Place, Place)?; 2],
  slack: Slack,
) {
  var shape = plate_in_rows(width, length)
  for pair in swaps {
    if pair is some((a, b)) { shape.swap(a % shape.size, b % shape.size) }
  }

  check_order(shape, slack)
}

test "a girder that's listed by cross-sections needs no repeats, if the file's front fits" {
  atlas = Atlas(mesh_of(bar_in_rows(20, 200)))
  expect Plan(atlas, 470).repeats == 0
  expect Plan(atlas, 464).repeats == 0
  expect Plan(atlas, 463).repeats > 0
}
