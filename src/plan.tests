import ./helpers/exhaustive { fewest_sends }
import ./mesh { Label, Point, PointIndex }
import ./helpers/shapes {
  Shape, Slack, SmallElement, bar_in_rows, group_of, mesh_of, plate, plate_in_rows, tangle,
  whole_of,
}

const origin = Point { id: 1, x: 0.0, y: 0.0, z: 0.0 }
const label = Label { id: 1, kind: 1, group: 1 }

fn id_of(point: Point, element: Label, corners: [Int], limit: Size) -> u64 {
  var mesh = Mesh()
  _ = mesh.add_point(point)
  _ = mesh.add_point(Point { ..origin, id: 2 })
  mesh.add_element(element, corners.map(i => PointIndex(i)))
  Plan(whole_of(mesh), limit).id
}

test "the id changes with the limit, and with anything that a caller is sent" {
  ids = [
    id_of(origin, label, [0, 1], 2),
    id_of(origin, label, [0, 1], 3),
    id_of(origin, label, [1, 0], 2),
    id_of(Point { ..origin, id: 3 }, label, [0, 1], 2),
    id_of(Point { ..origin, x: 1.0 }, label, [0, 1], 2),
    id_of(Point { ..origin, y: 1.0 }, label, [0, 1], 2),
    id_of(Point { ..origin, z: 1.0 }, label, [0, 1], 2),
    id_of(origin, Label { ..label, id: 2 }, [0, 1], 2),
    id_of(origin, Label { ..label, kind: 99 }, [0, 1], 2),
    id_of(origin, Label { ..label, group: 2 }, [0, 1], 2),
  ]
  expect Set.of(ids).size == ids.size
  expect id_of(origin, label, [0, 1], 2) == ids[0]
}

test "the id changes if the same mesh is ordered or released differently" {
  (a, b) = (ElementIndex(0), ElementIndex(1))
  early = Releases { by_corner: [true, true], repeats: 1 }
  late = Releases { by_corner: [false, true], repeats: 0 }
  expect identify(Mesh(), 1, [a, b], early) != identify(Mesh(), 1, [b, a], early)
  expect identify(Mesh(), 1, [a, b], early) != identify(Mesh(), 1, [a, b], late)
}

fn fewest_repeats(shape: Shape, limit: Int) -> Int {
  fewest_sends(shape, limit) - Set.of(shape.flatten()).size
}

// The plan has the file's order just when that needs fewer repeats than the walk's.
fn check_order(shape: Shape, slack: Int) {
  whole = whole_of(mesh_of(shape))
  limit = whole.smallest_limit + slack
  walked = walk.order_elements(whole.atlas.value, limit).map(element => Int(element))
  for_walk = fewest_repeats(walked.map(i => shape[i]), limit)
  for_file = fewest_repeats(shape, limit)

  plan = Plan(whole, limit)
  expect plan.repeats == min(for_walk, for_file)
  expect plan.order.map(element => Int(element))
    == if for_file < for_walk { List.filled_by(shape.size, i => i) } else { walked }
}

test "any mesh gets the better of the two orders" (elements: List<SmallElement>, slack: Slack) {
  check_order(tangle(elements), slack)
}

type Side = Int where 1 <= it <= 4
type Place = Int where 0 <= it < 16

// The file's order seldom wins in a tangle. Here it wins, ties and loses, often by one repeat.
test "a plate that's listed nearly in rows gets the better of the two orders" (
  width: Side,
  length: Side,
  swaps: [(Place, Place)?; 2],
  slack: Slack,
) {
  var shape = plate_in_rows(width, length)
  for pair in swaps {
    if pair is some((a, b)) { shape.swap(a % shape.size, b % shape.size) }
  }

  check_order(shape, slack)
}

test "a girder that's listed by cross-sections needs no repeats, if the file's front fits" {
  whole = whole_of(mesh_of(bar_in_rows(20, 200)))
  expect Plan(whole, 470).repeats == 0
  expect Plan(whole, 464).repeats == 0
  expect Plan(whole, 463).repeats > 0
}

// The chosen elements are in group 1. The others are left out if `is_alone`.
fn marked_mesh(shape: Shape, is_chosen: [Bool], is_alone: Bool) -> Mesh {
  var mesh = Mesh()
  for i in 0..shapes.point_count(shape) { _ = mesh.add_point(shapes.point_at(i)) }
  for id, corners in shape {
    if is_alone and not is_chosen[id] { continue }
    marked = Label { id, kind: shapes.kind, group: Int(is_chosen[id]) }
    mesh.add_element(marked, corners.map(point => PointIndex(point)))
  }

  mesh
}

// Each step's element id, and which of its corners are released.
fn steps_of(plan: Plan) -> List<(Int, List<Bool>)> {
  plan.order.map(index => {
    element = plan.mesh().elements[index]
    count = Int(element.end_corner - element.first_corner)
    (element.label.id, List.filled_by(count, i => plan.released.has(element.first_corner + i)))
  })
}

fn check_part(shape: Shape, is_chosen: [Bool], slack: Int) {
  part = group_of(whole_of(marked_mesh(shape, is_chosen, false)), 1)
  alone = whole_of(marked_mesh(shape, is_chosen, true))
  limit = alone.mesh().smallest_limit + slack
  (plan, expected) = (Plan(part, limit), Plan(alone, limit))
  expect steps_of(plan) == steps_of(expected) and plan.repeats == expected.repeats
  expect (plan.id == Plan(whole_of(part.mesh()), max(limit, part.mesh().smallest_limit)).id)
    == not is_chosen.has(false)
}

test "any part is planned like a file that has only its elements" (
  elements: List<(SmallElement, Bool)>,
  slack: Slack,
) {
  check_part(tangle(elements.map(it => it.0)), elements.map(it => it.1), slack)
}

test "so is a plate with holes, in either order" (holes: [u8; 12], slack: Slack) {
  shape = each(plate(7, 7), plate_in_rows(7, 7))
  is_chosen = List.filled_by(shape.size, i => not holes.any(hole => hole % 49 == i))
  check_part(shape, is_chosen, 2 * slack)
}
