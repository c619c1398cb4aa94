import ./helpers/exhaustive { fewest_sends }
import ./helpers/shapes { Shape, Slack, SmallElement, mesh_of, tangle }

// Takes the elements in the order that they're listed.
fn choose_in_order(shape: Shape, limit: Size) -> Releases {
  choose(mesh_of(shape), List.filled_by(shape.size, i => ElementIndex(i)), limit)
}

// Follows the releases as a caller would, and returns how many points it's sent.
fn count_sends(shape: Shape, releases: Releases, limit: Int) -> Int {
  var held = Set<Int>(), sends = 0, corner = 0
  for corners in shape {
    for point in corners { sends += Int(held.add(point)) }
    expect held.size <= limit
    for point in corners {
      if releases.by_corner[corner] { expect held.swap_remove(point) }
      corner += 1
    }
  }

  expect held.is_empty()
  sends
}

test "no other choice of releases sends fewer points" (elements: List<SmallElement>, slack: Slack) {
  shape = tangle(elements)
  limit = mesh_of(shape).smallest_limit + slack
  releases = choose_in_order(shape, limit)
  sends = count_sends(shape, releases, limit)
  expect sends == fewest_sends(shape, limit)
  expect releases.repeats == sends - Set.of(shape.flatten()).size
}

test "the point that's needed last is dropped, right after its latest use" {
  releases = choose_in_order([[0], [1], [2], [1], [0]], 2)
  expect releases == Releases { by_corner: [true, false, true, true, true], repeats: 1 }
}

test "an order is given up just when it has as many repeats as the one to beat" {
  mesh = mesh_of([[0], [1], [0], [1]])
  order = route.file_order(4)
  expect choose_if_fewer(mesh, order, 1, each(1, 2)) is none
  expect choose_if_fewer(mesh, order, 1, 3)
    == Releases { by_corner: [true, true, true, true], repeats: 2 }
}

test "a collapsed element releases a point once" {
  expect choose_in_order([[0, 1, 0]], 2).by_corner == [false, true, true]
}
