import ./releases
import ./helpers/shapes { Shape, SmallElement, bar, mesh_of, plate, tangle }

const plenty = 1_000_000

type Limit = Int where 4 <= it <= 12

fn walked(shape: Shape, limit: Size) -> List<Int> {
  mesh = mesh_of(shape)
  order_elements(Atlas(mesh), limit).map(element => Int(element))
}

// The most points that are between their first use and their last at one time.
fn widest_front(shape: Shape) -> Int {
  var uses_left = Map<Int, Int>(), in_use = Set<Int>(), widest = 0
  for point in shape.flatten() { uses_left.increment(point) }
  for element in walked(shape, plenty) {
    in_use.extend(shape[element])
    widest = max(widest, in_use.size)
    for point in shape[element] {
      uses_left[point] -= 1
      if uses_left[point] == 0 { in_use.swap_remove(point) }
    }
  }

  widest
}

test "each element is visited once" (elements: List<SmallElement>, limit: Limit) {
  expect walked(tangle(elements), limit).sorted() == List.filled_by(elements.size, i => i)
}

test "each element touches an earlier one, unless their piece is done" (
  elements: List<SmallElement>,
  limit: Limit,
) {
  shape = tangle(elements)
  order = walked(shape, limit)
  var seen = Set<Int>()
  for step, element in order {
    if not shape[element].any(point => seen.has(point)) {
      expect order[step..].all(later => not shape[later].any(point => seen.has(point)))
    }

    seen.extend(shape[element])
  }
}

test "the front of a long shape is little more than its cross-section" {
  expect widest_front(plate(10, 100)) <= 11 + 3
  expect widest_front(plate(100, 10)) <= 11 + 3
  expect widest_front(bar(5, 30)) <= 6 * 6 + 2 * 6 + 1
}

fn repeats(shape: Shape, limit: Size) -> Int {
  mesh = mesh_of(shape)
  releases.choose(mesh, order_elements(Atlas(mesh), limit), limit).repeats
}

test "nothing is repeated if the sweep's front fits" (elements: List<SmallElement>) {
  shape = tangle(elements)
  expect repeats(shape, widest_front(shape)) == 0
}

// A plain sweep would repeat more than half of the points of each.
test "a limit well under the cross-section costs few repeats" {
  wide = plate(100, 150)
  expect repeats(wide, 25) < shapes.point_count(wide) / 5
  thick = bar(15, 30)
  expect repeats(thick, 128) < shapes.point_count(thick) / 3
}
