import ./shapes { Shape, SmallElement, bar, mesh_of, plate, tangle }

fn walked(shape: Shape) -> List<Int> {
  mesh = mesh_of(shape)
  order_elements(mesh, Atlas(mesh)).map(element => Int(element))
}

// The most points that are between their first use and their last at one time.
fn widest_front(shape: Shape) -> Int {
  var uses_left = Map<Int, Int>(), in_use = Set<Int>(), widest = 0
  for point in shape.flatten() { uses_left.increment(point) }
  for element in walked(shape) {
    in_use.extend(shape[element])
    widest = max(widest, in_use.size)
    for point in shape[element] {
      uses_left[point] -= 1
      if uses_left[point] == 0 { in_use.swap_remove(point) }
    }
  }

  widest
}

test "each element is visited once" (elements: List<SmallElement>) {
  expect walked(tangle(elements)).sorted() == List.filled_by(elements.size, i => i)
}

test "each element touches an earlier one, unless their piece is done" (
  elements: List<SmallElement>,
) {
  shape = tangle(elements)
  order = walked(shape)
  var seen = Set<Int>()
  for step, element in order {
    if not shape[element].any(point => seen.has(point)) {
      expect order[step..].all(later => not shape[later].any(point => seen.has(point)))
    }

    seen.extend(shape[element])
  }
}

test "the front of a long shape is little more than its cross-section" {
  expect widest_front(plate(10, 100)) <= 11 + 3
  expect widest_front(plate(100, 10)) <= 11 + 3
  expect widest_front(bar(5, 30)) <= 6 * 6 + 2 * 6 + 1
}
