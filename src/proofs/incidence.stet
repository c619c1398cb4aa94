// Why the counting sort puts each corner's element in its point's row.
part of incidence

// Where the point's row begins.
spec fn row_start(corners: [PointIndex], point: Int) -> Int {
  corners.count(other => Int(other) < point)
}

spec fn uses(corners: [PointIndex], point: Int) -> Int {
  corners.count(other => Int(other) == point)
}

// The corners from `first` on are in their rows. `slots` says where each one went.
spec fn is_filled_from(
  mesh: Mesh,
  first: Int,
  offsets: [u32],
  elements: [ElementIndex],
  slots: [Int],
) -> Bool {
  0 <= first <= mesh.corners.size
    and offsets.size == mesh.points.size + 1
    and elements.size == mesh.corners.size
    and slots.size == mesh.corners.size
    and (every point, offset in offsets {
      offset == row_start(mesh.corners, point) + uses(mesh.corners[..first], point)
    })
    and (every point: PointIndex {
      if Int(point) < mesh.points.size {
        every slot in Int(offsets[Int(point)])..row_start(mesh.corners, Int(point) + 1) {
          mesh.has_corner(Int(elements[slot]), point)
        }
      }
    })
    and every corner in first..mesh.corners.size {
      offsets[Int(mesh.corners[corner])]
          <= slots[corner]
          < row_start(mesh.corners, Int(mesh.corners[corner]) + 1)
        and Int(elements[slots[corner]]) == mesh.owners[corner]
    }
}

proof fn rows_touch(corners: [PointIndex], point: Int) {
  claim row_start(corners, point + 1) == row_start(corners, point) + uses(corners, point)
}

proof fn row_comes_first(corners: [PointIndex], a: Int, b: Int) {
  claim if a <= b { row_start(corners, a) <= row_start(corners, b) }
}

proof fn fill_one(
  mesh: Mesh,
  corner: Int,
  offsets: [u32],
  elements: [ElementIndex],
  slots: [Int],
  element: ElementIndex,
) {
  require 0 <= corner < mesh.corners.size, Int(element) == mesh.owners[corner]
  require is_filled_from(mesh, corner + 1, offsets, elements, slots)

  spec point = Int(mesh.corners[corner])
  spec slot = offsets[point] - 1
  claim 0 <= slot < elements.size
    and is_filled_from(
      mesh,
      corner,
      offsets.with_item_at(point, u32(slot)),
      elements.with_item_at(slot, element),
      slots.with_item_at(corner, slot),
    )

  rows_touch(mesh.corners, point)
  prove every other in 0..offsets.size {
    uses(mesh.corners[..corner + 1], other)
      == uses(mesh.corners[..corner], other) + Int(other == point)
  }

  prove every other in 0..offsets.size {
    if other != point {
      slot < offsets[other] or slot >= row_start(mesh.corners, other + 1)
    }
  } by {
    row_comes_first(mesh.corners, point + 1, other)
  }
}
