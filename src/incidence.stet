// Which elements meet at each point of a mesh.
part proofs/incidence

import ./mesh { ElementIndex, Mesh, PointIndex, corners_before }

// The elements at point p are `elements[offsets[p]..offsets[p + 1]]`.
pub type Incidence { offsets: List<u32>, elements: List<ElementIndex> }

// An element is listed once for each corner that it has at the point.
pub fn Incidence.elements_at(self, point: PointIndex) -> [ElementIndex] {
  proved require @has_row(Int(point))
  claim result == @listed_at(point)
  claim never panics

  @elements[@offsets[Int(point)]..@offsets[Int(point) + 1]]
}

pub spec fn Incidence.has_row(self, point: Int) -> Bool {
  0 <= point < @offsets.size - 1 and @offsets[point] <= @offsets[point + 1] <= @elements.size
}

pub spec fn Incidence.listed_at(self, point: PointIndex) -> [ElementIndex] {
  if @has_row(Int(point)) { @elements[@offsets[Int(point)]..@offsets[Int(point) + 1]] } else { [] }
}

// Each point lists all of the elements that have it, and no others.
pub spec fn Incidence.describes(self, mesh: Mesh) -> Bool {
  every point: PointIndex {
    if Int(point) < mesh.points.size {
      @has_row(Int(point))
        and @listed_at(point).size == mesh.corners.count(other => other == point)
        and (every element in @listed_at(point) { mesh.has_corner(Int(element), point) })
        and every corner, other in mesh.corners {
          if other == point {
            @listed_at(point).any(element => Int(element) == mesh.owners[corner])
          }
        }
    }
  }
}

// This is a counting sort of the corners.
pub fn Incidence.new(mesh: Mesh) -> Incidence {
  claim result.describes(mesh)
  claim never panics
  claim terminates

  // Each offset begins at the end of its point's row, and moves down as the row is filled.
  var offsets = find_row_ends(mesh)
  var elements = List.filled(mesh.corners.size, ElementIndex(0))
  spec var slots = mesh.corners.map(_ => 0)
  for i in reverse 0..mesh.elements.size {
    invariant is_filled_from(mesh, corners_before(mesh.elements, i), offsets, elements, slots)

    for corner in reverse Int(mesh.elements[i].first_corner)..Int(mesh.elements[i].end_corner) {
      // Within an element too, the corners from this one on are done.
      invariant is_filled_from(mesh, corner, offsets, elements, slots)

      point = Int(mesh.corners[corner])
      proof fill_one(mesh, corner, offsets, elements, slots, ElementIndex(i))
      offsets[point] -= 1
      elements[offsets[point]] = ElementIndex(i)
      spec slots = slots.with_item_at(corner, Int(offsets[point]))
    }
  }

  Incidence { offsets, elements }
}

fn find_row_ends(mesh: Mesh) -> List<u32> {
  claim result.size == mesh.points.size + 1
  claim every point, end in result { end == row_start(mesh.corners, point + 1) }
  claim never panics
  claim terminates

  var ends = List.filled(mesh.points.size + 1, u32(0))
  for done, point in mesh.corners {
    invariant every other, count in ends { count == uses(mesh.corners[..done], other) }

    ends[Int(point)] += 1
  }

  for i in 1..ends.size {
    invariant every point, end in ends {
      end == if point < i { row_start(mesh.corners, point + 1) } else { uses(mesh.corners, point) }
    }

    ends[i] += ends[i - 1]
  }

  ends
}
