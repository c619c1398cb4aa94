// What every walk needs to know about a mesh's shape. It's worked out once, at startup.
part proofs/atlas

import ./incidence { Incidence }
import ./mesh { ElementIndex, Mesh, PointIndex }
import ./pieces { are_linked }

pub type Atlas {
  pub readonly mesh: Frozen<Mesh>,
  pub readonly incidence: Incidence,
  // For each connected piece of the mesh, a point at one of its ends.
  pub readonly starts: List<PointIndex>,
  // The points at those ends, such as the whole end face of a girder.
  pub readonly ends: Set<PointIndex>,
}
  claim @incidence.describes(@mesh.value)
  claim every start in @starts { Int(start) < @mesh.points.size }

  // No piece of the mesh is left without a start.
  claim every point in @mesh.corners { has_start(@mesh.value, @starts, point) }

pub spec fn has_start(mesh: Mesh, starts: [PointIndex], point: PointIndex) -> Bool {
  any start in starts { are_linked(mesh, start, point) }
}

pub fn Atlas.new(take mesh: Mesh) -> Atlas {
  claim identical(result.mesh.value, old mesh)
  claim never panics
  claim terminates

  incidence = Incidence(mesh)
  var starts = List<PointIndex>(), ends = Set<PointIndex>()
  var first_search = Reached(mesh), second_search = Reached(mesh)
  for point in mesh.corners {
    invariant every other: PointIndex {
      if first_search.has(other) { has_start(mesh, starts, other) }
    }

    if first_search.points[point] { continue }

    // What's farthest from any point is at one end, and what's farthest from there is the other.
    one_end = outermost(incidence, farthest_from(mesh, incidence, point, edit first_search))
    other_end = farthest_from(mesh, incidence, one_end, edit second_search)
    start = outermost(incidence, other_end)
    prove every other: PointIndex {
      if are_linked(mesh, point, other) { are_linked(mesh, start, other) }
    } by {
      pieces.links_join(mesh, point, start, other)
    }

    starts.push(start)
    ends.extend(other_end)
  }

  Atlas { mesh: Frozen.of(mesh), incidence, starts, ends }
}

type Reached { points: SideTable<PointIndex, Bool>, elements: SideTable<ElementIndex, Bool> }

fn Reached.new(mesh: Mesh) -> Reached {
  Reached {
    points: SideTable.filled(mesh.points, false),
    elements: SideTable.filled(mesh.elements, false),
  }
}

// Returns the last level of a breadth-first search, and marks all of the piece as reached.
fn farthest_from(
  mesh: Mesh,
  incidence: Incidence,
  start: PointIndex,
  edit reached: Reached,
) -> List<PointIndex> {
  proved require incidence.describes(mesh) and reached.is_sized_for(mesh)
  proved require Int(start) < mesh.points.size
  claim not result.is_empty() and are_in_piece(mesh, start, result)
  claim reached.grew_from(old reached, mesh, start)
  claim never panics
  claim terminates

  var level: List<PointIndex> = [start]
  reached.points[start] = true
  loop {
    invariant not level.is_empty() and are_in_piece(mesh, start, level)
    decreases reached.points_left()

    spec left = reached.points_left()
    var next_level = List<PointIndex>()
    for point in level {
      invariant are_in_piece(mesh, start, next_level)
        and reached.grew_from(old reached, mesh, start)

      for element in incidence.elements_at(point) {
        invariant reached.points_left() + next_level.size == left

        if replace(edit reached.elements[element], true) { continue }
        for neighbor in mesh.points_of(element) {
          invariant reached.points_left() + next_level.size == left

          proof pieces.an_element_links(mesh, Int(element), point, neighbor)
          proof pieces.links_join(mesh, start, point, neighbor)
          if not replace(edit reached.points[neighbor], true) { next_level.push(neighbor) }
        }
      }
    }

    if next_level.is_empty() { return level }
    level = next_level
  }
}

// Returns the point with the fewest elements, which is likely to be at an edge or a corner.
fn outermost(incidence: Incidence, level: [PointIndex]) -> PointIndex {
  proved require not level.is_empty() and every point in level { incidence.has_row(Int(point)) }
  claim level.has(result)

  level.min_by(point => incidence.elements_at(point).size) else panic("a level is never empty")
}
