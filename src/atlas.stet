// What every walk needs to know about a mesh's shape. It's worked out once, at startup.
import ./incidence { Incidence }
import ./mesh { ElementIndex, Mesh, PointIndex }

pub type Atlas {
  pub readonly mesh: Frozen<Mesh>,
  pub readonly incidence: Incidence,
  // For each connected piece of the mesh, a point at one of its ends.
  pub readonly starts: List<PointIndex>,
  // The points at those ends, such as the whole end face of a girder.
  pub readonly ends: Set<PointIndex>,
}
  claim @incidence.describes(@mesh.value)

pub fn Atlas.new(take mesh: Mesh) -> Atlas {
  claim identical(result.mesh.value, old mesh)

  incidence = Incidence(mesh)
  var starts = List<PointIndex>(), ends = Set<PointIndex>()
  var first_search = Reached(mesh), second_search = Reached(mesh)
  for point in mesh.corners {
    if first_search.points[point] { continue }

    // What's farthest from any point is at one end, and what's farthest from there is the other.
    one_end = farthest_from(mesh, incidence, point, edit first_search)
    other_end = farthest_from(mesh, incidence, outermost(incidence, one_end), edit second_search)
    starts.push(outermost(incidence, other_end))
    ends.extend(other_end)
  }

  Atlas { mesh: Frozen.of(mesh), incidence, starts, ends }
}

type Reached { points: SideTable<PointIndex, Bool>, elements: SideTable<ElementIndex, Bool> }

fn Reached.new(mesh: Mesh) -> Reached {
  Reached {
    points: SideTable.filled(mesh.points, false),
    elements: SideTable.filled(mesh.elements, false),
  }
}

// Returns the last level of a breadth-first search, and marks all of the piece as reached.
fn farthest_from(
  mesh: Mesh,
  incidence: Incidence,
  start: PointIndex,
  edit reached: Reached,
) -> List<PointIndex> {
  var level: List<PointIndex> = [start]
  reached.points[start] = true
  loop {
    var next_level = List<PointIndex>()
    for point in level {
      for element in incidence.elements_at(point) {
        if replace(edit reached.elements[element], true) { continue }
        for neighbor in mesh.points_of(element) {
          if not replace(edit reached.points[neighbor], true) { next_level.push(neighbor) }
        }
      }
    }

    if next_level.is_empty() { return level }
    level = next_level
  }
}

// Returns the point with the fewest elements, which is likely to be at an edge or a corner.
fn outermost(incidence: Incidence, level: [PointIndex]) -> PointIndex {
  level.min_by(point => incidence.elements_at(point).size) else panic("a level is never empty")
}
