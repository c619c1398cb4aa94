// What every walk needs to know about a mesh's shape. It's worked out once, at startup.
import ./mesh { ElementIndex, Mesh, PointIndex }

pub type Atlas {
  pub readonly mesh: Frozen<Mesh>,
  // The elements at point p are `elements[offsets[p]..offsets[p + 1]]`.
  offsets: List<u32>,
  elements: List<ElementIndex>,
  // For each connected piece of the mesh, a point at one of its ends.
  pub readonly starts: List<PointIndex> = [],
  // The points at those ends, such as the whole end face of a girder.
  pub readonly ends: Set<PointIndex> = Set(),
}

pub fn Atlas.new(take source: Mesh) -> Atlas {
  mesh = Frozen.of(source)
  var atlas = list_elements_by_point(mesh)
  var first_search = Reached(mesh.value), second_search = Reached(mesh.value)
  for point in mesh.corners {
    if first_search.points[point] { continue }

    // What's farthest from any point is at one end, and what's farthest from there is the other.
    one_end = atlas.farthest_from(point, edit first_search)
    other_end = atlas.farthest_from(atlas.outermost(one_end), edit second_search)
    atlas.starts.push(atlas.outermost(other_end))
    atlas.ends.extend(other_end)
  }

  atlas
}

// An element is listed once for each corner that it has at the point.
pub fn Atlas.elements_at(self, point: PointIndex) -> [ElementIndex] {
  @elements[@offsets[Int(point)]..@offsets[Int(point) + 1]]
}

// This is a counting sort of the corners.
fn list_elements_by_point(mesh: Frozen<Mesh>) -> Atlas {
  var offsets = List.filled(mesh.points.size + 1, u32(0))
  for point in mesh.corners { offsets[Int(point)] += 1 }
  for i in 1..offsets.size { offsets[i] += offsets[i - 1] }

  // Each offset begins at the end of its point's range, and moves down as the range is filled.
  var elements = List.filled(mesh.corners.size, ElementIndex(0))
  for i in reverse 0..mesh.elements.size {
    element = ElementIndex(i)
    for point in mesh.points_of(element) {
      offsets[Int(point)] -= 1
      elements[offsets[Int(point)]] = element
    }
  }

  Atlas { mesh, offsets, elements }
}

type Reached { points: SideTable<PointIndex, Bool>, elements: SideTable<ElementIndex, Bool> }

fn Reached.new(mesh: Mesh) -> Reached {
  Reached {
    points: SideTable.filled(mesh.points, false),
    elements: SideTable.filled(mesh.elements, false),
  }
}

// Returns the last level of a breadth-first search, and marks all of the piece as reached.
fn Atlas.farthest_from(self, start: PointIndex, edit reached: Reached) -> List<PointIndex> {
  var level: List<PointIndex> = [start]
  reached.points[start] = true
  loop {
    var next_level = List<PointIndex>()
    for point in level {
      for element in @elements_at(point) {
        if replace(edit reached.elements[element], true) { continue }
        for neighbor in @mesh.points_of(element) {
          if not replace(edit reached.points[neighbor], true) { next_level.push(neighbor) }
        }
      }
    }

    if next_level.is_empty() { return level }
    level = next_level
  }
}

// Returns the point with the fewest elements, which is likely to be at an edge or a corner.
fn Atlas.outermost(self, level: [PointIndex]) -> PointIndex {
  level.min_by(point => @elements_at(point).size) else panic("a level is never empty")
}
