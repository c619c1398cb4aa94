// A copy of some of a mesh's elements, as a mesh of their own. A part is planned on one, so it gets
// the stream of a file with only its elements, in a time that depends on its own size.
part proofs/extract

import ./atlas { Atlas }
import ./mesh { ElementIndex, Mesh, PointIndex, different, max_count, room_for }
import ./schedule { Schedule, is_at_step, is_used }

// `atlas` is the copy's. The lists say where its elements, corners and points are in the whole
// mesh.
pub type Extract {
  pub readonly atlas: Atlas,
  pub readonly elements: List<ElementIndex>,
  pub readonly corners: List<u32>,
  pub readonly points: ProofOnly<List<PointIndex>>,
}

pub spec fn Extract.is_from(self, whole: Mesh) -> Bool {
  is_in_file_order(whole, @elements)
    and is_copy(whole, @atlas.mesh.value, @elements, @corners, @points)
}

pub spec fn is_in_file_order(mesh: Mesh, elements: [ElementIndex]) -> Bool {
  every b, later in elements {
    Int(later) < mesh.elements.size and every a in 0..b { Int(elements[a]) < Int(later) }
  }
}

// The copy has all of these elements' corners in order, and they share points just as before.
spec fn is_copy(
  whole: Mesh,
  copied: Mesh,
  elements: [ElementIndex],
  corners: [u32],
  points: [PointIndex],
) -> Bool {
  copied.elements.size == elements.size
    and copied.corners.size == corners.size
    and copied.points.size == points.size
    and points.all_distinct(point => point)
    and (every point in points { Int(point) < whole.points.size })
    and (every b, later in corners {
      every a in 0..b { corners[a] < later }
    })
    and (every corner, original in corners {
      original < whole.corners.size
        and whole.owners[original] == Int(elements[copied.owners[corner]])
        and whole.corners[original] == points[Int(copied.corners[corner])]
    })
    and every original, owner in whole.owners {
      if any element in elements { Int(element) == owner } {
        any other in corners { other == original }
      }
    }
}

pub fn Extract.new(whole: Mesh, take elements: List<ElementIndex>) -> Extract {
  proved require is_in_file_order(whole, elements)
  claim result.is_from(whole) and result.elements == old elements
  claim never panics
  claim terminates

  var copier = Copier {}, corners = List<u32>()
  for done, index in elements {
    // The copy is whole after each element, and its corners all come before the next one's.
    invariant is_copy(whole, copier.mesh, elements[..done], corners, copier.originals)
    invariant every corner in corners {
      done > 0 and corner < whole.elements[elements[done - 1]].end_corner
    }

    invariant corners.size
      <= if done == 0 { 0 } else { whole.elements[elements[done - 1]].end_corner }

    proof if done > 0 {
      mesh.corners_are_in_order(whole, Int(elements[done - 1]), Int(index))
    }

    copier.add_element(whole, index, edit corners, proof_only(elements[..done]))
  }

  Extract { points: copier.originals, atlas: Atlas(take copier.mesh), elements, corners }
}

// A point is copied when it's first used.
type Copier {
  mesh: Mesh = Mesh(),
  new_indexes: Map<PointIndex, PointIndex> = Map(),
  originals: ProofOnly<List<PointIndex>> = proof_only([]),
}
  claim @mesh.points.size == @originals.size
  claim every i, point in @originals { @new_indexes.get(point) is some(new) and Int(new) == i }
  claim every point, new in @new_indexes { @originals.get(Int(new)) == point }

fn Copier.add_element(
  edit self,
  whole: Mesh,
  index: ElementIndex,
  edit corners: List<u32>,
  earlier: ProofOnly<List<ElementIndex>>,
) {
  proved require Int(index) < whole.elements.size
    and is_copy(whole, @mesh, earlier, corners, @originals)
  proved require @mesh.points.size <= corners.size <= whole.elements[index].first_corner
  proved require every corner in corners { corner < whole.elements[index].first_corner }
  claim is_copy(whole, @mesh, earlier + [index], corners, @originals)
  claim @mesh.points.size <= corners.size <= whole.elements[index].end_corner
  claim every corner in corners { corner < whole.elements[index].end_corner }
  claim never panics
  claim terminates

  element = whole.elements[index]
  points = @add_points(whole, whole.points_of(index))
  @mesh.add_element(element.label, points)
  add_range(edit corners, element.first_corner, element.end_corner)
}

fn add_range(edit numbers: List<u32>, first: u32, end: u32) {
  proved require first <= end
  claim numbers.size == (old numbers).size + end - first
  claim every i, number in numbers {
    number == if i < (old numbers).size { (old numbers)[i] } else { first + i - (old numbers).size }
  }

  claim every number in first..end { numbers[(old numbers).size + number - first] == number }
  claim never panics
  claim terminates

  for number in first..end { numbers.push(number) }
}

// Returns the points' positions in the copy.
fn Copier.add_points(edit self, whole: Mesh, points: [PointIndex]) -> List<PointIndex> {
  proved require @mesh.points.size + points.size <= max_count
  proved require every point in points { Int(point) < whole.points.size }
  claim @has_added(old self, points, result)
  claim never panics
  claim terminates

  var added = List<PointIndex>()
  for done, point in points {
    invariant @has_added(old self, points[..done], added)

    if @new_indexes.get(point) is some(new) {
      added.push(new)
    } else {
      new = @mesh.add_point(whole.points[point])
      @new_indexes[point] = new
      @originals = proof_only(@originals + [point])
      added.push(new)
    }
  }

  added
}

spec fn Copier.has_added(self, before: Copier, points: [PointIndex], added: [PointIndex]) -> Bool {
  @mesh.elements == before.mesh.elements
    and @mesh.corners == before.mesh.corners
    and @mesh.owners == before.mesh.owners
    and before.originals.size <= @originals.size <= before.originals.size + points.size
    and (every i, point in @originals {
      if i < before.originals.size { point == before.originals[i] } else { points.has(point) }
    })
    and added.size == points.size
    and every i, new in added { @originals.get(Int(new)) == points[i] }
}
