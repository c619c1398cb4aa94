// What it means for two points to be in the same connected piece of a mesh. Only proofs use this.
import ./mesh { Mesh, PointIndex }

pub spec fn is_marked(marks: [Bool], point: PointIndex) -> Bool { marks.get(Int(point)) == true }

// No element has both a point that's marked and one that isn't.
pub spec fn marks_whole_pieces(mesh: Mesh, marks: [Bool]) -> Bool {
  every a, one in mesh.corners {
    every b, other in mesh.corners {
      if mesh.owners[a] == mesh.owners[b] { is_marked(marks, one) == is_marked(marks, other) }
    }
  }
}

// The two points can't be parted without cutting an element.
pub spec fn are_linked(mesh: Mesh, a: PointIndex, b: PointIndex) -> Bool {
  opaque
  every marks: List<Bool> {
    if marks_whole_pieces(mesh, marks) { is_marked(marks, a) == is_marked(marks, b) }
  }
}

pub proof fn links_join(mesh: Mesh, a: PointIndex, b: PointIndex, c: PointIndex) {
  claim if are_linked(mesh, a, b) and are_linked(mesh, b, c) { are_linked(mesh, a, c) }
  claim if are_linked(mesh, a, b) and are_linked(mesh, a, c) { are_linked(mesh, b, c) }
}

pub proof fn an_element_links(mesh: Mesh, element: Int, a: PointIndex, b: PointIndex) {
  require mesh.has_corner(element, a), mesh.has_corner(element, b)
  claim are_linked(mesh, a, b)
}
