// A copy of some of a mesh's elements, as a mesh of their own. A part is planned on one, so it gets
// the stream of a file with only its elements, in a time that depends on its own size.
import ./atlas { Atlas }
import ./mesh { ElementIndex, Mesh, PointIndex }

// `atlas` is the copy's. The lists say where its elements, corners and points are in the whole
// mesh.
pub type Extract {
  pub readonly atlas: Atlas,
  pub readonly elements: List<ElementIndex>,
  pub readonly corners: List<u32>,
}

pub fn Extract.new(whole: Mesh, take elements: List<ElementIndex>) -> Extract {
  var copied = Mesh(), corners = List<u32>(), new_indexes = Map<PointIndex, PointIndex>()
  var points = List<PointIndex>()
  for index in elements {
    element = whole.elements[index]
    points.clear()
    for corner in element.first_corner..element.end_corner {
      point = whole.corners[corner]
      points.push(new_indexes.get_or_insert_by(point, () => copied.add_point(whole.points[point])))
      corners.push(corner)
    }

    copied.add_element(element.label, points)
  }

  Extract { atlas: Atlas(copied), elements, corners }
}

// The same order, by positions in the whole mesh.
pub fn Extract.order_in_whole(self, order: [ElementIndex]) -> List<ElementIndex> {
  order.map(element => @elements[Int(element)])
}
