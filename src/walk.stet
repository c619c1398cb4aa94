// Chooses the order of the elements, so that few points are in use at a time.
//
// The walk sweeps through each piece of the mesh from one end, breadth first. It takes the oldest
// point of its front, and visits all of the elements there, after which that point is finished.
import ./atlas { Atlas }
import ./mesh { ElementIndex, Mesh, PointIndex }
import ./route { Route, has_each_once }

// The points that the walk has reached, in the order that it will go to them. Those at the mesh's
// end come first, which makes the front a flat cross-section and not a shell around the start.
type Front { at_end: Deque<PointIndex> = Deque(), others: Deque<PointIndex> = Deque() }

fn Front.add(edit self, atlas: Atlas, point: PointIndex) {
  if atlas.ends.has(point) { @at_end.push_back(point) } else { @others.push_back(point) }
}

fn Front.next(edit self) -> PointIndex? { @at_end.pop_front() else @others.pop_front() }

type Walk { route: Route, is_reached: SideTable<PointIndex, Bool> }

pub fn order_elements(mesh: Mesh, atlas: Atlas) -> List<ElementIndex> {
  claim has_each_once(result, mesh.elements.size)

  var walk = Walk {
    route: Route(mesh.elements.size),
    is_reached: SideTable.filled(mesh.points, false),
  }

  for start in atlas.starts { walk.sweep(mesh, atlas, start) }

  (take walk.route).finish(mesh.elements.size)
}

fn Walk.sweep(edit self, mesh: Mesh, atlas: Atlas, start: PointIndex) {
  var front = Front {}
  front.add(atlas, start)
  @is_reached[start] = true
  while front.next() is some(point) {
    for element in atlas.elements_at(point) {
      if not @route.visit(element) { continue }
      for neighbor in mesh.points_of(element) {
        if not replace(edit @is_reached[neighbor], true) { front.add(atlas, neighbor) }
      }
    }
  }
}
