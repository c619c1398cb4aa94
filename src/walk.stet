// Chooses the order of the elements, so that few points are in use at a time.
//
// The walk sweeps through each piece of the mesh from one end, breadth first. It takes the oldest
// point of its front, and visits all of the elements there, after which that point is finished.
//
// If the front outgrows the caller's limit, a sweep would repeat most of it in every layer. So the
// walk puts that front aside, and starts a new patch from one of its points. Then only the points
// between patches are repeated.
import ./atlas { Atlas }
import ./mesh { ElementIndex, PointIndex }
import ./route { Route, has_each_once }

// The points that the walk has reached, in the order that it will go to them. Those at the mesh's
// end come first, which makes the front a flat cross-section and not a shell around the start.
type Front { at_end: Deque<PointIndex> = Deque(), others: Deque<PointIndex> = Deque() }

fn Front.add(edit self, atlas: Atlas, point: PointIndex) {
  if atlas.ends.has(point) { @at_end.push_back(point) } else { @others.push_back(point) }
}

fn Front.next(edit self) -> PointIndex? { @at_end.pop_front() else @others.pop_front() }

// Patches are numbered from 1, and each one finishes at least one point.
data Progress { uses_left: u32, latest_patch: u32 = 0 }

type Walk {
  route: Route,
  progress: SideTable<PointIndex, Progress>,
  patch: u32 = 0,
  put_aside: List<PointIndex> = [],
}

pub fn order_elements(atlas: Atlas, limit: Size) -> List<ElementIndex> {
  claim has_each_once(result, atlas.mesh.elements.size)

  mesh = atlas.mesh.value
  var walk = Walk {
    route: Route(mesh.elements.size),
    progress: SideTable {
      items: List.filled_by(mesh.points.size, i => {
        Progress { uses_left: u32(atlas.incidence.elements_at(PointIndex(i)).size) }
      }),
    },
  }

  for start in atlas.starts {
    walk.put_aside.push(start)

    // The newest point is beside the last patch, whose points the caller may still have.
    while walk.put_aside.pop() is some(seed) {
      if walk.progress[seed].uses_left > 0 { walk.cover_patch(atlas, seed, limit) }
    }
  }

  (take walk.route).finish(mesh.elements.size)
}

fn Walk.cover_patch(edit self, atlas: Atlas, seed: PointIndex, limit: Size) {
  @patch += 1
  @progress[seed].latest_patch = @patch
  var front = Front {}, unfinished = 1
  front.add(atlas, seed)
  while front.next() is some(point) {
    if @progress[point].uses_left == 0 { continue }
    for element in atlas.incidence.elements_at(point) {
      if not @route.visit(element) { continue }
      for neighbor in atlas.mesh.points_of(element) {
        edit progress = @progress[neighbor]
        if replace(edit progress.latest_patch, @patch) != @patch {
          front.add(atlas, neighbor)
          unfinished += 1
        }

        progress.uses_left -= 1
        if progress.uses_left == 0 { unfinished -= 1 }
      }
    }

    if unfinished > limit { break }
  }

  while front.next() is some(point) { @put_aside.push(point) }
}
