// Chooses the order of the elements, so that few points are in use at a time.
//
// The walk sweeps through each piece of the mesh from one end, breadth first. It takes the oldest
// point of its front, and visits all of the elements there, after which that point is finished.
//
// If the front outgrows the caller's limit, a sweep would repeat most of it in every layer. So the
// walk puts that front aside, and starts a new patch from one of its points. Then only the points
// between patches are repeated.
part proofs/walk

import ./atlas { Atlas }
import ./mesh { ElementIndex, Mesh, PointIndex }
import ./pieces
import ./route { Route, has_each_once }

// The points that the walk has reached, in the order that it will go to them. Those at the mesh's
// end come first, which makes the front a flat cross-section and not a shell around the start.
type Front { at_end: Deque<PointIndex> = Deque(), others: Deque<PointIndex> = Deque() }

fn Front.add(edit self, atlas: Atlas, point: PointIndex) {
  claim every other: PointIndex { @has(other) == (other == point or (old self).has(other)) }

  if atlas.ends.has(point) { @at_end.push_back(point) } else { @others.push_back(point) }
}

fn Front.next(edit self) -> PointIndex? {
  claim (result is none) == ((old self).size() == 0) and @size() == max((old self).size() - 1, 0)
  claim every other: PointIndex { (old self).has(other) == (result == other or @has(other)) }

  @at_end.pop_front() else @others.pop_front()
}

// Patches are numbered from 1, and each one finishes at least one point.
data Progress { uses_left: u32, latest_patch: u32 = 0 }

type Walk {
  route: Route,
  progress: SideTable<PointIndex, Progress>,
  patch: u32 = 0,
  put_aside: List<PointIndex> = [],
}

pub fn order_elements(atlas: Atlas, limit: Size) -> List<ElementIndex> {
  claim has_each_once(result, atlas.mesh.elements.size)
  claim never panics
  claim terminates

  var walk = Walk(atlas)
  for done, start in atlas.starts {
    invariant walk.is_between_patches(atlas.mesh.value) and walk.put_aside.is_empty()
    invariant every earlier in atlas.starts[..done] { walk.will_finish(earlier) }

    walk.put_aside.push(start)

    // The newest point is beside the last patch, whose points the caller may still have.
    while walk.put_aside.pop() is some(seed) {
      invariant walk.is_between_patches(atlas.mesh.value)
      invariant every earlier in atlas.starts[..done + 1] { walk.will_finish(earlier) }
      decreases (walk.elements_left(), walk.put_aside.size)

      if walk.progress[seed].uses_left > 0 { walk.cover_patch(atlas, seed, limit) }
    }
  }

  proof nothing_is_missed(atlas, walk)
  (take walk.route).finish(atlas.mesh.elements.size)
}

fn Walk.new(atlas: Atlas) -> Walk {
  claim result.is_between_patches(atlas.mesh.value) and result.put_aside.is_empty()
  claim never panics
  claim terminates

  walk = Walk {
    route: Route(atlas.mesh.elements.size),
    progress: SideTable {
      items: List.filled_by(atlas.mesh.points.size, i => {
        Progress { uses_left: u32(atlas.incidence.elements_at(PointIndex(i)).size) }
      }),
    },
  }

  prove every i in 0..atlas.mesh.points.size {
    walk.progress.items[i].uses_left == unvisited_uses(atlas.mesh.value, walk.route.is_visited, i)
  } by {
    all_uses_are_left(atlas.mesh.value, walk.route.is_visited, PointIndex(i))
  }

  walk
}

fn Walk.cover_patch(edit self, atlas: Atlas, seed: PointIndex, limit: Size) {
  proved require @is_consistent(atlas.mesh.value) and @patch <= @route.order.size
  proved require Int(seed) < atlas.mesh.points.size and not @is_finished(seed)
  proved require every corner, point in atlas.mesh.corners {
    if @route.is_visited[atlas.mesh.owners[corner]] { point == seed or @will_finish(point) }
  }

  claim @is_between_patches(atlas.mesh.value) and @elements_left() < (old self).elements_left()
  claim every point: PointIndex {
    if point == seed or (old self).will_finish(point) { @will_finish(point) }
  }

  claim never panics
  claim terminates

  spec mesh = atlas.mesh.value
  proof uses_run_out(mesh, @route.is_visited, Int(seed))
  @patch += 1
  prove @unfinished() == 0
  @progress[seed].latest_patch = @patch
  var front = Front {}, unfinished = 1
  front.add(atlas, seed)
  spec began = self
  while front.next() is some(point) {
    invariant @is_in_patch(mesh, front, none) and @follows(began) and unfinished == @unfinished()
    invariant @elements_left() < began.elements_left()
      or (front.has(seed) and not @is_finished(seed))
    decreases (@elements_left(), front.size())

    if @progress[point].uses_left == 0 { continue }
    @finish_point(atlas, point, edit front, edit unfinished)
    if unfinished > limit { break }
  }

  spec ended = self
  spec left = front
  while front.next() is some(point) {
    invariant identical(self, Walk { ..ended, put_aside: @put_aside })
    invariant every other: PointIndex {
      (ended.put_aside.has(other) or left.has(other)) == (@put_aside.has(other) or front.has(other))
    }

    decreases front.size()

    @put_aside.push(point)
  }
}

// Visits the elements at the point. `unfinished` counts the patch's points that have uses left.
fn Walk.finish_point(
  edit self,
  atlas: Atlas,
  point: PointIndex,
  edit front: Front,
  edit unfinished: Int,
) {
  proved require @is_in_patch(atlas.mesh.value, front, point) and unfinished == @unfinished()
  proved require Int(point) < atlas.mesh.points.size and not @is_finished(point)
  claim @is_in_patch(atlas.mesh.value, front, none) and unfinished == @unfinished()
  claim @follows(old self) and @elements_left() < (old self).elements_left()
  claim never panics
  claim terminates

  spec mesh = atlas.mesh.value
  elements = atlas.incidence.elements_at(point)
  for done, element in elements {
    invariant every earlier in elements[..done] { @route.is_visited[Int(earlier)] }
    invariant @elements_left() < (old self).elements_left() or not @is_finished(point)

    @visit(atlas, element, edit front, edit unfinished, proof_only(point))
  }

  proof uses_run_out(mesh, @route.is_visited, Int(point))
}

// Visits the element unless that's been done, and adds its new points to the front.
fn Walk.visit(
  edit self,
  atlas: Atlas,
  element: ElementIndex,
  edit front: Front,
  edit unfinished: Int,
  point: ProofOnly<PointIndex>,
) {
  proved require @is_in_patch(atlas.mesh.value, front, point) and unfinished == @unfinished()
  proved require Int(element) < atlas.mesh.elements.size
  claim @is_in_patch(atlas.mesh.value, front, point) and unfinished == @unfinished()
  claim @follows(old self)
  claim identical(self, old self) or @elements_left() < (old self).elements_left()
  claim @route.is_visited == (old @route.is_visited).with_item_at(Int(element), true)
  claim never panics
  claim terminates

  spec mesh = atlas.mesh.value
  if not @route.visit(element) { return }
  neighbors = atlas.mesh.points_of(element)
  spec visited = self
  prove every i in 0..mesh.points.size {
    @progress.items[i].uses_left
      == unvisited_uses(mesh, @route.is_visited, i) + neighbors.count(other => Int(other) == i)
  } by {
    a_visit_takes_its_uses(mesh, old @route.is_visited, Int(element), i)
  }

  for done, neighbor in neighbors {
    // There's an entry for each point, so the next invariant covers them all.
    invariant @progress.items.size == mesh.points.size
    invariant every i, progress in @progress.items {
      progress.uses_left
          == unvisited_uses(mesh, @route.is_visited, i)
            + neighbors[done..].count(other => Int(other) == i)
        and progress.latest_patch <= @patch
    }

    invariant @follows(visited) and @front_is_whole(front, point)
    invariant every earlier in neighbors[..done] { @is_met(earlier) }

    edit progress = @progress[neighbor]
    if replace(edit progress.latest_patch, @patch) != @patch {
      front.add(atlas, neighbor)
      unfinished += 1
    }

    progress.uses_left -= 1
    if progress.uses_left == 0 { unfinished -= 1 }
  }
}
