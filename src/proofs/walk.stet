// Why the walk misses no element. It never drops a point that it has met until all of that point's
// elements are visited. So it finishes whole pieces of the mesh, and each piece has a start.
part of walk

spec fn Front.has(self, point: PointIndex) -> Bool {
  @at_end.items().has(point) or @others.items().has(point)
}

spec fn Front.size(self) -> Int { @at_end.items().size + @others.items().size }

spec fn Walk.elements_left(self) -> Int { @route.is_visited.size - @route.order.size }

spec fn Walk.is_finished(self, point: PointIndex) -> Bool {
  Int(point) < @progress.items.size and @progress.items[Int(point)].uses_left == 0
}

spec fn Walk.will_finish(self, point: PointIndex) -> Bool {
  @is_finished(point) or @put_aside.has(point)
}

// The current patch has come to the point.
spec fn Walk.is_met(self, point: PointIndex) -> Bool {
  Int(point) < @progress.items.size and @progress.items[Int(point)].latest_patch == @patch
}

spec fn Walk.unfinished(self) -> Int { count_unfinished(@progress.items, @patch) }

spec fn count_unfinished(points: [Progress], patch: Int) -> Int {
  points.count(progress => progress.latest_patch == patch and progress.uses_left > 0)
}

spec fn is_unvisited_use(mesh: Mesh, is_visited: [Bool], corner: Int, point: Int) -> Bool {
  0 <= corner < mesh.corners.size
    and Int(mesh.corners[corner]) == point
    and is_visited.get(mesh.owners[corner]) == false
}

spec fn uses_before(mesh: Mesh, is_visited: [Bool], point: Int, end: Int) -> Int {
  claim result >= 0

  if end <= 0 { return 0 }
  uses_before(mesh, is_visited, point, end - 1)
    + Int(is_unvisited_use(mesh, is_visited, end - 1, point))
}

spec fn unvisited_uses(mesh: Mesh, is_visited: [Bool], point: Int) -> Int {
  uses_before(mesh, is_visited, point, mesh.corners.size)
}

spec fn Walk.is_consistent(self, mesh: Mesh) -> Bool {
  @route.is_visited.size == mesh.elements.size
    and @progress.items.size == mesh.points.size
    and (every point in @put_aside { Int(point) < mesh.points.size })
    and every i, progress in @progress.items {
      progress.uses_left == unvisited_uses(mesh, @route.is_visited, i)
        and progress.latest_patch <= @patch
    }
}

spec fn Walk.is_between_patches(self, mesh: Mesh) -> Bool {
  @is_consistent(mesh) and @patch <= @route.order.size and every corner, point in mesh.corners {
    if @route.is_visited[mesh.owners[corner]] { @will_finish(point) }
  }
}

// `current` is the point that has been taken from the front, and is being finished.
spec fn Walk.front_is_whole(self, front: Front, current: PointIndex?) -> Bool {
  every point: PointIndex {
    (not front.has(point) or @is_met(point))
      and (not @is_met(point) or @is_finished(point) or front.has(point) or current == point)
  }
}

spec fn Walk.is_in_patch(self, mesh: Mesh, front: Front, current: PointIndex?) -> Bool {
  @is_consistent(mesh) and @front_is_whole(front, current) and every corner, point in mesh.corners {
    if @route.is_visited[mesh.owners[corner]] { @will_finish(point) or @is_met(point) }
  }
}

// The walk has only gone forward since `before`, in the same patch.
spec fn Walk.follows(self, before: Walk) -> Bool {
  @patch == before.patch
    and @put_aside == before.put_aside
    and @elements_left() <= before.elements_left()
    and every point: PointIndex {
      (not before.is_finished(point) or @is_finished(point))
        and (not before.is_met(point) or @is_met(point))
    }
}

proof fn all_uses_are_left(mesh: Mesh, is_visited: [Bool], point: PointIndex) {
  require is_visited.size == mesh.elements.size, not is_visited.has(true)
  claim unvisited_uses(mesh, is_visited, Int(point)) == mesh.corners.count(other => other == point)
}

proof fn uses_run_out(mesh: Mesh, is_visited: [Bool], point: Int) {
  claim (unvisited_uses(mesh, is_visited, point) == 0) == every corner in 0..mesh.corners.size {
    not is_unvisited_use(mesh, is_visited, corner, point)
  }
}

proof fn a_visit_takes_its_uses(mesh: Mesh, is_visited: [Bool], element: Int, point: Int) {
  require 0 <= element < mesh.elements.size,
    is_visited.size == mesh.elements.size,
    not is_visited[element]

  spec after = is_visited.with_item_at(element, true)
  spec first = Int(mesh.elements[element].first_corner)
  spec last = Int(mesh.elements[element].end_corner)
  claim unvisited_uses(mesh, is_visited, point)
    == unvisited_uses(mesh, after, point)
      + mesh.corners[first..last].count(other => Int(other) == point)

  prove every end in 0..=mesh.corners.size {
    uses_before(mesh, is_visited, point, end)
      == uses_before(mesh, after, point, end)
        + mesh.corners[first..max(first, min(end, last))].count(other => Int(other) == point)
  }
}

proof fn nothing_is_missed(atlas: Atlas, walk: Walk) {
  require walk.is_between_patches(atlas.mesh.value), walk.put_aside.is_empty()
  require every start in atlas.starts { walk.is_finished(start) }
  claim not walk.route.is_visited.has(false)

  spec mesh = atlas.mesh.value
  spec finished = walk.progress.items.map(progress => progress.uses_left == 0)
  prove every corner, point in mesh.corners {
    pieces.is_marked(finished, point) == walk.route.is_visited[mesh.owners[corner]]
  } by {
    uses_run_out(mesh, walk.route.is_visited, Int(point))
  }

  // So the finished points make up whole pieces.
  prove pieces.marks_whole_pieces(mesh, finished)

  // Each piece has a start, and that is finished.
  prove every point in mesh.corners { pieces.is_marked(finished, point) }

  prove every i, element in mesh.elements { walk.route.is_visited[i] } by {
    prove mesh.owners[element.first_corner] == i
      and pieces.is_marked(finished, mesh.corners[element.first_corner])
  }
}
