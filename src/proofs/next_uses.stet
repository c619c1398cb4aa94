// What a corner's step and its next use are.
part of releases

spec fn step_of(mesh: Mesh, order: [ElementIndex], corner: Int) -> Int {
  opaque
  owner = mesh.owners.get(corner) else return -1
  order.find_where(element => Int(element) == owner) else -1
}

spec fn point_at(mesh: Mesh, corner: Int) -> Int {
  if 0 <= corner < mesh.corners.size { Int(mesh.corners[corner]) } else { -1 }
}

// Each corner belongs to just one step.
spec fn has_steps(mesh: Mesh, order: [ElementIndex]) -> Bool {
  order.size == mesh.elements.size
    and (every element in order { Int(element) < mesh.elements.size })
    and every corner in 0..mesh.corners.size {
      0 <= step_of(mesh, order, corner) < order.size and every step, element in order {
        (mesh.owners[corner] == Int(element)) == (step_of(mesh, order, corner) == step)
      }
    }
}

proof fn each_corner_has_a_step(mesh: Mesh, order: [ElementIndex]) {
  require has_each_once(order, mesh.elements.size)
  claim has_steps(mesh, order)

  prove every corner in 0..mesh.corners.size {
    0 <= step_of(mesh, order, corner) < order.size and every step, element in order {
      (mesh.owners[corner] == Int(element)) == (step_of(mesh, order, corner) == step)
    }
  } by {
    route.listed_at_one_step(order, mesh.elements.size, mesh.owners[corner])
  }
}

proof fn corners_of_a_step(mesh: Mesh, order: [ElementIndex], step: Int) {
  require has_steps(mesh, order), 0 <= step < order.size

  spec element = mesh.elements[order[step]]
  claim every corner in 0..mesh.corners.size {
    (step_of(mesh, order, corner) == step) == (element.first_corner <= corner < element.end_corner)
  }

  claim every point in 0..mesh.points.size {
    is_used(mesh, order, step, point)
      == has_point(mesh, Int(element.first_corner), Int(element.end_corner), point)
  }
}

spec fn has_point(mesh: Mesh, first: Int, end: Int, point: Int) -> Bool {
  any corner in first..end { point_at(mesh, corner) == point }
}

// `use` is the first step that has the point, counting from the step `from`.
spec fn is_first_use(mesh: Mesh, order: [ElementIndex], point: Int, from: Int, use: Int) -> Bool {
  from <= use
    and (use == no_step or (use < order.size and is_used(mesh, order, use, point)))
    and every step in from..use { not is_used(mesh, order, step, point) }
}

// A later corner of the same element has the same point.
spec fn is_repeated(mesh: Mesh, corner: Int) -> Bool {
  0 <= corner < mesh.corners.size
    and has_point(
      mesh,
      corner + 1,
      Int(mesh.elements[mesh.owners[corner]].end_corner),
      point_at(mesh, corner),
    )
}

spec fn is_next_use(mesh: Mesh, order: [ElementIndex], corner: Int, use: Int) -> Bool {
  step = step_of(mesh, order, corner)
  if is_repeated(mesh, corner) {
    use == step
  } else {
    is_first_use(mesh, order, point_at(mesh, corner), step + 1, use)
  }
}

spec fn are_next_uses(mesh: Mesh, order: [ElementIndex], next_uses: [u32]) -> Bool {
  next_uses.size == mesh.corners.size
    and every corner, use in next_uses { is_next_use(mesh, order, corner, use) }
}
