// What a search for the ends of a piece has done so far.
part of atlas

spec fn Reached.is_sized_for(self, mesh: Mesh) -> Bool {
  @points.items.size == mesh.points.size and @elements.items.size == mesh.elements.size
}

spec fn Reached.has(self, point: PointIndex) -> Bool { pieces.is_marked(@points.items, point) }

// The search has lost none of its marks, and has only added some in the piece that `start` is in.
spec fn Reached.grew_from(self, before: Reached, mesh: Mesh, start: PointIndex) -> Bool {
  @is_sized_for(mesh) and @has(start) and every point: PointIndex {
    if before.has(point) { @has(point) } else { not @has(point) or are_linked(mesh, start, point) }
  }
}

spec fn Reached.points_left(self) -> Int { @points.items.count(is_reached => not is_reached) }

spec fn are_in_piece(mesh: Mesh, start: PointIndex, points: [PointIndex]) -> Bool {
  every point in points {
    Int(point) < mesh.points.size and are_linked(mesh, start, point)
  }
}
