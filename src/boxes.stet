// The rules of boxes: which anchors a box has, and which of its bounds just miss the mesh's ends.
// The proofs at the end say what a caller can count on when it chooses by boxes.
import ./choice { Choice }
import ./mesh { ElementIndex, Mesh, PointIndex }

pub data Location { x: F64, y: F64, z: F64 }

pub data Bounds { low: Location, high: Location }

// A box has its low faces and not its high ones, so boxes that touch share nothing. Where the mesh
// ends, it's the other way around: the box that ends there has that face, and the next one doesn't.
pub fn Bounds.has(self, at: Location, extent: Bounds) -> Bool {
  is_between(at.x, (@low.x, @high.x), (extent.low.x, extent.high.x))
    and is_between(at.y, (@low.y, @high.y), (extent.low.y, extent.high.y))
    and is_between(at.z, (@low.z, @high.z), (extent.low.z, extent.high.z))
}

// Judges one axis. If the mesh has no thickness along it, no face counts as the mesh's end.
fn is_between(at: F64, box: (F64, F64), extent: (F64, F64)) -> Bool {
  (low, high) = box
  (least, greatest) = extent
  if at == greatest and least < greatest { low < at <= high } else { low <= at < high }
}

// Moves each bound that just misses an end of the mesh out to that end.
pub fn Bounds.moved_out(self, extent: Bounds) -> Bounds {
  Bounds { low: least, high: greatest } = extent
  margin = extent.margin()
  Bounds {
    low: Location {
      x: if 0.0 < @low.x - least.x < margin { least.x } else { @low.x },
      y: if 0.0 < @low.y - least.y < margin { least.y } else { @low.y },
      z: if 0.0 < @low.z - least.z < margin { least.z } else { @low.z },
    },
    high: Location {
      x: if 0.0 < greatest.x - @high.x < margin { greatest.x } else { @high.x },
      y: if 0.0 < greatest.y - @high.y < margin { greatest.y } else { @high.y },
      z: if 0.0 < greatest.z - @high.z < margin { greatest.z } else { @high.z },
    },
  }
}

// A billionth of the longest side. The sides are halved, since a whole one may not fit a float.
fn Bounds.margin(self) -> F64 {
  x = @high.x / 2.0 - @low.x / 2.0
  y = @high.y / 2.0 - @low.y / 2.0
  z = @high.z / 2.0 - @low.z / 2.0
  max(x, max(y, z)) / 5e8
}

// The least x, the least y and the least z of the element's points, each taken separately.
pub fn anchor_of(mesh: Mesh, element: ElementIndex) -> Location {
  proved require Int(element) < mesh.elements.size
  claim is_least_of(mesh, mesh.points_of(element), result)

  points = mesh.points_of(element)
  first = mesh.points[points[0]]
  var anchor = Location { x: first.x, y: first.y, z: first.z }
  for done, index in points {
    invariant is_least_of(mesh, points[..max(done, 1)], anchor)

    point = mesh.points[index]
    if point.x < anchor.x { anchor.x = point.x }
    if point.y < anchor.y { anchor.y = point.y }
    if point.z < anchor.z { anchor.z = point.z }
  }

  anchor
}

// The least and the greatest x, y and z of the points that elements use, or none if there are no
// elements.
pub fn extent_of(mesh: Mesh) -> Bounds? {
  claim is_extent_of(mesh, result)

  first = mesh.points[try mesh.corners.first()]
  var low = Location { x: first.x, y: first.y, z: first.z }
  var high = low
  for done, index in mesh.corners {
    invariant is_least_of(mesh, mesh.corners[..max(done, 1)], low)
    invariant is_greatest_of(mesh, mesh.corners[..max(done, 1)], high)

    point = mesh.points[index]
    if point.x < low.x { low.x = point.x }
    if point.y < low.y { low.y = point.y }
    if point.z < low.z { low.z = point.z }
    if point.x > high.x { high.x = point.x }
    if point.y > high.y { high.y = point.y }
    if point.z > high.z { high.z = point.z }
  }

  Bounds { low, high }
}

pub spec fn is_extent_of(mesh: Mesh, extent: Bounds?) -> Bool {
  match extent {
    none => mesh.elements.is_empty()
    some(bounds) => is_least_of(mesh, mesh.corners, bounds.low)
      and is_greatest_of(mesh, mesh.corners, bounds.high)
  }
}

spec fn is_least_of(mesh: Mesh, points: [PointIndex], at: Location) -> Bool {
  (every index in points {
    mesh.points.get(Int(index)) is some(point)
      and not (point.x < at.x or point.y < at.y or point.z < at.z)
  })
    and (any index in points { identical(mesh.points[index].x, at.x) })
    and (any index in points { identical(mesh.points[index].y, at.y) })
    and (any index in points { identical(mesh.points[index].z, at.z) })
}

spec fn is_greatest_of(mesh: Mesh, points: [PointIndex], at: Location) -> Bool {
  (every index in points {
    mesh.points.get(Int(index)) is some(point)
      and not (point.x > at.x or point.y > at.y or point.z > at.z)
  })
    and (any index in points { identical(mesh.points[index].x, at.x) })
    and (any index in points { identical(mesh.points[index].y, at.y) })
    and (any index in points { identical(mesh.points[index].z, at.z) })
}

// Boxes that don't overlap never share an element.
pub proof fn no_element_is_shared(
  mesh: Mesh,
  extent: Bounds?,
  a: Bounds,
  b: Bounds,
  element: ElementIndex,
) {
  require Int(element) < mesh.elements.size, are_apart(a, b)
  claim not (Choice { box: a }.takes(mesh, extent, element)
    and Choice { box: b }.takes(mesh, extent, element))
}

// They may touch.
spec fn are_apart(a: Bounds, b: Bounds) -> Bool {
  a.high.x <= b.low.x
    or a.high.y <= b.low.y
    or a.high.z <= b.low.z
    or b.high.x <= a.low.x
    or b.high.y <= a.low.y
    or b.high.z <= a.low.z
}

// Cutting a box in two, along any axis, loses none of its elements and adds none.
pub proof fn a_cut_loses_nothing(
  mesh: Mesh,
  extent: Bounds?,
  box: Bounds,
  below: Bounds,
  above: Bounds,
  element: ElementIndex,
) {
  require Int(element) < mesh.elements.size, is_cut_into(box, below, above)
  claim Int(Choice { box }.takes(mesh, extent, element))
    == Int(Choice { box: below }.takes(mesh, extent, element))
      + Int(Choice { box: above }.takes(mesh, extent, element))
}

spec fn is_cut_into(box: Bounds, below: Bounds, above: Bounds) -> Bool {
  (low, high, cut) = (box.low, box.high, below.high)
  below.low == low
    and above.high == high
    and ((low.x <= cut.x <= high.x
        and cut == Location { ..high, x: cut.x }
        and above.low == Location { ..low, x: cut.x })
      or (low.y <= cut.y <= high.y
        and cut == Location { ..high, y: cut.y }
        and above.low == Location { ..low, y: cut.y })
      or (low.z <= cut.z <= high.z
        and cut == Location { ..high, z: cut.z }
        and above.low == Location { ..low, z: cut.z }))
}

// A box that reaches all of a mesh's ends, as the extent itself does, misses no element. A mesh's
// file can't have a NaN.
pub proof fn a_box_around_the_mesh_has_it_all(
  mesh: Mesh,
  extent: Bounds,
  box: Bounds,
  element: ElementIndex,
) {
  require Int(element) < mesh.elements.size, is_extent_of(mesh, extent)
  require every point in mesh.points {
    not (point.x.is_nan() or point.y.is_nan() or point.z.is_nan())
  }

  require box.low.x <= extent.low.x < extent.high.x <= box.high.x
  require box.low.y <= extent.low.y < extent.high.y <= box.high.y
  require box.low.z <= extent.low.z < extent.high.z <= box.high.z
  claim Choice { box }.takes(mesh, extent, element)
}

// A caller that asks for the whole mesh by its drawing's numbers gets all of it, or is refused.
pub proof fn a_box_nearly_around_the_mesh_loses_nothing_unwarned(
  mesh: Mesh,
  extent: Bounds,
  box: Bounds,
  element: ElementIndex,
) {
  require Int(element) < mesh.elements.size, is_extent_of(mesh, extent)
  require every point in mesh.points {
    not (point.x.is_nan() or point.y.is_nan() or point.z.is_nan())
  }

  require nearly_spans((box.low.x, box.high.x), (extent.low.x, extent.high.x), extent.margin())
  require nearly_spans((box.low.y, box.high.y), (extent.low.y, extent.high.y), extent.margin())
  require nearly_spans((box.low.z, box.high.z), (extent.low.z, extent.high.z), extent.margin())
  claim Choice { box }.takes(mesh, extent, element) or Choice { box }.loses_an_element(mesh, extent)

  prove Choice { box }.moved_out(extent).takes(mesh, extent, element) by {
    a_box_around_the_mesh_has_it_all(mesh, extent, box.moved_out(extent), element)
  }
}

// The mesh has thickness along this axis, and the box falls short of neither end by the margin.
spec fn nearly_spans(box: (F64, F64), extent: (F64, F64), margin: F64) -> Bool {
  extent.0 < extent.1 and box.0 - extent.0 < margin and extent.1 - box.1 < margin
}

pub proof fn the_extent_is_never_refused(mesh: Mesh, extent: Bounds) {
  claim not Choice { box: extent }.loses_an_element(mesh, extent)
}
