// How far a mesh reaches along each axis. It's worked out once, at startup.
import ./choice { Bounds, Choice, Location, anchor_of, is_least_of }
import ./mesh { ElementIndex, Mesh, PointIndex }

// The least and the greatest x, y and z of the points that elements use, or none if there are no
// elements.
pub fn extent_of(mesh: Mesh) -> Bounds? {
  claim is_extent_of(mesh, result)

  first = mesh.points[try mesh.corners.first()]
  var low = Location { x: first.x, y: first.y, z: first.z }
  var high = low
  for done, index in mesh.corners {
    invariant is_least_of(mesh, mesh.corners[..max(done, 1)], low)
    invariant is_greatest_of(mesh, mesh.corners[..max(done, 1)], high)

    point = mesh.points[index]
    if point.x < low.x { low.x = point.x }
    if point.y < low.y { low.y = point.y }
    if point.z < low.z { low.z = point.z }
    if point.x > high.x { high.x = point.x }
    if point.y > high.y { high.y = point.y }
    if point.z > high.z { high.z = point.z }
  }

  Bounds { low, high }
}

pub spec fn is_extent_of(mesh: Mesh, extent: Bounds?) -> Bool {
  match extent {
    none => mesh.elements.is_empty()
    some(bounds) => is_least_of(mesh, mesh.corners, bounds.low)
      and is_greatest_of(mesh, mesh.corners, bounds.high)
  }
}

spec fn is_greatest_of(mesh: Mesh, points: [PointIndex], at: Location) -> Bool {
  (every index in points {
    mesh.points.get(Int(index)) is some(point)
      and not (point.x > at.x or point.y > at.y or point.z > at.z)
  })
    and (any index in points { identical(mesh.points[index].x, at.x) })
    and (any index in points { identical(mesh.points[index].y, at.y) })
    and (any index in points { identical(mesh.points[index].z, at.z) })
}

// A box that reaches all of a mesh's ends, as the extent itself does, misses no element. A mesh's
// file can't have a NaN.
pub proof fn a_box_around_the_mesh_has_it_all(
  mesh: Mesh,
  extent: Bounds,
  box: Bounds,
  element: ElementIndex,
) {
  require Int(element) < mesh.elements.size, is_extent_of(mesh, extent)
  require every point in mesh.points {
    not (point.x.is_nan() or point.y.is_nan() or point.z.is_nan())
  }

  require box.low.x <= extent.low.x < extent.high.x <= box.high.x
  require box.low.y <= extent.low.y < extent.high.y <= box.high.y
  require box.low.z <= extent.low.z < extent.high.z <= box.high.z
  claim Choice { box }.takes(mesh, extent, element)
}

// A caller that asks for the whole mesh by its drawing's numbers gets all of it, or is refused.
pub proof fn a_box_nearly_around_the_mesh_loses_nothing_unwarned(
  mesh: Mesh,
  extent: Bounds,
  box: Bounds,
  element: ElementIndex,
) {
  require Int(element) < mesh.elements.size, is_extent_of(mesh, extent)
  require every point in mesh.points {
    not (point.x.is_nan() or point.y.is_nan() or point.z.is_nan())
  }

  require nearly_spans((box.low.x, box.high.x), (extent.low.x, extent.high.x), extent.margin())
  require nearly_spans((box.low.y, box.high.y), (extent.low.y, extent.high.y), extent.margin())
  require nearly_spans((box.low.z, box.high.z), (extent.low.z, extent.high.z), extent.margin())
  claim Choice { box }.takes(mesh, extent, element) or Choice { box }.just_misses(mesh, extent)

  prove Choice { box }.moved_out(extent).takes(mesh, extent, element) by {
    a_box_around_the_mesh_has_it_all(mesh, extent, box.moved_out(extent), element)
  }
}

// The mesh has thickness along this axis, and the box falls short of neither end by the margin.
spec fn nearly_spans(box: (F64, F64), extent: (F64, F64), margin: F64) -> Bool {
  extent.0 < extent.1 and box.0 - extent.0 < margin and extent.1 - box.1 < margin
}

pub proof fn the_extent_never_just_misses(mesh: Mesh, extent: Bounds) {
  claim not Choice { box: extent }.just_misses(mesh, extent)
}
