// Which elements a `part` request asks for.
import ./group_list { GroupList }
import ./mesh { ElementIndex, Mesh, Point, PointIndex }

pub data Location { x: F64, y: F64, z: F64 }

pub data Bounds { low: Location, high: Location }

// A box has its low faces and not its high ones, so boxes that touch share nothing. Where the mesh
// ends, it's the other way around: the box that ends there has that face, and the next one doesn't.
pub fn Bounds.has(self, at: Location, extent: Bounds) -> Bool {
  is_between(at.x, (@low.x, @high.x), (extent.low.x, extent.high.x))
    and is_between(at.y, (@low.y, @high.y), (extent.low.y, extent.high.y))
    and is_between(at.z, (@low.z, @high.z), (extent.low.z, extent.high.z))
}

// Judges one axis. If the mesh has no thickness along it, no face counts as the mesh's end.
fn is_between(at: F64, box: (F64, F64), extent: (F64, F64)) -> Bool {
  (low, high) = box
  (least, greatest) = extent
  if at == greatest and least < greatest { low < at <= high } else { low <= at < high }
}

// Moves each bound that just misses an end of the mesh out to that end.
pub fn Bounds.moved_out(self, extent: Bounds) -> Bounds {
  Bounds { low: least, high: greatest } = extent
  margin = extent.margin()
  Bounds {
    low: Location {
      x: if 0.0 < @low.x - least.x < margin { least.x } else { @low.x },
      y: if 0.0 < @low.y - least.y < margin { least.y } else { @low.y },
      z: if 0.0 < @low.z - least.z < margin { least.z } else { @low.z },
    },
    high: Location {
      x: if 0.0 < greatest.x - @high.x < margin { greatest.x } else { @high.x },
      y: if 0.0 < greatest.y - @high.y < margin { greatest.y } else { @high.y },
      z: if 0.0 < greatest.z - @high.z < margin { greatest.z } else { @high.z },
    },
  }
}

// A billionth of the longest side. The sides are halved, since a whole one may not fit a float.
pub fn Bounds.margin(self) -> F64 {
  x = @high.x / 2.0 - @low.x / 2.0
  y = @high.y / 2.0 - @low.y / 2.0
  z = @high.z / 2.0 - @low.z / 2.0
  max(x, max(y, z)) / 5e8
}

// An element has to meet each condition that's given, so `Choice {}` takes them all.
pub data Choice { groups: GroupList? = none, box: Bounds? = none }

pub fn Choice.is_all(self) -> Bool { @groups is none and @box is none }

// `extent` is the whole mesh's, and is none only if it has no elements.
pub fn Choice.takes(self, mesh: Mesh, extent: Bounds?, element: ElementIndex) -> Bool {
  proved require Int(element) < mesh.elements.size

  group = mesh.elements[element].label.group
  if @groups is some(list) and not list.has(group) { return false }
  box = @box else return true
  extent is some(bounds) and box.has(anchor_of(mesh, element), bounds)
}

// The same choice, with each bound that just misses an end of the mesh moved out to that end.
pub fn Choice.moved_out(self, extent: Bounds?) -> Choice {
  bounds = extent else return self
  Choice { ..self, box: @box.map(box => box.moved_out(bounds)) }
}

// Whether an element is left out only because some bounds just miss the mesh's ends.
pub fn Choice.just_misses(self, mesh: Mesh, extent: Bounds?) -> Bool {
  claim result == any i in 0..mesh.elements.size {
    @moved_out(extent).takes(mesh, extent, ElementIndex(i))
      and not @takes(mesh, extent, ElementIndex(i))
  }

  moved = @moved_out(extent)
  if moved.box == @box { return false }  // Most boxes need no search.
  for i in 0..mesh.elements.size {
    element = ElementIndex(i)
    if moved.takes(mesh, extent, element) and not @takes(mesh, extent, element) { return true }
  }

  false
}

// The least x, the least y and the least z of the element's points, each taken separately.
pub fn anchor_of(mesh: Mesh, element: ElementIndex) -> Location {
  proved require Int(element) < mesh.elements.size
  claim is_least_of(mesh, mesh.points_of(element), result)

  points = mesh.points_of(element)
  first = mesh.points[points[0]]
  var anchor = Location { x: first.x, y: first.y, z: first.z }
  for done, index in points {
    invariant is_least_of(mesh, points[..max(done, 1)], anchor)

    point = mesh.points[index]
    if point.x < anchor.x { anchor.x = point.x }
    if point.y < anchor.y { anchor.y = point.y }
    if point.z < anchor.z { anchor.z = point.z }
  }

  anchor
}

pub spec fn is_least_of(mesh: Mesh, points: [PointIndex], at: Location) -> Bool {
  (every index in points {
    mesh.points.get(Int(index)) is some(point)
      and not (point.x < at.x or point.y < at.y or point.z < at.z)
  })
    and (any index in points { identical(mesh.points[index].x, at.x) })
    and (any index in points { identical(mesh.points[index].y, at.y) })
    and (any index in points { identical(mesh.points[index].z, at.z) })
}

// Boxes that don't overlap never share an element.
pub proof fn no_element_is_shared(
  mesh: Mesh,
  extent: Bounds?,
  a: Bounds,
  b: Bounds,
  element: ElementIndex,
) {
  require Int(element) < mesh.elements.size, are_apart(a, b)
  claim not (Choice { box: a }.takes(mesh, extent, element)
    and Choice { box: b }.takes(mesh, extent, element))
}

// They may touch.
spec fn are_apart(a: Bounds, b: Bounds) -> Bool {
  a.high.x <= b.low.x
    or a.high.y <= b.low.y
    or a.high.z <= b.low.z
    or b.high.x <= a.low.x
    or b.high.y <= a.low.y
    or b.high.z <= a.low.z
}

// Cutting a box in two, along any axis, loses none of its elements and adds none.
pub proof fn a_cut_loses_nothing(
  mesh: Mesh,
  extent: Bounds?,
  box: Bounds,
  below: Bounds,
  above: Bounds,
  element: ElementIndex,
) {
  require Int(element) < mesh.elements.size, is_cut_into(box, below, above)
  claim Int(Choice { box }.takes(mesh, extent, element))
    == Int(Choice { box: below }.takes(mesh, extent, element))
      + Int(Choice { box: above }.takes(mesh, extent, element))
}

spec fn is_cut_into(box: Bounds, below: Bounds, above: Bounds) -> Bool {
  (low, high, cut) = (box.low, box.high, below.high)
  below.low == low
    and above.high == high
    and ((low.x <= cut.x <= high.x
        and cut == Location { ..high, x: cut.x }
        and above.low == Location { ..low, x: cut.x })
      or (low.y <= cut.y <= high.y
        and cut == Location { ..high, y: cut.y }
        and above.low == Location { ..low, y: cut.y })
      or (low.z <= cut.z <= high.z
        and cut == Location { ..high, z: cut.z }
        and above.low == Location { ..low, z: cut.z }))
}
