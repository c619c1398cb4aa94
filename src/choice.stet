// Which elements a `part` request asks for.
import ./mesh { ElementIndex, Mesh, Point, PointIndex }

// An item of a request's list of groups. Both ends count, and may lie beyond any group's number.
pub data Range { low: i128, high: i128, written: Text }

pub fn Range.has(self, group: Int) -> Bool { @low <= group <= @high }

pub data Location { x: F64, y: F64, z: F64 }

// A box has its low faces and not its high ones, so boxes that touch share nothing.
pub data Bounds { low: Location, high: Location }

pub fn Bounds.has(self, at: Location) -> Bool {
  @low.x <= at.x < @high.x and @low.y <= at.y < @high.y and @low.z <= at.z < @high.z
}

// An element has to meet each condition that's given, so `Choice {}` takes them all.
pub data Choice { groups: List<Range>? = none, box: Bounds? = none }

pub fn Choice.is_all(self) -> Bool { @groups is none and @box is none }

pub fn Choice.takes(self, mesh: Mesh, element: ElementIndex) -> Bool {
  group = mesh.elements[element].label.group
  if @groups is some(ranges) and not ranges.any(range => range.has(group)) { return false }
  if @box is some(box) { box.has(anchor_of(mesh, element)) } else { true }
}

// The least x, the least y and the least z of the element's points, each taken separately.
pub fn anchor_of(mesh: Mesh, element: ElementIndex) -> Location {
  points = mesh.points_of(element)
  first = mesh.points[points[0]]
  var anchor = Location { x: first.x, y: first.y, z: first.z }
  for index in points {
    point = mesh.points[index]
    if point.x < anchor.x { anchor.x = point.x }
    if point.y < anchor.y { anchor.y = point.y }
    if point.z < anchor.z { anchor.z = point.z }
  }

  anchor
}
