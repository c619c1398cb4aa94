// Which elements a `part` request asks for.
import ./mesh { ElementIndex, Mesh, Point, PointIndex }

// An item of a request's list of groups. Both ends count, and may lie beyond any group's number.
pub data Range { low: i128, high: i128, written: Text }

pub fn Range.has(self, group: Int) -> Bool { @low <= group <= @high }

// A list can have over a hundred items, and is asked about every element, so it's searched by
// halves. `reaches` is sorted, and has each item's low end and how far any item goes on from there.
pub type GroupList { pub readonly items: List<Range>, reaches: List<Reach> }

data Reach { low: i128, high: i128 }

pub fn GroupList.new(take items: List<Range>) -> GroupList {
  var reaches = List<Reach>()
  for item in items.sorted_by(item => item.low) {
    high = if reaches.last() is some(last) { max(last.high, item.high) } else { item.high }
    reaches.push(Reach { low: item.low, high })
  }

  GroupList { items, reaches }
}

fn GroupList.has(self, group: Int) -> Bool {
  claim result == @items.any(item => item.has(group))

  count = @reaches.partition_point(reach => reach.low <= group)
  count > 0 and group <= @reaches[count - 1].high
}

pub data Location { x: F64, y: F64, z: F64 }

// A box has its low faces and not its high ones, so boxes that touch share nothing.
pub data Bounds { low: Location, high: Location }

pub fn Bounds.has(self, at: Location) -> Bool {
  @low.x <= at.x < @high.x and @low.y <= at.y < @high.y and @low.z <= at.z < @high.z
}

// An element has to meet each condition that's given, so `Choice {}` takes them all.
pub data Choice { groups: GroupList? = none, box: Bounds? = none }

pub fn Choice.is_all(self) -> Bool { @groups is none and @box is none }

pub fn Choice.takes(self, mesh: Mesh, element: ElementIndex) -> Bool {
  group = mesh.elements[element].label.group
  if @groups is some(list) and not list.has(group) { return false }
  if @box is some(box) { box.has(anchor_of(mesh, element)) } else { true }
}

// The least x, the least y and the least z of the element's points, each taken separately.
pub fn anchor_of(mesh: Mesh, element: ElementIndex) -> Location {
  points = mesh.points_of(element)
  first = mesh.points[points[0]]
  var anchor = Location { x: first.x, y: first.y, z: first.z }
  for index in points {
    point = mesh.points[index]
    if point.x < anchor.x { anchor.x = point.x }
    if point.y < anchor.y { anchor.y = point.y }
    if point.z < anchor.z { anchor.z = point.z }
  }

  anchor
}
