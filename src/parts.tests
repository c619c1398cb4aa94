import ./boxes { Location }
import ./group_list { GroupList, Range }
import ./mesh { Label, Point, PointIndex }
import ./helpers/shapes { SmallElement, kind, tangle }

// With so few values, points often lie on a box's faces.
type Small = Int where -2 <= it <= 2
type Spot = [Small; 3]

data Sample { spots: [Spot; 12], elements: List<(Small, SmallElement)> }

fn Sample.corners(self, element: Int) -> List<Int> { tangle([@elements[element].1])[0] }

fn Sample.whole(self) -> Part {
  var mesh = Mesh()
  for id, spot in @spots {
    _ = mesh.add_point(Point { id, x: F64(spot[0]), y: F64(spot[1]), z: F64(spot[2]) })
  }

  for id, (group, _) in @elements {
    mesh.add_element(Label { id, kind, group }, @corners(id).map(point => PointIndex(point)))
  }

  Part.whole(Atlas(mesh))
}

fn Sample.choose(self, choice: Choice) -> Part { @whole().narrow(choice) }

// The least and the greatest value on this axis, among the points that elements use.
fn Sample.span(self, axis: Int) -> (Int, Int)? {
  values = tangle(@elements.map(it => it.1)).flatten().map(point => Int(@spots[point][axis]))
  (try values.min(), try values.max())
}

fn location_of(spot: [Int]) -> Location {
  Location { x: F64(spot[0]), y: F64(spot[1]), z: F64(spot[2]) }
}

fn box_of(low: [Int], high: [Int]) -> Bounds {
  Bounds { low: location_of(low), high: location_of(high) }
}

fn positions(part: Part) -> List<Int> { part.list_elements().map(element => Int(element)) }

// The anchor is at or above a bound if all of the points are, and below one if any is. A bound
// that's just at the mesh's end counts as past it, unless the mesh is flat along that axis.
fn Sample.is_in_box(self, element: Int, low: [Int], high: [Int]) -> Bool {
  points = @corners(element)
  [0, 1, 2].all(axis => {
    (least, greatest) = @span(axis) else panic("an element has points")
    from = low[axis] + Int(least < greatest and low[axis] == greatest)
    to = high[axis] + Int(least < greatest and high[axis] == greatest)
    points.all(point => @spots[point][axis] >= from)
      and points.any(point => @spots[point][axis] < to)
  })
}

type Low = Int where -2 <= it <= 0
type High = Int where -1 <= it <= 3

test "a part has the elements that meet both conditions, and counts just those" (
  sample: Sample,
  ranges: List<(Small, Small)>?,
  box: ([Low; 3], [High; 3])?,
) {
  corners = box.map(((low, high)) => (low.map(it => Int(it)), high.map(it => Int(it))))
  part = sample.choose(Choice {
    groups: ranges.map(list => GroupList(list.map(((low, high)) => Range {
      low,
      high,
      written: "",
    }))),
    box: corners.map(((low, high)) => box_of(low, high)),
  })

  expected = List.filled_by(sample.elements.size, i => i).filter(i => {
    group = sample.elements[i].0
    (ranges.map(list => list.any(((low, high)) => low <= group <= high)) else true)
      and (corners.map(((low, high)) => sample.is_in_box(i, low, high)) else true)
  })

  expect positions(part) == expected and part.element_count == expected.size
  expect part.point_count == Set.of(expected.flat_map(i => sample.corners(i))).size
  expect part.smallest_limit == (expected.map(i => Set.of(sample.corners(i)).size).max() else 0)
}

test "boxes that divide the mesh give each element to exactly one" (sample: Sample, cut: Spot) {
  var given = List<Int>()
  for octant in 0..8 {
    low = List.filled_by(3, axis => if (octant >> axis) % 2 == 0 { -2 } else { Int(cut[axis]) })
    high = List.filled_by(3, axis => if (octant >> axis) % 2 == 0 { Int(cut[axis]) } else { 3 })
    given.extend(positions(sample.choose(Choice { box: box_of(low, high) })))
  }

  expect given.sorted() == List.filled_by(sample.elements.size, i => i)
}

test "the extent's own box has every element, unless the mesh is flat" (sample: Sample) {
  extent = sample.whole().mesh_extent
  expect (extent is none) == sample.elements.is_empty()
  box = extent else return
  spans = List.filled_by(3, axis => sample.span(axis) else panic("an element has points"))
  expect box == box_of(spans.map(span => span.0), spans.map(span => span.1))

  is_flat = spans.any(((least, greatest)) => least == greatest)
  expect sample.choose(Choice { box }).element_count
    == if is_flat { 0 } else { sample.elements.size }
}
