import ./boxes { Bounds, Location }
import ./group_list { GroupList, Range }
import ./mesh { Label, Mesh, Point, PointIndex }
import ./planner { Plans, Shelf }
import ./replies { error_line }

with Plans = Shelf()

// The model counts in ticks, so it has no rounding. A billionth of a meter is about 4.3 ticks.
const ticks_per_meter = 1 << 32

type Meters = Int where 0 <= it <= 2
type Rounding = Int where -5 <= it <= 5

// A point is at either end of the drawing along each axis, give or take some rounding.
type Spot = [(Bool, Rounding); 3]

// Each element is a line, in group 0 or 1. The drawing may be flat along any axis.
data Drawing { sides: [Meters; 3], lines: [(Bool, [Spot; 2]); 3] }

// Where a bound is along its axis.
type Bound = far_outside | halfway | off_by(Rounding) | at_other_end(Rounding)

fn Drawing.ticks(self, spot: Spot, axis: Int) -> Int {
  Int(spot[axis].0) * @sides[axis] * ticks_per_meter + spot[axis].1
}

// `outward` is -1 for a lower bound, and 1 for an upper one.
fn Drawing.place(self, bound: Bound, axis: Int, outward: Int) -> Int {
  half = @sides[axis] * ticks_per_meter / 2
  match bound {
    :far_outside => half + outward * (half + ticks_per_meter)
    :halfway => half
    :off_by(rounding) => half + outward * half + rounding
    :at_other_end(rounding) => half - outward * half + rounding
  }
}

fn location_of(ticks: [Int]) -> Location {
  meters = ticks.map(it => F64(it) / F64(ticks_per_meter))
  Location { x: meters[0], y: meters[1], z: meters[2] }
}

fn Drawing.catalog(self) -> Catalog {
  var mesh = Mesh()
  for id, (group, spots) in @lines {
    var corners = List<PointIndex>()
    for spot in spots {
      Location { x, y, z } = location_of(List.filled_by(3, axis => @ticks(spot, axis)))
      corners.push(mesh.add_point(Point { id: mesh.points.size, x, y, z }))
    }

    mesh.add_element(Label { id, kind: 1, group: Int(group) }, corners)
  }

  Catalog(mesh)
}

fn Drawing.span(self, axis: Int) -> (Int, Int) {
  values = @lines.flat_map(line => line.1[..].map(spot => @ticks(spot, axis))).sorted()
  (values[0], values[values.size - 1])
}

// A bound that's just at the mesh's end counts as past it, unless the mesh is flat along that axis.
fn Drawing.lines_in(self, group: Int?, low: [Int], high: [Int]) -> List<Int> {
  List.filled_by(@lines.size, i => i).filter(i => {
    (is_in_group_1, spots) = @lines[i]
    (group is none or group == Int(is_in_group_1)) and [0, 1, 2].all(axis => {
      (least, greatest) = @span(axis)
      from = low[axis] + Int(least < greatest and low[axis] == greatest)
      to = high[axis] + Int(least < greatest and high[axis] == greatest)
      from <= min(@ticks(spots[0], axis), @ticks(spots[1], axis)) < to
    })
  })
}

fn Drawing.is_slight(self, miss: Int) -> Bool {
  longest = List.filled_by(3, axis => @span(axis).1 - @span(axis).0).sorted()[2]
  0 < miss and i128(miss) * 1_000_000_000 < longest
}

test "a box is refused just when rounding at the mesh's ends would cost it an element" (
  drawing: Drawing,
  bounds: [(Bound, Bound); 3],
  is_grouped: Bool,
) {
  group: Int? = if is_grouped { Int(drawing.lines[0].0) } else { none }
  low = List.filled_by(3, axis => drawing.place(bounds[axis].0, axis, -1))
  high = List.filled_by(3, axis => drawing.place(bounds[axis].1, axis, 1))
  var meant_low = copy low, meant_high = copy high
  for axis in 0..3 {
    (least, greatest) = drawing.span(axis)
    if drawing.is_slight(low[axis] - least) { meant_low[axis] = least }
    if drawing.is_slight(greatest - high[axis]) { meant_high[axis] = greatest }
  }

  taken = drawing.lines_in(group, low, high)
  is_short = drawing.lines_in(group, meant_low, meant_high).any(i => not taken.has(i))
  choice = Choice {
    groups: group.map(number => GroupList([Range { low: number, high: number, written: "" }])),
    box: Bounds { low: location_of(low), high: location_of(high) },
  }

  part = choose_part(drawing.catalog(), choice) catch refusal {
    expect is_short or taken.is_empty()
    expect error_line(refusal) == if is_short { "error near-end\n" } else { "error empty-part\n" }
    return
  }

  expect not is_short
  expect not taken.is_empty() and part.list_elements().map(element => Int(element)) == taken
}
