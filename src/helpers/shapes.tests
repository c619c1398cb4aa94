// Meshes for the tests. A point's id is its position plus 1, and an element's is its position plus
// 1,001, so that a mix-up shows.
import random
import ../atlas { Atlas }
import ../choice { Choice }
import ../group_list { GroupList, Range }
import ../mesh { Label, Mesh, Point, PointIndex }
import ./msh
import ../parts { Part }

// Each element is a list of its points' positions.
pub type Shape = List<List<Int>>

// The server doesn't check this type, so a shape's elements may have any number of points.
pub const kind = 99

pub fn mesh_of(shape: Shape) -> Mesh {
  var mesh = Mesh()
  for i in 0..point_count(shape) { _ = mesh.add_point(point_at(i)) }
  for i, corners in shape {
    mesh.add_element(Label { id: i + 1001, kind, group: i % 2 }, corners.map(p => PointIndex(p)))
  }

  mesh
}

pub fn whole_of(take mesh: Mesh) -> Frozen<Part> { Frozen.of(Part.whole(Atlas(mesh))) }

pub fn group_of(whole: Frozen<Part>, number: Int) -> Frozen<Part> {
  groups = GroupList([Range { low: number, high: number, written: "" }])
  Frozen.of(whole.narrow(Choice { groups }))
}

pub fn point_count(shape: Shape) -> Int { (shape.flatten().max() else -1) + 1 }

pub fn point_at(i: Int) -> Point { Point { id: i + 1, x: F64(i) / 10.0, y: -F64(i), z: 0.5 } }

// A flat plate of quadrilaterals, listed in no useful order.
pub fn plate(width: Int, length: Int) -> Shape { shuffled(plate_in_rows(width, length)) }

pub fn plate_in_rows(width: Int, length: Int) -> Shape {
  var shape = Shape()
  for x in 0..length {
    for y in 0..width {
      near = x * (width + 1) + y
      far = near + width + 1
      shape.push([near, near + 1, far + 1, far])
    }
  }

  shape
}

// A solid bar of bricks with a square section, listed in no useful order.
pub fn bar(side: Int, length: Int) -> Shape { shuffled(extruded(plate(side, side), side, length)) }

// The same bar, listed one cross-section after another.
pub fn bar_in_rows(side: Int, length: Int) -> Shape {
  extruded(plate_in_rows(side, side), side, length)
}

fn extruded(section: Shape, side: Int, length: Int) -> Shape {
  layer = (side + 1) * (side + 1)
  var shape = Shape()
  for x in 0..length {
    for face in section {
      shape.push(face.map(p => p + x * layer) + face.map(p => p + (x + 1) * layer))
    }
  }

  shape
}

fn shuffled(take shape: Shape) -> Shape {
  var rng = random.new(1)
  rng.shuffle(edit shape)
  shape
}

// How much more room a caller has than the largest element needs.
pub type Slack = Int where 0 <= it <= 3
pub type WideSlack = Int where 0 <= it <= 6

// With so few points, generated elements often share some, repeat one or are the same.
pub type SmallPoint = Int where 0 <= it < 12

pub data SmallElement {
  first: SmallPoint,
  second: SmallPoint?,
  third: SmallPoint?,
  fourth: SmallPoint?,
}

pub fn tangle(elements: [SmallElement]) -> Shape {
  elements.map(element => {
    var corners: List<Int> = [element.first]
    for other in [element.second, element.third, element.fourth] {
      if other is some(point) { corners.push(point) }
    }

    corners
  })
}

// The same mesh as `mesh_of` gives, as a file.
pub fn file_of(shape: Shape) -> Text {
  nodes = List.filled_by(point_count(shape), i => {
    point = point_at(i)
    "{point.id} {point.x} {point.y} {point.z}"
  })

  elements = List.filled_by(shape.size, i => {
    "{i + 1001} {kind} 1 {i % 2} {shape[i].map(point => "{point + 1}").join(" ")}"
  })

  msh.file_with(nodes, elements)
}
