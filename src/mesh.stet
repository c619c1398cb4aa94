// A mesh: points, and elements that share them.
//
// Callers know points and elements by the ids in the mesh's file. The server uses their positions.
import xxh

pub type PointIndex = index of Mesh.points
pub type ElementIndex = index of Mesh.elements

// The most points, elements or corners in a mesh, so that each can be numbered in 32 bits.
pub const max_count = 4_000_000_000

pub data Point { id: Int, x: F64, y: F64, z: F64 }

// `kind` is Gmsh's element type, and `group` is its physical group. The server only passes them on.
pub data Label { id: Int, kind: Int, group: Int }

// The element's corners are `Mesh.corners[first_corner..end_corner]`.
pub data Element { label: Label, first_corner: u32, end_corner: u32 }

pub type Mesh {
  pub readonly points: List<Point> = [],
  pub readonly elements: List<Element> = [],
  // A corner is one mention of a point by an element. A collapsed element mentions a point twice.
  pub readonly corners: List<PointIndex> = [],
  // The most different points that any element has.
  pub readonly smallest_limit: Size = 0,
  hash: xxh.Xxh64 = xxh.Xxh64.new(),
}

pub fn Mesh.new() -> Mesh { Mesh {} }

pub fn Mesh.add_point(edit self, point: Point) -> PointIndex {
  require @points.size < max_count

  @hash_numbers([u64.wrap(point.id), point.x.bits(), point.y.bits(), point.z.bits()])
  @points.push(point)
  PointIndex.at(@points, @points.size - 1)
}

pub fn Mesh.add_element(edit self, label: Label, corners: [PointIndex]) {
  require not corners.is_empty(), @corners.size + corners.size <= max_count

  @hash_numbers([
    u64.wrap(label.id),
    u64.wrap(label.kind),
    u64.wrap(label.group),
    u64(corners.size),
  ])
  for point in corners { @hash_numbers([u64(Int(point))]) }

  first_corner = u32(@corners.size)
  @corners.extend(corners)
  @elements.push(Element { label, first_corner, end_corner: u32(@corners.size) })

  // Counting is skipped where it can't matter, which is for nearly every element.
  if corners.size > @smallest_limit { @smallest_limit = max(@smallest_limit, Set.of(corners).size) }
}

fn Mesh.hash_numbers(edit self, numbers: [u64]) {
  for number in numbers { @hash.add(number.le_bytes()) }
}

// A hash of everything that a caller can learn about the mesh.
pub fn Mesh.digest(self) -> u64 { @hash.digest() }

pub fn Mesh.points_of(self, element: ElementIndex) -> [PointIndex] {
  @corners[@elements[element].first_corner..@elements[element].end_corner]
}
