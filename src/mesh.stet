// A mesh: points, and elements that share them.
//
// Callers know points and elements by the ids in the mesh's file. The server uses their positions.
import xxh

pub type PointIndex = index of Mesh.points
pub type ElementIndex = index of Mesh.elements

// The most points, elements or corners in a mesh, so that each can be numbered in 32 bits.
pub const max_count = 4_000_000_000

pub data Point { id: Int, x: F64, y: F64, z: F64 }

// `kind` is Gmsh's element type, and `group` is its physical group.
pub data Label { id: Int, kind: Int, group: Int }

// How many nodes an element of this type lists, or none if the type isn't checked.
pub table nodes_needed(kind: Int) -> Int? {
  1    => 2   // line
  2    => 3   // triangle
  3    => 4   // quadrilateral
  4    => 4   // tetrahedron
  5    => 8   // brick
  6    => 6   // prism
  7    => 5   // pyramid
  8    => 3   // second-order line
  9    => 6   // second-order triangle
  10   => 9   // second-order quadrilateral
  11   => 10  // second-order tetrahedron
  12   => 27  // second-order brick
  13   => 18  // second-order prism
  14   => 14  // second-order pyramid
  15   => 1   // point
  16   => 8   // second-order quadrilateral, with nodes only on its edges
  17   => 20  // second-order brick, with nodes only on its edges
  18   => 15  // second-order prism, with nodes only on its edges
  19   => 13  // second-order pyramid, with nodes only on its edges
  else => none
}

pub spec fn suits_kind(kind: Int, corner_count: Int) -> Bool {
  nodes_needed(kind) is none or nodes_needed(kind) == corner_count
}

// The element's corners are `Mesh.corners[first_corner..end_corner]`.
pub data Element { label: Label, first_corner: u32, end_corner: u32 }

pub type Mesh {
  pub readonly points: List<Point> = [],
  pub readonly elements: List<Element> = [],
  // A corner is one mention of a point by an element. A collapsed element mentions a point twice.
  pub readonly corners: List<PointIndex> = [],
  // The most different points that any element has.
  pub readonly smallest_limit: Size = 0,
  // Each group's names, in the file's order. They're bytes, since they needn't be UTF-8.
  names: Map<Int, List<List<u8>>> = Map(),
  hash: xxh.Xxh64 = xxh.Xxh64.new(),
  // For each corner, the position of its element.
  pub readonly owners: ProofOnly<List<Int>> = proof_only([]),
}
  claim @points.size <= max_count and @elements.size <= @corners.size <= max_count
  claim every point in @corners { 0 <= Int(point) < @points.size }

  // The elements share out the corners in order, and each has at least one.
  claim every element in @elements { element.first_corner < element.end_corner <= @corners.size }
  claim every i, element in @elements { element.first_corner == corners_before(@elements, i) }
  claim @corners.size == corners_before(@elements, @elements.size)
  claim @owners.size == @corners.size
  claim every corner, owner in @owners {
    0 <= owner < @elements.size
      and @elements[owner].first_corner <= corner < @elements[owner].end_corner
  }
  claim every i, element in @elements {
    every corner in element.first_corner..element.end_corner { @owners[corner] == i }
  }

  // No element has the wrong number of corners for its type.
  claim every element in @elements {
    suits_kind(element.label.kind, Int(element.end_corner) - Int(element.first_corner))
  }

  // Every element fits the smallest limit, and some element needs all of it.
  claim every element in @elements { room_for(@corners, element) <= @smallest_limit }
  claim @smallest_limit == 0
    or any element in @elements { room_for(@corners, element) == @smallest_limit }

pub spec fn corners_before(elements: [Element], position: Int) -> Int {
  if 1 <= position <= elements.size { elements[position - 1].end_corner } else { 0 }
}

// How many different points the element has.
pub spec fn room_for(corners: [PointIndex], element: Element) -> Int {
  if not element.first_corner <= element.end_corner <= corners.size { return 0 }
  different(corners[element.first_corner..element.end_corner]).size
}

pub spec fn different(points: [PointIndex]) -> [PointIndex] {
  claim result.size <= points.size and result.all_distinct(point => point)
  claim every point: PointIndex { result.has(point) == points.has(point) }

  last = points.last() else return []
  earlier = different(points[..points.size - 1])
  if earlier.has(last) { earlier } else { earlier + [last] }
}

pub spec fn Mesh.has_corner(self, element: Int, point: PointIndex) -> Bool {
  0 <= element < @elements.size
    and any corner in Int(@elements[element].first_corner)..Int(@elements[element].end_corner) {
      @corners[corner] == point
    }
}

pub proof fn corners_are_in_order(mesh: Mesh, a: Int, b: Int) {
  require 0 <= a < b < mesh.elements.size
  decreases b
  claim mesh.elements[a].end_corner <= mesh.elements[b].first_corner

  if a < b - 1 { corners_are_in_order(mesh, a, b - 1) }
}

pub fn Mesh.new() -> Mesh { Mesh {} }

pub fn Mesh.add_point(edit self, point: Point) -> PointIndex {
  require @points.size < max_count
  claim Int(result) == old @points.size and identical(@points, old @points + [point])

  hash_numbers(edit @hash, [u64.wrap(point.id), point.x.bits(), point.y.bits(), point.z.bits()])
  @points.push(point)
  PointIndex.at(@points, @points.size - 1)
}

pub fn Mesh.add_element(edit self, label: Label, corners: [PointIndex]) {
  require not corners.is_empty(), @corners.size + corners.size <= max_count
  require corners.all(point => Int(point) < @points.size)
  proved require suits_kind(label.kind, corners.size)
  claim identical(@points, old @points) and @elements.size == old @elements.size + 1
  claim @corners == old @corners + corners
  claim every corner, owner in @owners {
    owner == ((old @owners).get(corner) else old @elements.size)
  }

  hash_numbers(edit @hash, [
    u64.wrap(label.id),
    u64.wrap(label.kind),
    u64.wrap(label.group),
    u64(corners.size),
  ])
  for point in corners { hash_numbers(edit @hash, [u64(Int(point))]) }

  first_corner = u32(@corners.size)
  @owners = proof_only(@owners + corners.map(_ => @elements.size))
  @corners.extend(corners)
  @elements.push(Element { label, first_corner, end_corner: u32(@corners.size) })

  // Counting is skipped where it can't matter, which is for nearly every element.
  if corners.size > @smallest_limit {
    @smallest_limit = max(@smallest_limit, count_different(corners))
  }
}

pub fn count_different(points: [PointIndex]) -> Size {
  claim result == different(points).size

  set = Set.of(points)
  proof pigeonhole(set.keys(), point => point, different(points))
  proof pigeonhole(different(points), point => point, set.keys())
  set.size
}

fn hash_numbers(edit hash: xxh.Xxh64, numbers: [u64]) {
  for number in numbers { hash.add(number.le_bytes()) }
}

pub fn Mesh.add_name(edit self, group: Int, name: [u8]) {
  @names.get_or_insert(group, []).push(copy name)
}

pub fn Mesh.names_of(self, group: Int) -> [List<u8>] {
  if @names.get(group) is some(names) { names } else { [] }
}

// A hash of everything that a caller can learn about the mesh, apart from its groups' names.
// Callers save it, and every stream's id is made from it.
pub fn Mesh.fingerprint(self) -> u64 { @hash.digest() }

pub fn Mesh.points_of(self, element: ElementIndex) -> [PointIndex] {
  require Int(element) < @elements.size

  @corners[@elements[element].first_corner..@elements[element].end_corner]
}
