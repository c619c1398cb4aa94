// Mesh files for the tests that expect exact replies. A node's line is `ID X Y Z`, and an
// element's is `ID TYPE TAG-COUNT TAG… NODE…`, where the first tag is its group.
import ./msh { file_with }

// Unit squares from the origin, all in group 1. Nodes and elements are numbered from 1, and listed
// row by row.
pub fn square_plate(side: Int) -> Text {
  file_with(plate_nodes(side), List.filled_by(side * side, i => plate_square(side, i + 1, 1)))
}

pub fn plate_nodes(side: Int) -> List<Text> {
  row = side + 1
  List.filled_by(row * row, i => "{i + 1} {i % row} {i / row} 0")
}

pub fn plate_square(side: Int, id: Int, group: Int) -> Text {
  row = side + 1
  lowest = (id - 1) / side * row + (id - 1) % side + 1
  "{id} 3 2 {group} 1 {lowest} {lowest + 1} {lowest + row + 1} {lowest + row}"
}

// A square plate of 4 by 4. Elements 1 to 8 are in group 1, and 9 to 16 in group 2. Two lines in
// group 7 run along its east edge.
pub fn pontoon() -> Text {
  south = List.filled_by(8, i => plate_square(4, 1 + i, 1))
  north = List.filled_by(8, i => plate_square(4, 9 + i, 2))
  file_with(plate_nodes(4), south + north + ["17 1 2 7 1 5 10", "18 1 2 7 1 10 15"], names: [
    `2 1 "south deck"`,
    `1 7 "mooring"`,
    `2 7 "fender"`,
    `2 9 "spare"`,
  ])
}

// The faces of a unit cube, whose bottom and top can be moved. Node 9 is unused.
pub fn cube(bottom: Str = "0", top: Str = "1") -> Text {
  file_with(cube_nodes(bottom, top), cube_faces)
}

// The mast is a line in group 3, from a top corner up to node 9.
pub fn cube_with_mast() -> Text {
  file_with(cube_nodes("0", "1"), cube_faces + ["7 1 1 3 7 9"])
}

fn cube_nodes(bottom: Str, top: Str) -> List<Text> {
  [
    "1 0 0 {bottom}",
    "2 1 0 {bottom}",
    "3 1 1 {bottom}",
    "4 0 1 {bottom}",
    "5 0 0 {top}",
    "6 1 0 {top}",
    "7 1 1 {top}",
    "8 0 1 {top}",
    "9 1 1 3",
  ]
}

const cube_faces: List<Text> = [
  "1 3 1 1 1 2 3 4",
  "2 3 1 2 5 6 7 8",  // The top is alone in group 2.
  "3 3 1 1 1 2 6 5",
  "4 3 1 1 4 3 7 8",
  "5 3 1 1 1 4 8 5",
  "6 3 1 1 2 3 7 6",
]

// The corners of a unit square, in order around it.
pub const square_nodes: List<Text> = ["1 0 0 0", "2 1 0 0", "3 1 1 0", "4 0 1 0"]

// Four lines along x, from 0 to 4. The file has 18 lines.
pub const row_of_lines = file_with(
  ["1 0 0 0", "2 1 0 0", "3 2 0 0", "4 3 0 0", "5 4 0 0"],
  ["1 1 2 1 1 1 2", "2 1 2 1 1 2 3", "3 1 2 1 1 3 4", "4 1 2 1 1 4 5"],
)

// Each of these groups has one element, whose id is its position in the list.
pub fn file_with_groups(numbers: [Int]) -> Text {
  file_with(["1 0 0 0"], List.filled_by(numbers.size, i => "{i} 15 1 {numbers[i]} 1"))
}

// Each of these nodes, given as "x y z", has an element of its own.
pub fn file_with_nodes(nodes: [Str]) -> Text {
  file_with(
    List.filled_by(nodes.size, i => "{i} {nodes[i]}"),
    List.filled_by(nodes.size, i => "{i} 15 0 {i}"),
  )
}
