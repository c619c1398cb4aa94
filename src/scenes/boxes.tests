// Which elements a box takes, above all at the mesh's ends, and when it gets `error near-end`.
import server/scenarios { write_bytes }
import ../helpers/samples { cube, cube_with_mast, file_with_nodes, pontoon, row_of_lines }
import ../helpers/wire { elements_of, ids_in, send }
import ../main { with_server }

with scenarios

test "a box has the elements whose anchors are in it" {
  with_server(pontoon(), () => {
    expect send("a", "part box 0 0 -1 2 4 1") == "part 15 8 4\n"
    expect send("a", "start 5").contains(" 8 0\n")
    expect ids_in(send("a", "next 0 99"), "element") == [1, 2, 5, 6, 9, 10, 13, 14]
    expect send("a", "part box 2 0 -1 5 4 1") == "part 15 10 4\n"
    expect send("a", "start 5").contains(" 10 0\n")
    expect ids_in(send("a", "next 0 99"), "element") == [3, 4, 17, 7, 8, 18, 11, 12, 15, 16]
    expect send("a", "part groups 2 box 0 0 -1 2 4 1") == "part 9 4 4\n"
    expect ids_in(send("a", "start 5\nnext 0 99"), "element") == [9, 13, 14, 10]
  })
}

test "a box that ends just where the mesh does takes the anchors there" {
  with_server(pontoon(), () => {
    expect send("a", "part box 0 0 -1 4 4 1") == "part 25 18 4\n"
    expect send("a", "start 6").starts_with("stream f0f82df413521ab6 18 7\n")
    expect send("a", "part groups 7 box 0 0 -1 4 4 1") == "part 3 2 2\n"
    expect send("a", "part box 3 0 -1 4 1 1") == "part 4 2 4\n"
    expect elements_of("box 3 0 -1 4 1 1") == [4, 17]
  })
}

test "a box that ends with the mesh has the same stream as one that reaches past it" {
  with_server(pontoon(), () => {
    expect send("a", "part box 2 0 -1 {each("4", "0.4e1", "5")} 4 1") == "part 15 10 4\n"
    expect send("a", "start 5").starts_with("stream 88815c45bc9a7de0 10 0\n")
    expect ids_in(send("a", "next 0 99"), "element") == [3, 4, 17, 7, 8, 18, 11, 12, 15, 16]
  })
}

test "on an axis with no thickness, a box has its low face and not its high one" {
  with_server(pontoon(), () => {
    expect send("a", "part box 0 0 0 4 4 1") == "part 25 18 4\n"
    expect send("a", "part box 0 0 {each(0, -1)} 4 4 0") == "error empty-part\n"
  })
}

test "the cube's top is in a box just when that reaches it" {
  with_server(cube(), () => {
    expect send("a", "part box 0 0 0 1 1 1") == "part 8 6 4\n"
    expect send("a", "part box 0 0 0 1 1 0.5") == "part 8 5 4\n"
    expect elements_of("box 0 0 0 1 1 0.5") == [1, 3, 4, 5, 6]
    expect send("a", "part box 0 0 0.5 1 1 1") == "part 4 1 4\n"
    expect elements_of("box 0 0 0.5 1 1 1") == [2]
  })
}

test "it's the whole mesh's end that counts, even when groups are listed" {
  with_server(cube_with_mast(), () => {
    expect send("a", "part box 0 0 0 1 1 3") == "part 9 7 4\n"
    expect send("a", "part groups 1..2 box 0 0 0 1 1 1") == "part 8 5 4\n"
    expect elements_of("groups 1..2 box 0 0 0 1 1 1") == [1, 3, 4, 5, 6]
  })
}

// The box that ends there has those anchors, so they would otherwise be checked twice.
test "a box that begins just where the mesh ends is empty" {
  (low, high) = (each("1 0 0", "0 1 0", "0 0 1"), each("1 1 1", "2 2 2"))
  with_server(cube(), () => {
    expect send("a", "part box {low} {high}") == "error empty-part\n"
  })
}

test "a box that stops short of the mesh's end leaves out the anchors there, or else is refused" {
  with_server(pontoon(), () => {
    expect send("a", "part box 0 0 -1 3.999 4 1") == "part 25 16 4\n"
    expect send("a", "part box 0 0 -1 3.9999999999999996 4 1") == "error near-end\n"
  })
}

test "a box that just misses the mesh's bottom is refused, if that loses an element" {
  with_server(cube(bottom: "-1e-16"), () => {
    reply = write_bytes("a", "part box 0 0 {each("0", "1e-10")} 1 1 1\ninfo\n", 1s)
    expect reply.bytes() == "error near-end\n" and reply.is_closed()
    expect send("b", "part box 0 0 1e-8 1 1 1") == "part 4 1 4\n"
    expect send("b", "part groups 2 box 0 0 0 1 1 1") == "part 4 1 4\n"
    expect send("b", "part groups 9 box 0 0 0 1 1 1") == "error no-group 9\n"
    expect send("c", "part groups 1,9 box 0 0 0 1 1 1") == "error no-group 9\n"
    expect send("d", "part box 0 0 -1e-16 1 1 1") == "part 8 6 4\n"
    expect send("d", "start 8").starts_with("stream fe629e54e5ab880d 6 0\n")
  })
}

test "a box that just misses the mesh's top is refused, even if it would be empty" {
  with_server(cube(top: "1.0000000000000002"), () => {
    expect send("a", "part box 0 0 0 1 1 1") == "error near-end\n"
    expect send("b", "part groups 2 box 0 0 0 1 1 1") == "error near-end\n"
    expect send("c", "part groups 1 box 0 0 0 1 1 1") == "part 8 5 4\n"
    expect send("c", "part box 0 0 0 1 1 0.999") == "part 8 5 4\n"
  })
}

test "a miss is measured against the longest side, however thin the mesh is" {
  with_server(row_of_lines.replace("\n1 0 0 0\n", "\n1 0 0 -1e-16\n"), () => {
    expect send("a", "part box 0 0 0 4 1 1") == "error near-end\n"
    expect send("b", "part box 0 0 -1 4 1 1") == "part 5 4 2\n"
  })
}

test "a miss of a billionth of the longest side, or more, isn't caught" {
  (least, greatest, near, far) = each(
    ("0", "1", "0.999e-9", "1e-9"),
    ("0", "3", "2.999e-9", "3e-9"),
    ("0", "1e-200", "0.999e-209", "1.001e-209"),
    ("-1.5e308", "1.5e308", "-1.4999999971e308", "-1.4999999969e308"),
  )
  with_server(file_with_nodes(["{least} 0 0", "{greatest} 0 0"]), () => {
    expect send("a", "part box {near} 0 0 {greatest} 1 1") == "error near-end\n"
    expect send("b", "part box {far} 0 0 {greatest} 1 1") == "part 1 1 1\n"
  })
}

test "bounds that just miss are all moved at once" {
  with_server(file_with_nodes(["-1e-16 -1e-16 0", "1 1 0"]), () => {
    expect send("a", "part box 0 0 0 1 1 1") == "error near-end\n"
    expect send("b", "part box 0 0.5 0 1 1 1") == "part 1 1 1\n"
  })
}

test "a box that runs backward is empty, and can still just miss" {
  with_server(row_of_lines.replace("\n1 0 0 0\n", "\n1 0 0 -1e-16\n"), () => {
    expect send("a", "part box 0 0 0 4 1 -5e-17") == "error near-end\n"
    expect send("b", "part box 0 0 0 4 1 -1") == "error empty-part\n"
  })
}

test "rounding inside the mesh isn't caught" {
  with_server(row_of_lines.replace("\n3 2 0 0\n", "\n3 1.9999999999999998 0 0\n"), () => {
    expect send("a", "part box 0 0 0 2 1 1") == "part 4 3 2\n"
    expect send("a", "part box 2 0 0 4 1 1") == "part 2 1 2\n"
  })
}
