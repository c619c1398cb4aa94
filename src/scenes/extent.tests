// What `extent` answers.
import server/scenarios { write_bytes }
import ../helpers/samples { cube, cube_with_mast, file_with_groups, file_with_nodes, pontoon }
import ../helpers/wire { elements_of, ids_in, send }
import ../main { with_server }

with scenarios

test "extent describes the whole mesh, and leaves the part and the stream alone" {
  with_server(pontoon(), () => {
    expect send("a", "extent") == "extent 0 0 0 4 4 0\n"
    _ = send("a", "part groups 7\nstart 2")
    expect send("a", "extent") == "extent 0 0 0 4 4 0\n"
    expect ids_in(send("a", "next 0 9"), "element") == [17, 18]
    expect send("a", "start 2").contains(" 2 0\n")
    expect send("a", "extent 1") == "error bad-request\n"
  })
}

test "extent counts just the points that elements use" {
  (file, top) = each((cube(), 1), (cube_with_mast(), 3))
  with_server(file, () => { expect send("a", "extent") == "extent 0 0 0 1 1 {top}\n" })
}

test "a mesh with no elements has no extent" {
  with_server(file_with_groups([]), () => {
    reply = write_bytes("a", "extent\ninfo\n", 1s)
    expect reply.bytes() == "error empty-part\n" and reply.is_closed()
    expect send("b", "extent 1") == "error bad-request\n"
  })
}

test "extent writes its numbers as point lines do" {
  with_server(file_with_nodes(["-2.50 1e-320 -1E300", "-0.0 0.30000000000000004 -7"]), () => {
    points = send("a", "start 1\nnext 0 2").lines().filter(line => line.starts_with("point "))
    (low, high) = ("-2.5 1e-320 -1e+300", "0 0.30000000000000004 -7")
    expect points == ["point 0 {low}", "point 1 {high}"]
    expect send("a", "extent") == "extent {low} {high}\n"
  })
}

test "extent's numbers can be sent back as a box, however long or close together they are" {
  (low, high) = each(
    ("-1", "-0.0"),
    ("0", "5e-324"),
    ("0.3", "0.30000000000000004"),
    ("-0.0000012345678901234567", "-0.0000012345678901234565"),
    ("-1.7976931348623157e308", "1.7976931348623157e308"),
  )
  with_server(file_with_nodes(["{low} {high} {low}", "{high} {low} {high}"]), () => {
    box = send("a", "extent").replace("extent", "box")
    expect elements_of(box.trim()) == [0, 1]
  })
}
