// What `fingerprint` answers, and when that changes.
import server/scenarios
import ../helpers/samples { file_with_nodes, row_of_lines }
import ../helpers/wire { elements_of, ids_in, send }
import ../main { restart_with, with_server }

with scenarios

// Callers save the fingerprint, so this one mustn't change with the machine or the version.
const row_fingerprint = "fingerprint 68dd12316966b920\n"

test "fingerprint describes the whole mesh, and leaves the part and the stream alone" {
  with_server(row_of_lines, () => {
    expect send("a", "fingerprint") == row_fingerprint
    _ = send("a", "part box 0 0 0 2 1 1\nstart 2")
    expect send("a", "fingerprint") == row_fingerprint
    expect ids_in(send("a", "next 0 9"), "element") == [1, 2]
    expect send("a", "start 2").contains(" 2 0\n")
    expect send("a", "fingerprint 1") == "error bad-request\n"
  })
}

// This is XXH64 of no bytes.
test "an empty mesh has a fingerprint" {
  with_server(file_with_nodes([]), () => {
    expect send("a", "fingerprint") == "fingerprint ef46db3751d8e999\n"
  })
}

test "the fingerprint shows a change between two boxes that no other reply does" {
  with_server(row_of_lines, () => {
    described = send("a", "info\ngroups\nextent")
    fingerprint = send("a", "fingerprint")
    expect elements_of("box 0 0 0 2 1 1") == [1, 2]
    scenarios.close("a")
    restart_with(row_of_lines.replace("\n3 2 0 0\n", "\n3 1.9 0 0\n"))
    expect elements_of("box 2 0 0 4 1 1") == [4]
    expect send("a", "info\ngroups\nextent") == described
    expect send("a", "fingerprint") != fingerprint
  })
}

test "the fingerprint changes just when a resume is refused" {
  (from, to, is_same_mesh) = each(
    ("$Nodes", "$Nodes", true),
    ("$Nodes", "$PhysicalNames\n1\n1 1 \"x\"\n$EndPhysicalNames\n$Nodes", true),
    ("$Nodes", "$Comments\nx\n$EndComments\n$Nodes", true),
    ("\n3 2 0 0\n", "\n 3  2.0 0e0 0\r\n", true),
    ("4 1 2 1 1 4 5", "4 1 2 1 7 4 5", true),
    ("4 1 2 1 1 4 5", "4 1 2 2 1 4 5", false),
    ("4 1 2 1 1 4 5", "4 99 2 1 1 4 5", false),
    ("4 1 2 1 1 4 5", "9 1 2 1 1 4 5", false),
    ("4 1 2 1 1 4 5", "4 1 2 1 1 5 4", false),
    ("3 1 2 1 1 3 4\n4 1 2 1 1 4 5", "4 1 2 1 1 4 5\n3 1 2 1 1 3 4", false),
    ("\n3 2 0 0\n", "\n3 1.9 0 0\n", false),
    ("\n3 2 0 0\n", "\n3 2 -0.0 0\n", false),
    ("\n3 2 0 0\n4 3 0 0\n", "\n4 3 0 0\n3 2 0 0\n", false),
    ("$Nodes\n5\n", "$Nodes\n6\n6 9 9 9\n", false),
  )
  with_server(row_of_lines, () => {
    fingerprint = send("a", "fingerprint")
    id = Text(send("a", "start 2").words().list()[1])
    restart_with(row_of_lines.replace(from, to))
    expect (send("b", "fingerprint") == fingerprint) == is_same_mesh
    expect send("b", "resume 2 {id} 1")
      .starts_with(if is_same_mesh { "stream {id} " } else { "error wrong-stream\n" })
  })
}
