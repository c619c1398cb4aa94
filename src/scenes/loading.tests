// Which files the server starts on. gmsh.tests tries the reader by itself.
import server/scenarios
import ../helpers/deck { deck, deck_heading }
import ../helpers/msh
import ../helpers/samples { row_of_lines }
import ../helpers/wire { send }
import ../main { expect_no_start, with_server }

with scenarios

test "the server exits with 2 if it isn't given a mesh" {
  expect_no_start(deck, "--mesh", arguments: "--listen 127.0.0.1:8090", exit_code: 2)
}

test "the server doesn't start on a file that doesn't exist" {
  expect_no_start(deck, "other.msh", arguments: "--listen 127.0.0.1:8090 --mesh other.msh")
}

test "the server doesn't start on a mesh that's cut short" {
  expect_no_start(deck[..100], "the file ends too soon")
}

test "a file may begin with a byte order mark" {
  with_server(concat([[0xEF, 0xBB, 0xBF], deck]), () => {
    expect send("a", "start 5") == deck_heading
  })
}

test "a line of the mesh may have 1 MiB, with its LF" {
  row = "9 5 4 0"
  with_server(deck.replace(row, row.pad_end((1 << 20) - 1)), () => {
    expect send("a", "start 5") == deck_heading
  })
}

test "the server doesn't start on a mesh with a longer line" {
  row = "9 5 4 0"
  expect_no_start(deck.replace(row, row.pad_end(1 << 20)), "line 14 is too long")
}

const second_element = "102 3 2 1 1 2 3 6 5"  // line 19 of the deck

test "the server doesn't start on an element with the wrong number of nodes" {
  (line, listed) = each(("102 3 2 1 1 2 3 6", 3), ("102 3 1 1 1 2 3 6 5", 5))
  expect_no_start(
    deck.replace(second_element, line),
    "line 19 of the mesh: \"type 3 needs 4 nodes and {listed} are listed\"",
  )
}

test "a collapsed element, or one of a type that isn't checked, is sent as it's listed" {
  (kind, nodes) = each((3, "2 3 6 6"), (99, "2 3 6"))
  with_server(deck.replace(second_element, "102 {kind} 2 1 1 {nodes}"), () => {
    expect send("a", "info") == "mesh 9 4 4\n"
    expect send("a", "start 9\nnext 0 4").contains("\nelement 102 {kind} 1 {nodes}\n")
  })
}

const fifth_line = msh.section("Elements", ["5 1 2 1 1 1 5"])

test "the server doesn't start if a section opens again before its end" {
  name = each("PhysicalNames", "NodeData")
  file = "{row_of_lines}${name}\n0\n{fifth_line}${name}\n0\n$End{name}\n"
  expect_no_start(file, "line 25 of the mesh")
}

test "elements count after a section's end, and not before it" {
  names = msh.section("PhysicalNames", [])
  (rest, count) =
    each(("{names}{fifth_line}{names}", 5), ("$Comments\n{fifth_line}$EndComments\n", 4))
  with_server("{row_of_lines}{rest}", () => { expect send("a", "info") == "mesh 5 {count} 2\n" })
}
