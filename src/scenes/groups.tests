// What counts as a group, and what `groups` lists.
import crc
import server/scenarios { write_bytes }
import ../helpers/msh
import ../helpers/samples { file_with_groups, pontoon, square_nodes }
import ../helpers/wire { ids_from, ids_in, send }
import ../main { with_server }

with scenarios

fn with_check(lines: [u8]) -> List<u8> { concat([lines, "check {crc.crc32(0, lines).hex(8)}\n"]) }

test "groups lists those that have elements, with their names, and leaves the stream alone" {
  with_server(pontoon(), () => {
    _ = send("a", "start 6\nnext 0 2")
    expect send("a", "groups").bytes
      == with_check("group 1 8 \"south deck\"\ngroup 2 8\ngroup 7 2 \"mooring\" \"fender\"\n")
    expect send("a", "next 2 1").starts_with("batch 2 3\n")
    expect send("a", "groups 1") == "error bad-request\n"
  })
}

test "a name is sent byte for byte, even if it isn't UTF-8" {
  name = concat(["bl", [0xE5], "  \t\\"])
  with_server(pontoon().bytes.replace("south deck", name), () => {
    reply = write_bytes("a", "groups\n", 1s)
    expect reply.bytes() == with_check(concat([
      "group 1 8 \"",
      name,
      "\"\ngroup 2 8\ngroup 7 2 \"mooring\" \"fender\"\n",
    ]))
  })
}

test "groups come lowest first, under one check, however many there are" {
  count = each(0, 10_000)
  with_server(file_with_groups(List.filled_by(count, i => 5000 - i)), () => {
    lines = ids_from(5001 - count, 5000).map(number => "group {number} 1\n").join("")
    expect send("a", "groups").bytes == with_check(lines)
  })
}

test "an element that's listed once for each of its groups comes once for each" {
  with_server(msh.file_with(square_nodes, ["1 3 2 1 1 1 2 3 4", "2 3 2 2 1 1 2 3 4"]), () => {
    expect send("a", "info") == "mesh 4 2 4\n"
    expect send("a", "start 4").starts_with("stream 7b52ce76f349df5c 2 0\n")
    reply = send("a", "next 0 9")
    expect reply.starts_with("batch 0 2\n") and ids_in(reply, "batch").size == 1
    expect ids_in(reply, "point").sorted() == [1, 2, 3, 4]
    expect reply.lines().filter(line => line.starts_with("element "))
      == ["element 1 3 1 1 2 3 4", "element 2 3 2 1 2 3 4"]
    expect send("a", "part groups 2") == "part 4 1 4\n"
  })
}

test "a group is its number, whatever its dimension" {
  names: List<Text> = [`1 1 "cables"`, `2 1 "deck"`]
  with_server(msh.file_with(square_nodes, ["1 1 2 1 1 1 2", "2 3 2 1 1 1 2 3 4"], names), () => {
    expect send("a", "groups") == "group 1 2 \"cables\" \"deck\"\ncheck 8c0c1786\n"
    expect send("a", "part groups 1") == "part 4 2 4\n"
  })
}
