// What `groups` lists.
import crc
import server/scenarios { write_bytes }
import ../helpers/samples { file_with_groups, pontoon }
import ../helpers/wire { ids_from, send }
import ../main { with_server }

with scenarios

fn with_check(lines: [u8]) -> List<u8> { concat([lines, "check {crc.crc32(0, lines).hex(8)}\n"]) }

test "groups lists those that have elements, with their names, and leaves the stream alone" {
  with_server(pontoon(), () => {
    _ = send("a", "start 6\nnext 0 2")
    expect send("a", "groups").bytes
      == with_check("group 1 8 \"south deck\"\ngroup 2 8\ngroup 7 2 \"mooring\" \"fender\"\n")
    expect send("a", "next 2 1").starts_with("batch 2 3\n")
    expect send("a", "groups 1") == "error bad-request\n"
  })
}

test "a name is sent byte for byte, even if it isn't UTF-8" {
  name = concat(["bl", [0xE5], "  \t\\"])
  with_server(pontoon().bytes.replace("south deck", name), () => {
    reply = write_bytes("a", "groups\n", 1s)
    expect reply.bytes() == with_check(concat([
      "group 1 8 \"",
      name,
      "\"\ngroup 2 8\ngroup 7 2 \"mooring\" \"fender\"\n",
    ]))
  })
}

test "groups come lowest first, under one check, however many there are" {
  count = each(0, 10_000)
  with_server(file_with_groups(List.filled_by(count, i => 5000 - i)), () => {
    lines = ids_from(5001 - count, 5000).map(number => "group {number} 1\n").join("")
    expect send("a", "groups").bytes == with_check(lines)
  })
}
