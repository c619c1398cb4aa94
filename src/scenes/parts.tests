// What `part` answers, and how it chooses by group. boxes.tests has the rest.
import server/scenarios { write_bytes }
import ../helpers/samples { file_with_groups, pontoon }
import ../helpers/wire { ids_from, ids_in, send }
import ../main { with_server }

with scenarios

test "a part has its own counts and smallest limit, and info still describes the whole" {
  with_server(pontoon(), () => {
    expect send("a", "part groups 7") == "part 3 2 2\n"
    expect send("a", "info") == "mesh 25 18 4\n"
    expect send("a", "start 2").contains(" 2 0\n")
    expect send("a", "next 0 9") == """
      batch 0 1
      point 5 4 0 0
      point 10 4 1 0
      element 17 1 7 5 10
      release 5
      check c2caddcd
      batch 1 2
      point 15 4 2 0
      element 18 1 7 10 15
      release 10
      release 15
      check 71d9158e

      """
    expect send("a", "next 2 9") == "done 2\n"
    expect send("a", "part all") == "part 25 18 4\n"
    expect send("a", "start 2") == "error limit-too-small 4\n"
    expect send("b", "part groups 7\nstart 1") == "part 3 2 2\nerror limit-too-small 2\n"
  })
}

test "choosing every element gives the whole mesh's stream, and any choice ends a stream" {
  with_server(pontoon(), () => {
    expect send("a", "part groups 7,1..9") == "part 25 18 4\n"
    expect send("a", "start 6").starts_with("stream f0f82df413521ab6 18 7\n")
    expect send("b", "start 6").starts_with("stream f0f82df413521ab6 18 7\n")
    expect send("a", "part {each("groups 1", "groups 7,1..9", "all")}").starts_with("part ")
    expect send("a", "next 0 1") == "error no-stream\n"
  })
}

test "a part is refused with the first error that applies, and the connection is closed" {
  (request, error) = each(
    ("part groups 1,9,3..5", "no-group 9"),
    ("part groups 3..5 box 0 0 0 0 0 0", "no-group 3..5"),
    ("part groups 1,-03..00", "no-group -03..00"),
    ("part groups 7 box 0 0 -1 3.999 4 1", "empty-part"),
    ("part box 0 0 0 4 4 0", "empty-part"),
    ("part box 4 4 1 0 0 -1", "empty-part"),
    ("part", "bad-request"),
    ("part groups 1,", "bad-request"),
    ("part groups 9,2..1", "bad-request"),
    ("part box 0 0 0 1 1", "bad-request"),
    ("part box 0 0 0 1 1 nan", "bad-request"),
    ("part groups 9 box 0 0 0 1 1 nan", "bad-request"),
  )
  with_server(pontoon(), () => {
    reply = write_bytes("a", "{request}\ninfo\n", 1s)
    expect reply.bytes() == "error {error}\n" and reply.is_closed()
  })
}

test "only part all can be empty, and it doesn't count a point that no element uses" {
  with_server(file_with_groups([]), () => {
    expect send("a", "info\npart all") == "mesh 1 0 0\npart 0 0 0\n"
    expect send("a", "start 0\nnext 0 1").ends_with("done 0\n")
    expect send("a", "part box -1 -1 -1 1 1 1") == "error empty-part\n"
  })
}

test "any group that a file can have can be chosen" {
  (least, most, huge) = (Int.min_value(), Int.max_value(), "9".repeat(50))
  with_server(file_with_groups([least, -1, 0, most - 1, most]), () => {
    for (list, ids) in [
      ("{most},{least}", ids_from(0, 0) + [4]),
      ("{most - 1}", ids_from(3, 3)),
      ("0..{huge}", ids_from(2, 4)),
      ("-1,-{huge}..-0", ids_from(0, 2)),
    ] {
      expect ids_in(send("a", "part groups {list}\nstart 1\nnext 0 9"), "element") == ids
    }

    expect send("a", "part groups {huge}") == "error no-group {huge}\n"
    expect send("b", "part groups -{huge}") == "error no-group -{huge}\n"
  })
}
