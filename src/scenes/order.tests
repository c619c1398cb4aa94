// Whether a stream follows the walk or the file, and the ids that go with each.
import server/scenarios
import ../helpers/deck { deck }
import ../helpers/msh
import ../helpers/samples { plate_nodes, plate_square, square_plate }
import ../helpers/wire { ids_from, ids_in, send }
import ../main { restart, with_server }

with scenarios

test "the stream is in the file's order if that needs fewer repeats" {
  (limit, repeats) = each((7, 0), (6, 4))
  with_server(square_plate(4), () => {
    expect send("a", "start {limit}").contains(" 16 {repeats}\n")
    reply = send("a", "next 0 100")
    expect ids_in(reply, "element") == ids_from(1, 16)
    expect ids_in(reply, "point").size == 25 + repeats
  })
}

// Callers have saved these ids.
test "the stream is the walk's if the file's order needs as many repeats, or more" {
  with_server(square_plate(4), () => {
    expect send("a", "start 5").starts_with("stream 6ee66fa3678d53ab 16 6\n")
    expect send("a", "start 9").starts_with("stream d9ed47ace4d75c23 16 0\n")
    expect ids_in(send("a", "next 0 4"), "element") == [1, 5, 9, 13]
  })
}

test "the deck's streams keep their ids" {
  with_server(deck, () => {
    expect send("a", "start 4").starts_with("stream 0802bdfafed5d5ae 4 1\n")
    expect send("a", "start 5").starts_with("stream cd0eb120fe1bbca1 4 0\n")
  })
}

test "a stream in the file's order is resumed after a restart, but not with the walk's id" {
  with_server(square_plate(4), () => {
    id = Text(send("a", "start 7").words().list()[1])
    _ = send("a", "next 0 5")
    restart()
    expect ids_in(send("b", "resume 7 {id} 5"), "point").sorted() == ids_from(7, 12)
    rest = send("b", "next 5 100")
    expect ids_in(rest, "element") == ids_from(6, 16)
    expect ids_in(rest, "point").sorted() == ids_from(13, 25)
    expect send("c", "resume 7 f56ccd33ea78abc4 5") == "error wrong-stream\n"
  })
}

test "a large plate gets the better order for each limit" {
  with_server(square_plate(200), () => {
    expect send("a", "start 203").contains(" 40000 0\n")
    expect send("a", "start 202").contains(" 40000 200\n")
    expect send("a", "start 100").starts_with("stream 4b17136f8aef8fd4 40000 1400\n")
  })
}

test "the file's order is that of its lines, whatever their ids, even where they don't touch" {
  // Element 99 comes first, and element 0 is a lone point among the others.
  var elements = List.filled_by(16, i => plate_square(4, i + 1, 1))
  elements[0] = "99 3 2 1 1 1 2 7 6"
  elements.insert(4, "0 15 0 26")
  with_server(msh.file_with(["26 9 9 0"] + plate_nodes(4), elements), () => {
    expect send("a", "start 7").contains(" 17 0\n")
    expect ids_in(send("a", "next 0 100"), "element") == [99, 2, 3, 4, 0] + ids_from(5, 16)
  })
}
