// What a resume sends, and when it's refused.
import server/scenarios
import ../helpers/caller { Caller }
import ../helpers/deck { deck, deck_heading, deck_id, held_after_first, other_batches }
import ../helpers/samples { pontoon }
import ../helpers/shapes { file_of }
import ../helpers/wire { ids_in, send }
import ../main { restart, restart_with, with_server }

with scenarios

test "a resume sends the points that were held, and goes on from there" {
  with_server(deck, () => {
    _ = send("a", "start 5\nnext 0 4")
    connection = each("a", "b")
    expect send(connection, "resume 5 {deck_id} 1") == held_after_first
    expect send(connection, "next 1 100") == other_batches
  })
}

test "a stream's id may be in uppercase" {
  with_server(deck, () => {
    expect send("a", "resume 5 CD0EB120FE1BBCA1 1") == held_after_first
  })
}

test "a resume that takes several sends has every point, under one check" {
  points = List.filled_by(5000, i => i)
  shape: shapes.Shape = [points, points]
  with_server(file_of(shape), () => {
    var caller = Caller("a", shape, 5000)
    caller.advance(1)
    caller.advance(1)
    caller.interrupt()
    caller.advance(1)
    expect caller.held?.size == 5000
    caller.finish(1)
  })
}

test "a resume is refused if its bookmark is from another stream, or is past the end" {
  with_server(deck, () => {
    expect send("a", "resume 6 {deck_id} 1") == "error wrong-stream\n"
    expect send("b", "resume 3 {deck_id} 1") == "error limit-too-small 4\n"
    expect send("c", "resume 5 {deck_id} 5") == "error past-end 4\n"
    expect send("d", "resume 5 {deck_id} 4\nnext 4 1") == "{deck_heading}done 4\n"
  })
}

test "a resume is refused if a point has moved since" {
  with_server(deck.replace("9 5 4 0", "9 5 4 1"), () => {
    expect send("a", "resume 5 {deck_id} 1") == "error wrong-stream\n"
  })
}

test "a changed file makes no difference until a restart, and then a resume is refused" {
  with_server(deck, () => {
    scenarios.write_file("bridge.msh", deck.replace("9 5 4 0", "9 5 4 1"))
    expect send("a", "resume 5 {deck_id} 1\nnext 1 100") == held_after_first + other_batches
    restart()
    expect send("b", "resume 5 {deck_id} 1") == "error wrong-stream\n"
  })
}

// Takes three elements of group 2, and returns the request that resumes from there.
fn begin_north_half() -> Text {
  expect send("first", "part groups 2") == "part 15 8 4\n"
  heading = send("first", "start 6")
  expect heading.contains(" 8 0\n")
  expect ids_in(send("first", "next 0 3"), "element") == [9, 13, 10]
  "resume 6 {heading.words().list()[1]} 3"
}

test "a part is resumed after a restart, however it's worded, and even if a name has changed" {
  with_server(pontoon(), () => {
    resume = begin_north_half()
    restart_with(each(pontoon(), pontoon().replace("south deck", "aft deck")))
    expect send("a", "part {each("box 0 2 -1 4 4 1", "groups 2")}") == "part 15 8 4\n"
    expect ids_in(send("a", resume), "point").sorted() == [13, 17, 18, 22]
    expect ids_in(send("a", "next 3 100"), "element") == [14, 11, 15, 12, 16]
  })
}

test "a resume is refused for other elements, or if the mesh has changed outside the part" {
  with_server(pontoon(), () => {
    resume = begin_north_half()
    expect send("a", "part groups 1\n{resume}") == "part 15 8 4\nerror wrong-stream\n"
    expect send("b", resume) == "error wrong-stream\n"
    restart_with(pontoon().replace("\n1 0 0 0\n", "\n1 -1 0 0\n"))
    expect send("c", "part groups 2\n{resume}") == "part 15 8 4\nerror wrong-stream\n"
  })
}
