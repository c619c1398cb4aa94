// What `info`, `start` and `next` answer for the whole mesh.
import server/scenarios { write_bytes }
import ../helpers/caller { Caller }
import ../helpers/deck { deck, deck_heading, first_batch, other_batches }
import ../helpers/shapes { SmallElement, file_of, plate, tangle }
import ../helpers/wire { send }
import ../main { with_server }

with scenarios

test "info gives the mesh's size and the smallest limit" {
  with_server(deck, () => { expect send("a", "info") == "mesh 9 4 4\n" })
}

test "the deck is streamed through room for five points" {
  with_server(deck, () => {
    expect send("a", "start 5") == deck_heading
    expect send("a", "next 0 1") == first_batch
    expect send("a", "next 1 100") == other_batches
    expect send("a", "next 4 1") == "done 4\n"
  })
}

test "info leaves the stream alone, and a second start begins it again" {
  with_server(deck, () => {
    _ = send("a", "start 5\nnext 0 1")
    expect send("a", "info") == "mesh 9 4 4\n"
    second = send("a", "next 1 1")
    expect other_batches.starts_with(second) and second.ends_with("\ncheck 3bba53b7\n")
    expect send("a", "start 5") == deck_heading
    expect send("a", "next 0 1") == first_batch
  })
}

test "a limit that's too small for an element is refused at the start" {
  with_server(deck, () => {
    reply = write_bytes("a", "start {each(0, 3)}\nnext 0 1\n", 1s)
    expect reply.bytes() == "error limit-too-small 4\n"
    expect reply.is_closed()
    expect send("b", "start 4").starts_with("stream ")
  })
}

test "a limit is accepted just when the largest element fits" (
  first: SmallElement,
  others: List<SmallElement>,
) {
  shape = tangle([first]) + tangle(others)
  needed = shape.map(corners => Set.of(corners).size).max() else panic("there's an element")
  with_server(file_of(shape), () => {
    expect send("small", "start {needed - 1}") == "error limit-too-small {needed}\n"
    var caller = Caller("exact", shape, needed)
    caller.finish(7)
  })
}

test "a huge limit or count is accepted, as a caller with no limit might send" {
  huge = each("9223372036854775807", "18446744073709551615", "9".repeat(100))
  with_server(deck, () => {
    ["stream", id, "4", "0", ..] =
      send("a", "start {huge}").words().list() else panic("it was refused")
    expect send("a", "next 0 {huge}").starts_with("batch 0 4\n")
    expect send("b", "resume {huge} {id} 4").starts_with("stream {id} ")
    expect send("b", "next {huge} 1") == "error wrong-count 4\n"
    expect send("c", "resume {huge} {id} {huge}") == "error past-end 4\n"
  })
}

test "no more is sent unless the caller confirms exactly what it was sent" {
  with_server(deck, () => {
    expect send("a", "next 0 1") == "error no-stream\n"
    _ = send("b", "start 9\nnext 0 2")
    expect send("b", "next {each(0, 1, 3, 4)} 2") == "error wrong-count 2\n"
  })
}

test "a mesh with no elements is done at once" {
  with_server("$MeshFormat\n2.2 0 8\n$EndMeshFormat\n$Elements\n0\n$EndElements\n", () => {
    expect send("a", "start 0").starts_with("stream ")
    expect send("a", "next 0 1") == "done 0\n"
  })
}

test "a point that no element uses is counted, and never sent" {
  with_server(file_of([[0, 2]]), () => {
    expect send("a", "info") == "mesh 3 1 2\n"
    points =
      send("a", "start 9\nnext 0 1").lines().filter(line => line.starts_with("point ")).join(", ")
    expect points == "point 1 0 0 0.5, point 3 0.2 -2 0.5"
  })
}

test "a batch has at most 256 elements, however much room there is" {
  with_server(file_of(plate(20, 30)), () => {
    batches =
      send("a", "start 9999\nnext 0 600").lines().filter(it => it.starts_with("batch ")).join(", ")
    expect batches == "batch 0 256, batch 256 512, batch 512 600"
  })
}

test "a reply that takes several sends has every element, in checked batches" {
  shape = plate(30, 40)
  with_server(file_of(shape), () => {
    var caller = Caller("a", shape, each(4, 20, 2000))
    caller.advance(1)
    caller.advance(1_000_000)
    expect caller.is_finished()
    caller.finish(1)
  })
}
