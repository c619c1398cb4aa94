// A connection's life: bad lines, timeouts, slow readers and the shutdown.
import tasks
import server/scenarios { checkpoint, send_sigterm, wait, write_bytes }
import ../helpers/caller { Caller }
import ../helpers/deck { deck, deck_heading, deck_id, first_batch, held_after_first }
import ../helpers/shapes { file_of, plate }
import ../helpers/wire { ids_in, send }
import ../main { with_server }

with scenarios

test "a line that isn't a request closes the connection" {
  with_server(deck, () => {
    reply = write_bytes("a", "{each("hello", "x".repeat(300))}\ninfo\n", 1s)
    expect reply.bytes() == "error bad-request\n"
    expect reply.is_closed()
  })
}

test "a request may end with CR and LF" {
  with_server(deck, () => { expect send("a", "info\r") == "mesh 9 4 4\n" })
}

test "a request may have 256 bytes, and no more" {
  with_server(deck, () => {
    expect send("a", "info".pad_end(256)) == "mesh 9 4 4\n"
    expect send("a", "info".pad_end(257)) == "error bad-request\n"
  })
}

// Listens, and returns whether the server has closed the connection.
fn is_closed(connection: Str) -> Bool { write_bytes(connection, "", 100ms).is_closed() }

test "a request may take 30 s to arrive, even if it keeps trickling in" {
  with_server(deck, () => {
    for connection in ["in time", "late"] { _ = write_bytes(connection, "i", 10ms) }
    wait(20s)
    for connection in ["in time", "late"] { _ = write_bytes(connection, "n", 10ms) }
    wait(9s)
    expect send("in time", "fo") == "mesh 9 4 4\n"
    expect not is_closed("late")
    wait(2s)
    expect is_closed("late")
  })
}

test "a caller that's silent for 10 minutes is disconnected, and can resume" {
  with_server(deck, () => {
    expect send("a", "start 5") == deck_heading
    wait(595s)
    expect send("a", "next 0 1") == first_batch
    wait(595s)
    expect not is_closed("a")
    wait(10s)
    expect is_closed("a")
    expect send("b", "resume 5 {deck_id} 1") == held_after_first
  })
}

// Asks for a stream that's far too long to wait in the network, and reads none of it.
fn stall(connection: Str) {
  _ = send(connection, "start 4")
  expect write_bytes(connection, "next 0 1200\nnext 1200 1\n", 0s).bytes().is_empty()
}

fn gets_the_rest(connection: Str) -> Bool {
  write_bytes(connection, "", 10s).bytes().ends_with("done 1200\n")
}

test "a caller that stops reading doesn't hold up another" {
  shape = plate(30, 40)
  with_server(file_of(shape), () => {
    stall("stalled")
    var caller = Caller("a", shape, 4)
    caller.advance(1)
    caller.advance(1200)
    expect caller.is_finished()
    expect gets_the_rest("stalled")
  })
}

test "a caller that reads nothing for 10 minutes is disconnected" {
  with_server(file_of(plate(30, 40)), () => {
    stall("in time")
    stall("late")
    wait(590s)
    expect gets_the_rest("in time")
    wait(20s)
    expect not gets_the_rest("late")
  })
}

// The longer reply can't wait in the network, so the server's sends wait for the caller.
test "a caller that reads each reply and asks again within 10 minutes is never dropped" {
  (count, delay) = (each(1, 1200), each(0s, 5m, 598s))
  with_server(file_of(plate(30, 80)), () => {
    _ = send("a", "start 4")
    for confirmed in [0, count] {
      asked = checkpoint().at
      expect write_bytes("a", "next {confirmed} {count}\n", 0s).bytes().is_empty()
      wait(delay)
      expect ids_in(write_bytes("a", "", 1s).bytes().utf8_lossy(), "element").size == count
      wait(599.9s - Duration.from_ms(checkpoint().at - asked))
    }

    expect send("a", "info") == "mesh 2511 2400 4\n"
  })
}

test "a shutdown doesn't wait for an idle caller" {
  with_server(deck, () => {
    expect send("a", "info") == "mesh 9 4 4\n"
    since = checkpoint()
    send_sigterm()
    expect since.exit_codes() == [0]
    expect checkpoint().at - since.at < 1000
  })
}

test "a shutdown gives a reply about 3 s to finish" {
  with_server(file_of(plate(30, 40)), () => {
    stall("in time")
    stall("late")
    since = checkpoint()
    _ = tasks.all(send_sigterm, () => {
      _ = tasks.sleep(2.5s)
      expect gets_the_rest("in time")
    })

    expect since.exit_codes() == [0]
    expect 3000 <= checkpoint().at - since.at <= 4100
    expect not gets_the_rest("late")
  })
}
