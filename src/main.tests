// These tests run the real main on a simulated network, disk and clock.
import server/scenarios { checkpoint, send_sigterm, write_bytes }

with scenarios

const deck: [u8] = embed "../examples/deck.msh"
const settings: List<Str> = ["--listen", "127.0.0.1:8090", "--mesh", "bridge.msh"]

fn with_server(file: [u8], scenario: fn()) {
  scenarios.run(main, settings: settings, files: [("bridge.msh", file)], scenario)
}

// Sends a line on the named connection, which stays open, and returns the reply.
fn send(connection: Str, line: Str) -> Text {
  write_bytes(connection, "{line}\n", 1s).bytes().utf8_lossy()
}

test "info gives the mesh's size and the smallest limit" {
  with_server(deck, () => { expect send("a", "info") == "mesh 9 4 4\n" })
}

test "a line that isn't a request closes the connection" {
  with_server(deck, () => {
    reply = write_bytes("a", "{each("hello", "x".repeat(300))}\ninfo\n", 1s)
    expect reply.bytes() == "error bad-request\n"
    expect reply.is_closed()
  })
}

test "a shutdown doesn't wait for an idle caller" {
  with_server(deck, () => {
    expect send("a", "info") == "mesh 9 4 4\n"
    since = checkpoint()
    send_sigterm()
    expect since.exit_codes() == [0]
    expect checkpoint().at - since.at < 1000
  })
}
