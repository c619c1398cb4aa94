// mesh-server --listen HOST:PORT --mesh FILE
//
// Streams a mesh to callers that can hold only some of its points. README.md has the protocol.

import cli
import net
import runtime
import serving
import tasks
import server/listener
import server/slots
import ./catalog { Catalog }
import ./gmsh
import ./parts { Part }
import ./planner { Plans, Shelf }
import ./talk

data Options is cli.Cli {
  listen: net.Address,  // where callers connect
  mesh: cli.File,       // the mesh, in Gmsh's MSH 2.2 text format
}

// The bytes that the listener and a caller need beside the mesh. As measured, a few callers that
// ask for `info` can take this much, and so can one that streams a single element.
const room_to_answer = 320 << 10

// The queue for a core has no time limit, so long work first waits for a turn, which has one.
claim before planner.compute inside slots.run_when_free { true }

// The exit code is 2 for a bad option, and 1 for any other failure.
fn main() {
  // Every part is narrowed from a whole, so all of the plans on the shelf are of this one mesh.
  claim Part.whole.calls.size <= 1

  Options { listen: address, mesh: file } = cli.read<Options>("mesh-server")
  catalog = Catalog(gmsh.load(file.path()))
  check_room_to_answer()
  serve(address, catalog)
}

data TooLittleMemory { used: Int, limit: Int }

TooLittleMemory is Shown {
  fn text(self) -> LogLine {
    (used, limit) = (@used >> 20, @limit >> 20)
    "too little memory to answer callers: the mesh takes {used} of {limit} MB. See STET_MEMORY"
  }
}

// The limit doesn't stop main from loading a mesh. But once memory is past `Split.last`, it stops
// every task that tries to accept a caller.
fn check_room_to_answer() {
  limit = runtime.read(:memory_limit) else return
  used = runtime.read(:memory_long_lived) else return
  if used > serving.Split.last.of(limit) - room_to_answer { fail TooLittleMemory { used, limit } }
}

fn serve(address: net.Address, catalog: Catalog) {
  with Plans = Shelf() {
    has_listened = listener.serve(
      address.host,
      address.port,
      talk.options(catalog.mesh()),
      port => Console.line("listening on {address.line_with_port(port)}"),
      connection => talk.handle_connection(edit connection, catalog),
      talk.send_goodbye,
    )
    if not has_listened { tasks.quit(1) }
  }
}
