// Handles one connection.
import net
import server/listener
import ./mesh { Mesh }

const max_line_size = 256

pub const options: listener.Options = listener.Options {
  shutdown_timeout: 4s,
  files_per_connection: 0,
}

pub fn handle_connection(edit connection: listener.Connection, mesh: Mesh) {
  loop {
    connection.mark_idle()  // A shutdown doesn't wait for a connection that is between requests.
    line = connection.read_line(max_line_size)

    // A bad line closes the connection, since the client may be speaking some other protocol.
    if line != "info" { return connection.send("error bad-request\n") }
    connection.send("mesh {mesh.points.size} {mesh.elements.size} {mesh.smallest_limit}\n")
  }
}

pub fn send_goodbye(socket: net.Conn, reason: listener.EndReason) {
  match reason {
    :full => _ = Net.write(socket, "error busy\n")
    :too_long => _ = Net.write(socket, "error bad-request\n")
    :draining | :idle | :stopped(_) | :closed | :aborted => {}
  }
}
