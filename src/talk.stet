// Handles one connection. The server keeps nothing about a caller once its connection has ended.
import net
import server/listener { Connection }
import ./catalog { Catalog }
import ./choosing { change_part, is_fair_refusal }
import ./mesh { Mesh }
import ./opening { open }
import ./replies { Refusal, error_line }
import ./requests
import ./sending { send_groups, send_next }
import ./session { Session }

const max_line_size = 256

pub fn options(mesh: Mesh) -> listener.Options {
  listener.Options {
    // A checking tool may work on one batch for a long time.
    idle_timeout: 10m,
    write_timeout: 10m,
    request_read_timeout: 30s,
    shutdown_timeout: 4s,
    files_per_connection: 0,
    // Each caller may have a plan and a part of its own, which take less than this. The megabyte is
    // for its output and its held points.
    memory_per_connection: 4 * mesh.elements.size + mesh.corners.size + (1 << 20),
  }
}

pub fn handle_connection(edit connection: Connection, catalog: Catalog) {
  var session = Session { part: catalog.whole }
  loop {
    connection.mark_idle()  // A shutdown doesn't wait for a connection that is between requests.
    line = connection.read_line(max_line_size)
    respond(edit connection, edit session, catalog, line) catch Refusal(refusal) {
      return connection.send(error_line(refusal))
    }
  }
}

pub fn send_goodbye(socket: net.Conn, reason: listener.EndReason) {
  match reason {
    :full => _ = Net.write(socket, error_line(:busy))
    :too_long => _ = Net.write(socket, error_line(:bad_request))
    :draining | :idle | :stopped(_) | :closed | :aborted => {}
  }
}

fn respond(edit connection: Connection, edit session: Session, catalog: Catalog, line: [u8]) {
  // Each request that's answered leaves the session just where its words say.
  claim if succeeds {
    requests.parse(line) is some(request) and match request {
      :info | :groups | :extent | :fingerprint => identical(session, old session)
      :part(choice) =>
        session.part.is_narrowed(catalog.whole.value, choice) and session.stream is none
      :start(limit) => session.has_opened(old session, limit, none)
      :resume(limit, bookmark) => session.has_opened(old session, limit, bookmark)
      :next(confirmed, count) => identical(session.part, old session.part)
        and (old session.stream) is some(was)
        and session.stream is some(stream)
        and was.position == confirmed
        and identical(stream.plan, was.plan)
        and stream.position == min(confirmed + count, was.plan.order.size)
    }
  }

  // A request that's in order isn't refused, unless the server is busy.
  claim if fails Refusal(refusal) and requests.parse(line) is some(request) {
    match request {
      :info | :groups | :fingerprint => false
      :extent => refusal is :empty_part and catalog.mesh().elements.is_empty()
      :part(choice) => is_fair_refusal(catalog, choice, refusal)
      :start(limit) => refusal is :busy or not (old session).part.fits(limit)
      :resume(limit, _) =>
        refusal is :busy | :wrong_stream | :past_end(_) or not (old session).part.fits(limit)
      :next(confirmed, _) => (old session).stream?.position != confirmed
    }
  }

  mesh = catalog.mesh()
  match requests.parse(line) else fail Refusal.bad_request {
    :info => connection.send(replies.mesh_line(mesh))
    :groups => send_groups(edit connection, catalog)
    :extent => connection.send(replies.extent_line(catalog.extent() else fail Refusal.empty_part))
    :fingerprint => connection.send(replies.fingerprint_line(mesh))
    :part(choice) => change_part(edit connection, edit session, catalog, choice)
    :start(limit) => open(edit connection, edit session, limit, none)
    :resume(limit, bookmark) => open(edit connection, edit session, limit, bookmark)
    :next(confirmed, count) => {
      edit current = session.stream else fail Refusal.no_stream
      send_next(edit connection, edit current, confirmed, count)
    }
  }
}
