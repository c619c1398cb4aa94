// Handles one connection. The server keeps nothing about a caller once its connection has ended.
import net
import server/listener { Connection }
import ./catalog { Catalog }
import ./choice { Choice }
import ./mesh { ElementIndex, Mesh }
import ./parts { Part }
import ./plan { Plan }
import ./planner
import ./replies { Output, Refusal, error_line }
import ./requests { Bookmark }
import ./sending { send_groups, send_if_large, send_next }
import ./stream { Stream }

const max_line_size = 256

pub fn options(mesh: Mesh) -> listener.Options {
  listener.Options {
    // A checking tool may work on one batch for a long time.
    idle_timeout: 10m,
    write_timeout: 10m,
    request_read_timeout: 30s,
    shutdown_timeout: 4s,
    files_per_connection: 0,
    // Each caller may have a plan and a part of its own, which take less than this. The megabyte is
    // for its output and its held points.
    memory_per_connection: 4 * mesh.elements.size + mesh.corners.size + (1 << 20),
  }
}

// What the caller has chosen, and how far it has got in that.
type Session { part: Frozen<Part>, stream: Stream? = none }

pub fn handle_connection(edit connection: Connection, catalog: Catalog) {
  var session = Session { part: catalog.whole }
  loop {
    connection.mark_idle()  // A shutdown doesn't wait for a connection that is between requests.
    line = connection.read_line(max_line_size)
    respond(edit connection, edit session, catalog, line) catch Refusal(refusal) {
      return connection.send(error_line(refusal))
    }
  }
}

pub fn send_goodbye(socket: net.Conn, reason: listener.EndReason) {
  match reason {
    :full => _ = Net.write(socket, error_line(:busy))
    :too_long => _ = Net.write(socket, error_line(:bad_request))
    :draining | :idle | :stopped(_) | :closed | :aborted => {}
  }
}

fn respond(edit connection: Connection, edit session: Session, catalog: Catalog, line: [u8]) {
  // Each request that's answered leaves the session just where its words say.
  claim if succeeds {
    requests.parse(line) is some(request) and match request {
      :info | :groups | :extent | :fingerprint => identical(session, old session)
      :part(choice) => session.part.is_narrowed(catalog.whole.value, choice, catalog.extent)
        and session.stream is none
      :start(limit) => session.has_opened(old session, limit, none)
      :resume(limit, bookmark) => session.has_opened(old session, limit, bookmark)
      :next(confirmed, count) => identical(session.part, old session.part)
        and (old session.stream) is some(was)
        and session.stream is some(stream)
        and was.position == confirmed
        and identical(stream.plan, was.plan)
        and stream.position == min(confirmed + count, was.plan.order.size)
    }
  }

  // A request that's in order isn't refused, unless the server is busy.
  claim if fails Refusal(refusal) and requests.parse(line) is some(request) {
    match request {
      :info | :groups | :fingerprint => false
      :extent => refusal is :empty_part and catalog.mesh().elements.is_empty()
      :part(choice) => is_fair_refusal(catalog, choice, refusal)
      :start(limit) => refusal is :busy or not (old session).part.fits(limit)
      :resume(limit, _) =>
        refusal is :busy | :wrong_stream | :past_end(_) or not (old session).part.fits(limit)
      :next(confirmed, _) => (old session).stream?.position != confirmed
    }
  }

  mesh = catalog.mesh()
  match requests.parse(line) else fail Refusal.bad_request {
    :info => connection.send(replies.mesh_line(mesh))
    :groups => send_groups(edit connection, catalog)
    :extent => connection.send(replies.extent_line(catalog.extent else fail Refusal.empty_part))
    :fingerprint => connection.send(replies.fingerprint_line(mesh))
    :part(choice) => change_part(edit connection, edit session, catalog, choice)
    :start(limit) => open(edit connection, edit session, limit, none)
    :resume(limit, bookmark) => open(edit connection, edit session, limit, bookmark)
    :next(confirmed, count) => {
      edit current = session.stream else fail Refusal.no_stream
      send_next(edit connection, edit current, confirmed, count)
    }
  }
}

fn change_part(
  edit connection: Connection,
  edit session: Session,
  catalog: Catalog,
  choice: Choice,
) {
  session.stream = none  // Free the old plan before waiting for a turn.
  connection.flush()
  part = choose_part(catalog, choice)
  connection.send(replies.part_line(part))
  session.part = part
}

fn choose_part(catalog: Catalog, choice: Choice) -> Frozen<Part> {
  claim if succeeds {
    result.is_narrowed(catalog.whole.value, choice, catalog.extent)
  }

  claim if fails refusal { is_fair_refusal(catalog, choice, refusal) }

  // Checking nothing would look like a pass, so a slip in a request can't go unnoticed.
  claim if succeeds {
    choice.is_all() or any i in 0..catalog.mesh().elements.size { result.chosen.has(i) }
  }

  claim if succeeds and choice.groups is some(list) {
    every range in list.items { catalog.has_group_in(range) }
  }

  // No element is left out because a bound just misses the mesh's end.
  claim if succeeds {
    every i in 0..catalog.mesh().elements.size {
      if choice.moved_out(catalog.extent).takes(catalog.mesh(), catalog.extent, ElementIndex(i)) {
        result.chosen.has(i)
      }
    }
  }

  if choice.is_all() { return catalog.whole }
  if choice.groups?.items.first_where(range => not catalog.has_group_in(range)) is some(range) {
    fail Refusal.no_group(range.written)
  }

  deadline = planner.new_deadline()
  selection =
    planner.part_for(catalog.whole, choice, catalog.extent, deadline) else fail Refusal.busy
  :chosen(part) = selection else fail Refusal.near_end
  if part.is_empty() { fail Refusal.empty_part }
  part
}

spec fn is_fair_refusal(catalog: Catalog, choice: Choice, refusal: Refusal) -> Bool {
  match refusal {
    :no_group(item) =>
      choice.groups?.items.first_where(range => not catalog.has_group_in(range))?.written == item
    :near_end => choice.just_misses(catalog.mesh(), catalog.extent)
    :empty_part => not choice.is_all()
      and not choice.just_misses(catalog.mesh(), catalog.extent)
      and every i in 0..catalog.mesh().elements.size {
        not choice.takes(catalog.mesh(), catalog.extent, ElementIndex(i))
      }
    :busy => not choice.is_all()
    :bad_request
      | :limit_too_small(_)
      | :no_stream
      | :wrong_count(_)
      | :wrong_stream
      | :past_end(_) => false
  }
}

// Begins a stream, or goes back to a bookmark in one, and sends the points that are held there.
fn open(edit connection: Connection, edit session: Session, limit: Size, bookmark: Bookmark?) {
  claim if succeeds { session.has_opened(old session, limit, bookmark) }
  claim if succeeds { session.part.fits(limit) }
  claim if fails Refusal(_) {
    prepare(part: old session.part, limit: limit, bookmark: bookmark) failed _
  }

  // The points that are written are just those that the stream holds.
  claim if succeeds and session.stream is some(stream) {
    Output.add_point.calls.size == stream.held.size
      and every point in stream.held { Output.add_point(index: point) called }
  }

  session.stream = none  // Free the old plan before making another.
  connection.flush()
  opened = prepare(session.part, limit, bookmark)

  var output = Output()
  output.add_heading(opened.plan.value)
  for point in opened.held {
    output.add_point(opened.plan.mesh.value, point)
    send_if_large(edit connection, edit output)
  }

  output.add_check()
  connection.send(output.take_lines())
  session.stream = opened
}

spec fn Session.has_opened(self, before: Session, limit: Int, bookmark: Bookmark?) -> Bool {
  identical(@part, before.part)
    and @stream is some(stream)
    and is_opened_at(stream, @part.value, limit, bookmark)
}

// The stream is for the caller's part and limit, and is at the start, or else just where the
// bookmark says.
spec fn is_opened_at(stream: Stream, part: Part, limit: Int, bookmark: Bookmark?) -> Bool {
  stream.plan.is_for(part, limit) and match bookmark {
    none => stream.position == 0
    some(saved) => stream.position == saved.confirmed and stream.plan.id == saved.stream_id
  }
}

fn prepare(part: Frozen<Part>, limit: Size, bookmark: Bookmark?) -> Stream {
  // A limit is refused just when some element of the part doesn't fit.
  claim (fails :limit_too_small(_)) == not part.fits(limit)
  claim if fails :limit_too_small(smallest) { part.fits(smallest) and not part.fits(smallest - 1) }

  claim if succeeds { is_opened_at(result, part.value, limit, bookmark) }

  // Any other refusal is of a wrong bookmark, or is because the server had no time.
  claim if fails refusal {
    match refusal {
      :limit_too_small(_) => true
      :wrong_stream => bookmark is some(saved)
        and last planner.plan_for returned some(plan)
        and plan.id != saved.stream_id
      :past_end(total) => bookmark is some(saved)
        and last planner.plan_for returned some(plan)
        and total == plan.order.size < saved.confirmed
      :busy => planner.plan_for returned none or planner.rebuild returned none
      :bad_request | :no_group(_) | :near_end | :empty_part | :no_stream | :wrong_count(_) => false
    }
  }

  smallest = part.smallest_limit
  if limit < smallest { fail Refusal.limit_too_small(smallest) }

  deadline = planner.new_deadline()
  plan = planner.plan_for(part, limit, deadline) else fail Refusal.busy
  if bookmark is some(saved) and saved.stream_id != plan.id { fail Refusal.wrong_stream }

  position = bookmark?.confirmed else 0
  if position > plan.order.size { fail Refusal.past_end(plan.order.size) }
  planner.rebuild(plan, position, deadline) else fail Refusal.busy
}
