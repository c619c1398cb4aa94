// Answers `start` and `resume`.
import server/listener { Connection }
import ./parts { Part }
import ./planner
import ./replies { Output, Refusal }
import ./requests { Bookmark }
import ./sending { send_if_large }
import ./session { Session, is_opened_at }
import ./stream { Stream }

// Begins a stream, or goes back to a bookmark in one, and sends the points that are held there.
pub fn open(edit connection: Connection, edit session: Session, limit: Size, bookmark: Bookmark?) {
  claim if succeeds { session.has_opened(old session, limit, bookmark) }
  claim if succeeds { session.part.fits(limit) }
  claim if fails Refusal(_) {
    prepare(part: old session.part, limit: limit, bookmark: bookmark) failed _
  }

  // The points that are written are just those that the stream holds.
  claim if succeeds and session.stream is some(stream) {
    Output.add_point.calls.size == stream.held.size
      and every point in stream.held { Output.add_point(index: point) called }
  }

  session.stream = none  // Free the old plan before making another.
  connection.flush()
  opened = prepare(session.part, limit, bookmark)

  var output = Output()
  output.add_heading(opened.plan.value)
  for point in opened.held {
    output.add_point(opened.plan.mesh(), point)
    send_if_large(edit connection, edit output)
  }

  output.add_check()
  connection.send(output.take_lines())
  session.stream = opened
}

fn prepare(part: Frozen<Part>, limit: Size, bookmark: Bookmark?) -> Stream {
  // A limit is refused just when some element of the part doesn't fit.
  claim (fails :limit_too_small(_)) == not part.fits(limit)
  claim if fails :limit_too_small(smallest) { part.fits(smallest) and not part.fits(smallest - 1) }

  claim if succeeds { is_opened_at(result, part.value, limit, bookmark) }

  // Any other refusal is of a wrong bookmark, or is because the server had no time.
  claim if fails refusal {
    match refusal {
      :limit_too_small(_) => true
      :wrong_stream => bookmark is some(saved)
        and last planner.plan_for returned some(plan)
        and plan.id != saved.stream_id
      :past_end(total) => bookmark is some(saved)
        and last planner.plan_for returned some(plan)
        and total == plan.order.size < saved.confirmed
      :busy => planner.plan_for returned none or planner.rebuild returned none
      :bad_request | :no_group(_) | :near_end | :empty_part | :no_stream | :wrong_count(_) => false
    }
  }

  smallest = part.smallest_limit
  if limit < smallest { fail Refusal.limit_too_small(smallest) }

  deadline = planner.new_deadline()
  plan = planner.plan_for(part, limit, deadline) else fail Refusal.busy
  if bookmark is some(saved) and saved.stream_id != plan.id { fail Refusal.wrong_stream }

  position = bookmark?.confirmed else 0
  if position > plan.order.size { fail Refusal.past_end(plan.order.size) }
  planner.rebuild(plan, position, deadline) else fail Refusal.busy
}
