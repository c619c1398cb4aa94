// Sends the replies that can be long, a piece at a time.
import tasks
import server/listener { Connection }
import ./catalog { Catalog }
import ./replies { Output, Refusal }
import ./stream { Stream }

const max_batch_size = 256  // in elements
const send_size = 64 << 10  // A long reply is sent in pieces of about this many bytes.

// Sends the next `count` elements, or as many as are left, once all earlier ones are confirmed.
pub fn send_next(edit connection: Connection, edit stream: Stream, confirmed: Size, count: Size) {
  proved require count >= 1

  // Nothing is sent unless the caller has confirmed just what it was sent.
  claim (fails Refusal(_)) == (confirmed != old stream.position)
  claim before Connection.send(_, _) { confirmed == old stream.position }

  claim identical(stream.plan, old stream.plan)
  claim if succeeds {
    stream.position == min(confirmed + count, stream.plan.order.size)
  }

  // The batches that are written are the plan's, from the confirmed count to the new position.
  // The 256 is from README.md.
  claim before Output.add_batch(_, mesh, first, steps) {
    is_written_up_to(confirmed, first)
      and identical(mesh, (old stream).plan.mesh())
      and 1 <= steps.size <= 256
      and every i, step in steps { step.is_planned((old stream).plan.value, first + i) }
  }

  claim if succeeds { is_written_up_to(confirmed, stream.position) }

  total = stream.plan.order.size
  if confirmed != stream.position { fail Refusal.wrong_count(stream.position) }
  if confirmed == total { return connection.send(replies.done_line(stream.plan.value)) }

  end = min(confirmed + count, total)
  var output = Output()
  while stream.position < end {
    invariant identical(stream.plan, old stream.plan) and stream.position <= end
    invariant is_written_up_to(confirmed, stream.position)

    first = stream.position
    steps = stream.next_batch(min(end - first, max_batch_size))
    output.add_batch(stream.plan.mesh(), first, steps)
    send_if_large(edit connection, edit output)
  }

  connection.send(output.take_lines())
}

// The latest batch ended at `position`, or there's been none since `start`.
spec fn is_written_up_to(start: Int, position: Int) -> Bool {
  if Output.add_batch called {
    last Output.add_batch(_, _, first, steps) returned _ and first + steps.size == position
  } else {
    position == start
  }
}

pub fn send_groups(edit connection: Connection, catalog: Catalog) {
  var output = Output()
  for group in catalog.groups {
    output.add_group(catalog.mesh(), group)
    send_if_large(edit connection, edit output)
  }

  output.add_check()
  connection.send(output.take_lines())
}

pub fn send_if_large(edit connection: Connection, edit output: Output) {
  if output.size() < send_size { return }
  connection.send(output.take_lines())

  // A send to a fast reader never waits, so this gives the other callers their turns.
  if not tasks.yield_now() { fail listener.EndReason.aborted }
}
