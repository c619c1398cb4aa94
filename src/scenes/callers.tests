// Whole callers, which check every rule as they meet damaged replies, restarts and each other.
import tasks
import server/scenarios
import ../helpers/caller { Caller, Mishap }
import ../helpers/shapes { Slack, SmallElement, bar, file_of, plate, plate_in_rows, tangle }
import ../main { restart, with_server }

with scenarios

type Count = Int where 1 <= it <= 6
type Limit = Int where 4 <= it <= 9
type Event = ask(Count) | ask_with(Count, Mishap) | interrupt | restart_server

fn act(edit caller: Caller, event: Event) {
  match event {
    :ask(count) => caller.advance(count)
    :ask_with(count, mishap) => caller.advance(count, mishap)
    :interrupt => caller.interrupt()
    :restart_server => restart()
  }
}

test "each element is confirmed once, whatever is cut off or damaged" (
  limit: Limit,
  events: [Event; 8],
) {
  shape = plate(4, 5)
  with_server(file_of(shape), () => {
    var caller = Caller("a", shape, limit)
    for event in events { act(edit caller, event) }
    caller.finish(20)
  })
}

test "each element of a part is confirmed once, whatever happens to it or to another caller" (
  limit: Limit,
  events: [(Bool, Event); 8],
) {
  shape = plate_in_rows(4, 5)
  with_server(file_of(shape), () => {
    var callers = [
      Caller("a", shape, limit).with_part(none, 0, 12),
      Caller("b", shape, limit).with_part(1, 7, 30),
    ]
    for (is_second, event) in events { act(edit callers[Int(is_second)], event) }
    for edit caller in callers { caller.finish(20) }
  })
}

test "a caller can be interrupted after every element" {
  shape = each(bar(2, 3), plate_in_rows(6, 6))
  with_server(file_of(shape), () => {
    var caller = Caller("a", shape, each(8, 11, 100))
    for _ in shape {
      caller.interrupt()
      caller.advance(1)
      caller.advance(1)
    }

    expect caller.is_finished()
    caller.finish(1)
  })
}

test "any mesh can be streamed with a resume after each reply" (
  elements: List<SmallElement>,
  slack: Slack,
  count: Count,
) {
  shape = tangle(elements)
  needed = shape.map(corners => Set.of(corners).size).max() else 0
  with_server(file_of(shape), () => {
    var caller = Caller("a", shape, needed + slack)
    caller.advance(count)
    for _ in 0..shape.size.ceil_div(count) {
      caller.advance(count)
      held_before = caller.held
      caller.interrupt()
      caller.advance(count)
      expect caller.held == held_before
    }

    expect caller.is_finished()
    caller.finish(count)
  })
}

test "callers with the same and different limits don't disturb each other" {
  shape = plate(3, 4)
  with_server(file_of(shape), () => {
    simulate(only: [], () => {
      _ = tasks.map_index(4, i => {
        var caller = Caller("caller-{i}", shape, 4 + i % 3)
        caller.advance(5)
        caller.advance(5)
        caller.interrupt()
        caller.finish(5)
      })
    })
  })
}

test "callers that share a limit and choose parts at once don't disturb each other" {
  shape = plate_in_rows(3, 4)
  with_server(file_of(shape), () => {
    simulate(only: [], () => {
      _ = tasks.map_index(4, i => {
        var caller = Caller("caller-{i}", shape, 5)
        if i > 0 { caller = caller.with_part(i % 2, 0, 20) }
        caller.advance(2)
        caller.advance(2)
        caller.interrupt()
        caller.finish(5)
      })
    })
  })
}

test "a part's stream goes on after its plan has left the shelf" {
  shape = plate_in_rows(4, 12)
  with_server(file_of(shape), () => {
    var callers = List.filled_by(12, row => {
      Caller("row-{row}", shape, 4).with_part(none, 5 * row, 5 * row + 5)
    })

    for _ in 0..2 {
      for edit caller in callers { caller.advance(1) }
    }

    callers[0].interrupt()
    for edit caller in callers { caller.finish(2) }
  })
}
