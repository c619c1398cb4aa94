// How long a request waits for its turn, and when it's told that the server is busy.
import cores
import tasks
import server/scenarios { send_sigterm, wait, write_bytes }
import ../helpers/deck { deck_heading, deck_id, held_after_first }
import ../helpers/wire { send }
import ../main { SlowWork, with_slow_work }

with scenarios

fn with_slow_plans(count: Int, time: Duration, scenario: fn()) {
  with_slow_work([SlowWork { key: "planning", count, time }], scenario)
}

fn slow_rebuilds(time: Duration) -> SlowWork {
  SlowWork { key: "rebuilding", count: cores.count(), time }
}

test "a third plan is made at once" {
  with_slow_plans(2, 1h, () => { expect send("a", "start 5") == deck_heading })
}

test "a fourth plan waits for its turn" {
  with_slow_plans(3, 110s, () => {
    expect write_bytes("a", "start 5\n", 105s).bytes().is_empty()
    expect write_bytes("a", "", 10s).bytes() == deck_heading
  })
}

test "a caller that waits 2 minutes for a turn is told that the server is busy" {
  with_slow_plans(3, 3m, () => {
    request = each("start 5", "resume 5 {deck_id} 0")
    expect write_bytes("a", "{request}\n", 118s).bytes().is_empty()
    reply = write_bytes("a", "", 4s)
    expect reply.bytes() == "error busy\n" and reply.is_closed()

    // What needs no plan is still answered, and a later try works.
    expect send("b", "info") == "mesh 9 4 4\n"
    expect send("b", "start 3") == "error limit-too-small 4\n"
    wait(1m)
    expect send("c", request) == deck_heading
  })
}

test "a caller that waits behind another with the same limit is answered in 2 minutes too" {
  with_slow_plans(3, 1h, () => {
    _ = write_bytes("first", "start 5\n", 10s)
    expect write_bytes("second", "start 5\n", 122s).bytes() == "error busy\n"
  })
}

test "a resume waits for a turn to be rebuilt, and a start doesn't need one" {
  with_slow_work([slow_rebuilds(110s)], () => {
    expect send("a", "start 5") == deck_heading
    expect write_bytes("b", "resume 5 {deck_id} 1\n", 105s).bytes().is_empty()
    expect write_bytes("b", "", 10s).bytes() == held_after_first
  })
}

test "a resume's waits for its plan and its rebuild come to 2 minutes in all" {
  plans = SlowWork { key: "planning", count: 3, time: each(0s, 1m, 115s) }
  with_slow_work([plans, slow_rebuilds(150s)], () => {
    request = "resume 5 {deck_id} 1"
    expect write_bytes("a", "{request}\n", 118s).bytes().is_empty()
    reply = write_bytes("a", "", 4s)
    expect reply.bytes() == "error busy\n" and reply.is_closed()

    wait(1m)
    expect send("b", request) == held_after_first
  })
}

test "a caller that's still waiting for a turn at a shutdown is told that the server is busy" {
  with_slow_plans(3, 1h, () => {
    expect write_bytes("a", "start 5\n", 1s).bytes().is_empty()
    (_, reply) = tasks.all(send_sigterm, () => write_bytes("a", "", 5s))
    expect reply.bytes() == "error busy\n"
  })
}

test "a part waits for the turns that plans do" {
  with_slow_plans(3, 110s, () => {
    expect write_bytes("a", "part groups 1\n", 105s).bytes().is_empty()
    expect write_bytes("a", "", 10s).bytes() == "part 9 4 4\n"
  })
}

test "a part that waits 2 minutes is told that the server is busy, unless it needs no turn" {
  with_slow_plans(3, 1h, () => {
    expect send("a", "info\npart groups 1") == "mesh 9 4 4\n"
    expect write_bytes("a", "", 117s).bytes().is_empty()
    reply = write_bytes("a", "", 4s)
    expect reply.bytes() == "error busy\n" and reply.is_closed()

    expect send("b", "part all") == "part 9 4 4\n"
    expect send("b", "groups").starts_with("group 1 4")
    expect send("b", "extent") == "extent 0 0 0 5 4 0.1\n"
    expect send("b", "fingerprint").starts_with("fingerprint ")
    expect send("b", "part groups 2") == "error no-group 2\n"
  })
}
