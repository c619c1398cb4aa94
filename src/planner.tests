import sim
import server/slots
import ./helpers/shapes { group_of, mesh_of, plate, whole_of }

with Plans = Shelf()

test "callers that ask at once for the same limit share one plan" {
  whole = whole_of(mesh_of(plate(3, 3)))
  limits = simulate(
    only: [],
    () => tasks.map_index(8, i => plan_for(whole, 4 + i % 4, new_deadline())?.limit),
  )
  expect limits == [4, 5, 6, 7, 4, 5, 6, 7]
  expect Plans.keep.calls.size == 4
}

test "callers at several addresses share one plan too" {
  whole = whole_of(mesh_of(plate(3, 3)))
  limits = simulate(only: [], () => tasks.map_index(6, i => {
    runtime.set_tenant(1 + i % 3)
    plan_for(whole, 4 + i % 2, new_deadline())?.limit
  }))

  expect limits == [4, 5, 4, 5, 4, 5]
  expect Plans.keep.calls.size == 2
}

test "a plan that has left the shelf is made again, just as it was" {
  whole = whole_of(mesh_of(plate(3, 3)))
  first = plan_for(whole, 4, new_deadline()) else panic("busy")
  for limit in 5..5 + max_kept { _ = plan_for(whole, limit, new_deadline()) }
  expect Plans.find(whole, 4) is none
  expect plan_for(whole, 4, new_deadline())?.id == first.id
}

test "the latest eight plans are kept" {
  whole = whole_of(mesh_of(plate(3, 3)))
  for limit in 4..13 { _ = plan_for(whole, limit, new_deadline()) }
  for limit in 4..13 {
    expect (Plans.find(whole, limit) is not none) == (limit >= 5)
  }
}

test "one address can't make three plans at once, but can still have one from the shelf" {
  whole = whole_of(mesh_of(plate(3, 3)))
  _ = plan_for(whole, 4, new_deadline())
  _ = slots.run_when_free("planning", () => 3, 1s, max_per_tenant: 2, () => {
    expect plan_for(whole, 5, new_deadline())?.limit == 5
    slots.run_when_free("planning", () => 3, 1s, max_per_tenant: 2, () => {
      expect plan_for(whole, 6, new_deadline()) is none
      expect plan_for(whole, 4, new_deadline())?.limit == 4
    })
  })
}

// Work takes no time in a test, so a sleep in one of the planner's slots stands in for a slow plan.
fn make_slow_plan(address: Int) {
  runtime.set_tenant(address)
  _ = slots.run_when_free("planning", () => 3, 1s, max_per_tenant: 2, () => tasks.sleep(1h))
}

// Asks for a plan after `delay`, and returns whether it came within a second.
fn is_served_at_once(whole: Frozen<Part>, address: Int, limit: Size, delay: Duration) -> Bool {
  _ = tasks.sleep(delay)
  runtime.set_tenant(address)
  began = Clock.monotonic()
  plan_for(whole, limit, new_deadline()) is not none and Clock.monotonic() - began < 1s
}

test "a caller doesn't wait behind another address that wants the same limit and has no turn" {
  whole = whole_of(mesh_of(plate(3, 3)))
  (_, crowded, other) = tasks.all(
    () => tasks.map_index(2, _ => make_slow_plan(1)).size,
    () => is_served_at_once(whole, 1, 5, 1s),
    () => is_served_at_once(whole, 2, 5, 2s),
  )
  expect not crowded and other
}

type Address = Int where 1 <= it <= 3
type SmallLimit = Int where 4 <= it <= 6

data Ask { address: Address, limit: SmallLimit }

// This is the rule in NOTES.md. `planning` has the address of each plan that's being made.
fn has_turn(planning: [Int], address: Int) -> Bool {
  planning.size < 3 and planning.count(other => other == address) < 2
}

test "a caller waits just when its plan isn't made yet, and it has no turn to make it" (
  slow: [Address?; 3],
  asks: [Ask; 6],
) {
  whole = whole_of(mesh_of(plate(2, 2)))
  var planning = List<Int>()
  for slot in slow {
    if slot is some(address) and has_turn(planning, address) { planning.push(address) }
  }

  (_, served) = tasks.all(
    () => tasks.map(planning, address => make_slow_plan(address)).size,
    () => tasks.map_index(asks.size, i => {
      is_served_at_once(whole, asks[i].address, asks[i].limit, 2s * (i + 1))
    }),
  )

  var made = Set<Int>()
  for i, ask in asks {
    if has_turn(planning, ask.address) { made.add(ask.limit) }
    expect served[i] == made.has(ask.limit)
  }
}

test "a plan that took over 2 minutes to make is still rebuilt, if there's a turn" {
  plan = Frozen.of(Plan(whole_of(mesh_of(plate(3, 3))), 4))
  deadline = new_deadline()
  _ = tasks.sleep(5m)
  expect rebuild(plan, 2, deadline)?.position == 2
}

test "a panic in long work isn't passed off as a busy server" {
  sim.allow_panics(2)  // The work's own, and the one that passes it on.
  empty = List<Int>()
  expect tasks.isolated(() => compute(() => empty[0])) fails tasks.StopReport { reason: :panic, .. }
}

test "an address's callers that wait for one plan leave it a turn for another" {
  whole = whole_of(mesh_of(plate(3, 3)))
  (_, served) = tasks.all(
    () => slots.run_when_free(slot_key(whole.value, 5), () => 1, 1s, () => tasks.sleep(1m)),
    () => tasks.map_index(3, i => is_served_at_once(whole, 1, [5, 5, 6][i], 2s * (i + 1))),
  )
  expect served == [false, false, true]
}

test "callers share a plan just when they've chosen the same elements" {
  whole = whole_of(mesh_of(plate(3, 3)))
  sizes = simulate(only: [], () => tasks.map_index(6, i => {
    part = if i % 3 == 2 { whole } else { group_of(whole, i % 3) }
    plan_for(part, 4, new_deadline())?.order.size
  }))

  expect sizes == [5, 4, 9, 5, 4, 9]
  expect Plans.keep.calls.size == 3
}

test "parts and the whole share the eight kept plans" {
  whole = whole_of(mesh_of(plate(3, 3)))
  _ = plan_for(whole, 4, new_deadline())
  for i in 0..8 {
    _ = plan_for(group_of(whole, i % 2), 4 + i / 2, new_deadline())
  }

  expect Plans.find(whole, 4) is none
  for i in 0..8 {
    expect Plans.find(group_of(whole, i % 2), 4 + i / 2) is not none
  }
}

test "one address's parts can't take the last turn" {
  whole = whole_of(mesh_of(plate(3, 3)))
  (_, served) = tasks.all(
    () => tasks.map_index(2, _ => make_slow_plan(1)).size,
    () => tasks.map([1, 2], address => {
      _ = tasks.sleep(1s)
      runtime.set_tenant(address)
      part_for(whole, Choice {}, new_deadline()) is not none
    }),
  )
  expect served == [false, true]
}
