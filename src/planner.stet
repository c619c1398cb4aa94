// Makes plans for callers. One takes seconds and a lot of memory for a large mesh, so only a few
// are made at a time, and the latest are kept for callers that resume or have the same limit.
import cores
import lru
import server/slots
import ./atlas { Atlas }
import ./plan { Plan }

const max_kept = 8
const max_at_once = 3
const max_wait = 2m

// The limit is enough for a key, since the mesh never changes while the server runs.
pub shared type Shelf { plans: lru.Lru<Int, Frozen<Plan>> = lru.Lru.new(max_kept, max_kept) }
  claim lru.is_well_formed(@plans)
  claim every limit: Int {
    if lru.value_of(@plans, limit) is some(plan) { plan.limit == limit }
  }

pub port Plans {
  find(limit: Size) -> Frozen<Plan>?
    claim if result is some(plan) { plan.limit == limit }

  keep(take plan: Frozen<Plan>)
}

pub fn Shelf.new() -> Shelf { Shelf {} }

pub Shelf is Plans {
  fn find(edit self, limit: Size) -> Frozen<Plan>? { @plans.get(limit) }

  fn keep(edit self, take plan: Frozen<Plan>) { _ = @plans.put(plan.limit, plan, 1) }
}

// Returns none if the server is too busy.
pub fn plan_for(atlas: Atlas, limit: Size) -> Frozen<Plan>? {
  proved require limit >= atlas.mesh.smallest_limit
  claim if result is some(plan) { plan.limit == limit }

  // The two waits for a slot share one deadline.
  deadline = Clock.monotonic() + max_wait

  // Callers with the same limit go one at a time, so all but the first find its plan on the shelf.
  try slots.run_when_free("limit {limit}", () => 1, max_wait, () => {
    Plans.find(limit) else make_plan(atlas, limit, deadline - Clock.monotonic())
  })
}

fn make_plan(atlas: Atlas, limit: Size, timeout: Duration) -> Frozen<Plan>? {
  claim if result is some(plan) { plan.limit == limit }

  // One address can't take the last slot.
  plan = try try slots.run_when_free(
    "planning",
    () => max_at_once,
    timeout,
    max_per_tenant: max_at_once - 1,
    () => cores.compute(() => Frozen.of(Plan(atlas, limit))),
  )

  Plans.keep(plan)
  plan
}
