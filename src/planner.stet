// Makes plans for callers. One takes seconds and a lot of memory for a large mesh, so only a few
// are made at a time, and the latest are kept for callers that resume or ask for the same.
// Choosing a part goes through the whole mesh, and rebuilding a stream for a resume takes seconds
// too, so they also wait for turns.
import cores
import lru
import runtime
import tasks
import server/slots
import ./choice { Choice }
import ./parts { Part, Selection }
import ./plan { Plan }
import ./stream { Stream }

const max_kept = 8
const max_at_once = 3
const max_wait = 2m

// The hash of a part's elements, and a limit. The mesh never changes while the server runs.
type PlanKey = (u64, Int)

pub shared type Shelf { plans: lru.Lru<PlanKey, Frozen<Plan>> = lru.Lru.new(max_kept, max_kept) }
  claim lru.is_well_formed(@plans)
  claim every key: PlanKey {
    if lru.value_of(@plans, key) is some(plan) { plan.limit == key.1 }
  }

pub port Plans {
  find(part: Frozen<Part>, limit: Size) -> Frozen<Plan>?
    claim if result is some(plan) { plan.is_for(part.value, limit) }

  keep(take plan: Frozen<Plan>)
  clear()
}

pub fn Shelf.new() -> Shelf { Shelf {} }

pub Shelf is Plans {
  fn find(edit self, part: Frozen<Part>, limit: Size) -> Frozen<Plan>? {
    plan = try @plans.get((part.elements_hash, limit))
    if plan.part.has_same_elements(part.value) { plan } else { none }
  }

  fn keep(edit self, take plan: Frozen<Plan>) {
    _ = @plans.put((plan.part.elements_hash, plan.limit), plan, 1)
  }

  fn clear(edit self) { @plans.clear() }
}

// When a caller that asks now has waited long enough. All of a request's waits share one deadline.
pub fn new_deadline() -> MonotonicTime { Clock.monotonic() + max_wait }

// Returns none if the server is too busy.
pub fn part_for(whole: Frozen<Part>, choice: Choice, deadline: MonotonicTime) -> Selection? {
  claim if result is some(selection) { whole.selects(choice, selection) }

  try in_turn(deadline, () => compute(() => whole.select(choice)))
}

// Returns none if the server is too busy.
pub fn plan_for(part: Frozen<Part>, limit: Size, deadline: MonotonicTime) -> Frozen<Plan>? {
  proved require limit >= part.smallest_limit
  claim if result is some(plan) { plan.is_for(part.value, limit) }

  if Plans.find(part, limit) is some(plan) { return plan }

  // An address's callers for the same plan go one at a time, so they use only one of its turns.
  // Another address mustn't queue here, behind a caller that may have no turn for a long time.
  address = runtime.tenant()  // The listener makes each address a tenant.
  key = "{slot_key(part.value, limit)} for {address}"
  try slots.run_when_free(key, () => 1, time_left(deadline), () => {
    Plans.find(part, limit) else try in_turn(deadline, () => make_once(part, limit, deadline))
  })
}

fn slot_key(part: Part, limit: Size) -> Text { "part {part.elements_hash} limit {limit}" }

// Waits for one of the turns that plans and parts share. One address can't take the last of them.
inline fn in_turn<R>(deadline: MonotonicTime, work: fn() -> R) -> R? {
  slots.run_when_free(
    "planning",
    () => max_at_once,
    time_left(deadline),
    max_per_tenant: max_at_once - 1,
    work,
  )
}

// If another address is making this plan now, waits for that one.
fn make_once(part: Frozen<Part>, limit: Size, deadline: MonotonicTime) -> Frozen<Plan>? {
  claim if result is some(plan) { plan.is_for(part.value, limit) }

  try slots.run_when_free(slot_key(part.value, limit), () => 1, time_left(deadline), () => {
    Plans.find(part, limit) else make(part, limit)
  })
}

fn make(part: Frozen<Part>, limit: Size) -> Frozen<Plan>? {
  claim if result is some(plan) { plan.is_for(part.value, limit) }

  plan = try compute(() => Frozen.of(Plan(part, limit)))
  Plans.keep(plan)
  plan
}

// Returns none if the server is too busy.
pub fn rebuild(plan: Frozen<Plan>, position: Size, deadline: MonotonicTime) -> Stream? {
  proved require position <= plan.order.size
  claim if result is some(stream) { identical(stream.plan, plan) and stream.position == position }
  claim if position == 0 { result is not none }

  if position == 0 { return Stream.at(plan, 0) }
  try slots.run_when_free("rebuilding", () => cores.count(), time_left(deadline), () => {
    compute(() => Stream.at(plan, position))
  })
}

fn time_left(deadline: MonotonicTime) -> Duration { deadline - Clock.monotonic() }

// Does long work on another core. Returns none if there's no memory for it, even without the plans
// on the shelf, or if the server is shutting down.
inline fn compute<R: Copy + Owned>(work: pure fn() -> R) -> R? {
  if compute_if_room(work) is some(done) { return done }
  Plans.clear()
  compute_if_room(work)
}

inline fn compute_if_room<R: Copy + Owned>(work: pure fn() -> R) -> R? {
  tasks.isolated(() => cores.compute(work)) catch report {
    match report.reason {
      :memory | :canceled | :shutdown => none
      :panic | :cpu => panic("the work was stopped: {report}")
    }
  }
}
