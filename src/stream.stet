// Follows a plan in batches, and tracks which points the caller is holding.
import ./mesh { ElementIndex, PointIndex }
import ./plan { Plan }
import ./schedule { is_used, points_of_a_step }

// The caller stores the points in `sends`, uses the element, and forgets those in `releases`.
pub data Step { sends: List<PointIndex>, element: ElementIndex, releases: List<PointIndex> }

// `position` is how many elements have been given out.
pub type Stream {
  pub readonly plan: Frozen<Plan>,
  pub readonly position: Size = 0,
  pub readonly held: Set<PointIndex> = Set(),
}
  claim @position <= @plan.order.size

  // What's held depends only on the position, and not on how the stream got there.
  claim every point: PointIndex {
    @held.has(point) == @plan.schedule().should_hold(@position, Int(point))
  }

// A caller never holds more than its limit, and holds nothing before the first element or after the
// last.
pub proof fn held_points_fit(stream: Stream) {
  claim stream.held.size <= stream.plan.limit
  claim if stream.position == 0 or stream.position == stream.plan.order.size {
    stream.held.is_empty()
  }

  if stream.position < stream.plan.order.size {
    points_fit(stream.plan.value, stream.position, stream.held.keys())
  }

  if stream.held.keys().first() is some(point) {
    prove stream.plan.schedule().should_hold(stream.position, Int(point))
  }
}

// This is the plan's step at `position`. It sends just the points that its element needs and the
// caller lacks, and releases just those that the plan says, each once.
pub spec fn Step.is_planned(self, plan: Plan, position: Int) -> Bool {
  plan.order.get(position) == @element
    and @sends.all_distinct(point => point)
    and @releases.all_distinct(point => point)
    and every point: PointIndex {
      @sends.has(point)
          == (is_used(plan.mesh(), plan.order, position, Int(point))
            and not plan.schedule().should_hold(position, Int(point)))
        and @releases.has(point) == plan.schedule().is_released(position, Int(point))
    }
}

// Rebuilds the state that a stream has after `position` elements.
pub fn Stream.at(take plan: Frozen<Plan>, position: Size) -> Stream {
  require position <= plan.order.size
  claim result.position == position and identical(result.plan, old plan)
  claim result.held.size <= result.plan.limit
  claim never panics
  claim terminates

  var stream = Stream { plan }
  while stream.position < position { _ = stream.next_step() }
  proof held_points_fit(stream)
  if stream.held.size > stream.plan.limit { panic("the plan goes over its limit") }
  stream
}

// Whether a caller who began with `before`, and did as these steps say, has the point.
spec fn caller_has(before: Set<PointIndex>, steps: [Step], point: PointIndex) -> Bool {
  last = steps.last() else return before.has(point)
  not last.releases.has(point)
    and (last.sends.has(point) or caller_has(before, steps[..steps.size - 1], point))
}

// Returns the next steps, from one to `max_steps` of them.
pub fn Stream.next_batch(edit self, max_steps: Size) -> List<Step> {
  require max_steps >= 1, @position < @plan.order.size

  // The batch has the plan's next elements, with none skipped or repeated.
  claim 1 <= result.size <= max_steps and @position == old @position + result.size
  claim every i, step in result { step.element == @plan.order[old @position + i] }
  claim every i, step in result { step.is_planned(@plan.value, old @position + i) }

  // An element's points are all there when it's used.
  claim every i, step in result {
    every point in @plan.mesh().points_of(step.element) {
      step.sends.has(point) or caller_has(old @held, result[..i], point)
    }
  }

  // The caller has room for all of the batch's points, before it releases any.
  claim (old @held).size + result.sum(step => step.sends.size) <= @plan.limit

  // The server's idea of what the caller holds stays right.
  claim every point: PointIndex { @held.has(point) == caller_has(old @held, result, point) }
  claim identical(@plan, old @plan)

  // So the check on `room` never fails.
  claim never panics
  claim terminates

  var batch = List<Step>(), room = @plan.limit - @held.size
  loop {
    invariant if batch.is_empty() {
      identical(@held, old @held)
    } else {
      count_missing(@held, @plan.mesh().points_of(@plan.order[@position])) <= room
    }

    decreases max_steps - batch.size
    invariant room == @plan.limit - (old @held).size - batch.sum(step => step.sends.size)
    invariant every point: PointIndex { @held.has(point) == caller_has(old @held, batch, point) }
    invariant every i, step in batch {
      every point in @plan.mesh().points_of(step.element) {
        step.sends.has(point) or caller_has(old @held, batch[..i], point)
      }
    }

    step = @next_step()
    room -= step.sends.size
    if room < 0 { panic("the plan goes over its limit") }
    batch.push(step)
    if batch.size == max_steps or @position == @plan.order.size { return batch }

    // This counts a collapsed element's point twice, which can only end the batch early.
    if count_missing(@held, @plan.mesh().points_of(@plan.order[@position])) > room { return batch }
  }
}

fn count_missing(held: Set<PointIndex>, points: [PointIndex]) -> Size {
  points.count(point => not held.has(point))
}

fn Stream.next_step(edit self) -> Step {
  proved require @position < @plan.order.size
  claim result.is_planned(@plan.value, old @position) and @position == old @position + 1
  claim identical(@plan, old @plan)
  claim (old @held).size + result.sends.size <= @plan.limit
  claim result.sends.size <= count_missing(old @held, @plan.mesh().points_of(result.element))

  // A point is sent just when this element needs it and the caller doesn't have it.
  claim every point: PointIndex {
    result.sends.has(point)
      == (@plan.mesh().points_of(result.element).has(point) and not (old @held).has(point))
  }

  claim every point: PointIndex {
    @held.has(point)
      == (not result.releases.has(point) and (result.sends.has(point) or (old @held).has(point)))
  }

  claim never panics
  claim terminates

  element = @plan.order[@position]
  proof points_of_a_step(@plan.mesh(), @plan.order, @position)
  sends = hold(edit @held, @plan.mesh().points_of(element))
  proof points_fit(@plan.value, @position, @held.keys())
  releases = released_at(@plan.value, @position)
  for point in releases { @held.swap_remove(point) }
  @position += 1
  Step { sends, element, releases }
}

// Adds the points, and returns those that weren't held yet.
fn hold(edit held: Set<PointIndex>, points: [PointIndex]) -> List<PointIndex> {
  claim every point: PointIndex {
    held.has(point) == (points.has(point) or (old held).has(point))
      and result.has(point) == (points.has(point) and not (old held).has(point))
  }

  claim result.all_distinct(point => point) and held.size == (old held).size + result.size
  claim result.size <= count_missing(old held, points)
  claim never panics
  claim terminates

  var added = List<PointIndex>()
  for done, new in points {
    invariant added.size <= count_missing(old held, points[..done])
    invariant every point: PointIndex {
      held.has(point) == (points[..done].has(point) or (old held).has(point))
        and added.has(point) == (points[..done].has(point) and not (old held).has(point))
    }

    if held.add(new) { added.push(new) }
  }

  added
}

fn released_at(plan: Plan, position: Size) -> List<PointIndex> {
  proved require position < plan.order.size
  claim every point: PointIndex {
    result.has(point) == plan.schedule().is_released(position, Int(point))
  }

  claim result.all_distinct(point => point)
  claim never panics
  claim terminates

  element = plan.mesh().elements[plan.order[position]]
  var points = List<PointIndex>()
  for corner in element.first_corner..element.end_corner {
    invariant points.all_distinct(point => point)
    invariant every point: PointIndex {
      points.has(point) == any earlier in element.first_corner..corner {
        plan.mesh().corners[earlier] == point and plan.released.has(earlier)
      }
    }

    if plan.released.has(corner) { points.push(plan.mesh().corners[corner]) }
  }

  points
}

proof fn points_fit(plan: Plan, position: Int, points: [PointIndex]) {
  require 0 <= position < plan.order.size, points.all_distinct(point => point)
  require every point in points { plan.schedule().is_in_memory(position, Int(point)) }
  claim points.size <= plan.limit

  spec schedule = plan.schedule()
  spec in_memory =
    range_list(0, plan.mesh().points.size).filter(point => schedule.is_in_memory(position, point))
  prove every point in points { in_memory.has(Int(point)) } by {
    prove range_list(0, plan.mesh().points.size)[Int(point)] == Int(point)
  }

  pigeonhole(points, point => Int(point), in_memory)
}
