// Follows a plan in batches, and tracks which points the caller is holding.
import ./mesh { Element, ElementIndex, Mesh, PointIndex }
import ./plan { Plan }

// The caller stores the points in `sends`, uses the element, and forgets those in `releases`.
pub data Step { sends: List<PointIndex>, element: ElementIndex, releases: List<PointIndex> }

// `position` is how many elements have been given out.
pub type Stream {
  pub readonly plan: Frozen<Plan>,
  pub readonly position: Size = 0,
  pub readonly held: Set<PointIndex> = Set(),
}
  claim @position <= @plan.order.size

  // What's held depends only on the position, and not on how the stream got there.
  claim every point: PointIndex {
    @held.has(point) == should_hold(@plan.mesh.value, @plan.value, @position, point)
  }

// Whether the point should be in memory once the plan's first `position` elements are done.
spec fn should_hold(mesh: Mesh, plan: Plan, position: Int, point: PointIndex) -> Bool {
  if position <= 0 { return false }
  index = plan.order.get(position - 1) else return false
  element = mesh.elements.get(Int(index)) else return false
  not is_released(mesh, plan, element, point)
    and (is_used(mesh, element, point) or should_hold(mesh, plan, position - 1, point))
}

spec fn is_used(mesh: Mesh, element: Element, point: PointIndex) -> Bool {
  any corner in element.first_corner..element.end_corner { mesh.corners.get(corner) == point }
}

spec fn is_released(mesh: Mesh, plan: Plan, element: Element, point: PointIndex) -> Bool {
  any corner in element.first_corner..element.end_corner {
    mesh.corners.get(corner) == point and plan.releases.by_corner.get(corner) == true
  }
}

// Rebuilds the state that a stream has after `position` elements.
pub fn Stream.at(take plan: Frozen<Plan>, position: Size) -> Stream {
  require position <= plan.order.size
  claim result.position == position and identical(result.plan, old plan)
  claim result.held.size <= result.plan.limit

  var stream = Stream { plan }
  while stream.position < position { _ = stream.next_step() }
  if stream.held.size > stream.plan.limit { panic("the plan goes over its limit") }
  stream
}

// Whether a caller who began with `before`, and did as these steps say, has the point.
spec fn caller_has(before: Set<PointIndex>, steps: [Step], point: PointIndex) -> Bool {
  last = steps.last() else return before.has(point)
  not last.releases.has(point)
    and (last.sends.has(point) or caller_has(before, steps[..steps.size - 1], point))
}

// Returns the next steps, from one to `max_steps` of them.
pub fn Stream.next_batch(edit self, max_steps: Size) -> List<Step> {
  require max_steps >= 1, @position < @plan.order.size

  // The batch has the plan's next elements, with none skipped or repeated.
  claim 1 <= result.size <= max_steps and @position == old @position + result.size
  claim every i, step in result { step.element == @plan.order[old @position + i] }

  // An element's points are all there when it's used.
  claim every i, step in result {
    every point in @plan.mesh.points_of(step.element) {
      step.sends.has(point) or caller_has(old @held, result[..i], point)
    }
  }

  // The caller has room for all of the batch's points, before it releases any.
  claim (old @held).size + result.sum(step => step.sends.size) <= @plan.limit

  // The server's idea of what the caller holds stays right.
  claim every point: PointIndex { @held.has(point) == caller_has(old @held, result, point) }
  claim identical(@plan, old @plan)

  var batch = List<Step>(), room = @plan.limit - @held.size
  loop {
    invariant room == @plan.limit - (old @held).size - batch.sum(step => step.sends.size)
    invariant every point: PointIndex { @held.has(point) == caller_has(old @held, batch, point) }
    invariant every i, step in batch {
      every point in @plan.mesh.points_of(step.element) {
        step.sends.has(point) or caller_has(old @held, batch[..i], point)
      }
    }

    step = @next_step()
    room -= step.sends.size
    if room < 0 { panic("the plan goes over its limit") }
    batch.push(step)
    if batch.size == max_steps or @position == @plan.order.size { return batch }

    // This counts a collapsed element's point twice, which can only end the batch early.
    if @plan.mesh.points_of(@plan.order[@position]).count(point => not @held.has(point)) > room {
      return batch
    }
  }
}

fn Stream.next_step(edit self) -> Step {
  claim result.element == @plan.order[old @position] and @position == old @position + 1
  claim identical(@plan, old @plan)

  // A point is sent just when this element needs it and the caller doesn't have it.
  claim every point: PointIndex {
    result.sends.has(point)
      == (@plan.mesh.points_of(result.element).has(point) and not (old @held).has(point))
  }

  claim every point: PointIndex {
    @held.has(point)
      == (not result.releases.has(point) and (result.sends.has(point) or (old @held).has(point)))
  }

  element = @plan.order[@position]
  var step = Step { sends: hold(edit @held, @plan.mesh.points_of(element)), element, releases: [] }
  for corner in @plan.mesh.elements[element].first_corner..@plan.mesh.elements[element].end_corner {
    invariant every point: PointIndex {
      step.releases.has(point) == is_released(
        @plan.mesh.value,
        @plan.value,
        Element { ..@plan.mesh.elements[element], end_corner: corner },
        point,
      )
    }

    if @plan.releases.by_corner[corner] { step.releases.push(@plan.mesh.corners[corner]) }
  }

  prove every point: PointIndex {
    step.releases.has(point)
      == is_released(@plan.mesh.value, @plan.value, @plan.mesh.elements[element], point)
  }

  for point in step.releases { @held.swap_remove(point) }
  @position += 1
  step
}

// Adds the points, and returns those that weren't held yet.
fn hold(edit held: Set<PointIndex>, points: [PointIndex]) -> List<PointIndex> {
  claim every point: PointIndex {
    held.has(point) == (points.has(point) or (old held).has(point))
      and result.has(point) == (points.has(point) and not (old held).has(point))
  }

  var added = List<PointIndex>()
  for new in points {
    if held.add(new) { added.push(new) }
  }

  added
}
