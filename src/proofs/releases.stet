// Why the chosen releases keep the rules. A drop goes back to the point's latest use, so it changes
// earlier steps too, but only by leaving more room in them.
part of releases

spec fn Memory.schedule(self) -> Schedule {
  Schedule { mesh: @mesh, order: @order, by_corner: @releases.by_corner }
}

spec fn Memory.step_of(self, corner: Int) -> Int { step_of(@mesh, @order, corner) }

spec fn Memory.has_inputs_of(self, other: Memory) -> Bool {
  identical(@mesh, other.mesh)
    and identical(@order, other.order)
    and @limit == other.limit
    and identical(@next_uses, other.next_uses)
}

spec fn Memory.is_counted(self) -> Bool {
  @is_held.items.size == @mesh.points.size
    and @held_count == @is_held.items.count(is_held => is_held)
    and @releases.by_corner.size == @mesh.corners.size
    and @releases.repeats <= @releases.by_corner.count(is_released => is_released)
}

spec fn Memory.has_good_inputs(self) -> Bool {
  @limit >= @mesh.smallest_limit
    and has_steps(@mesh, @order)
    and are_next_uses(@mesh, @order, @next_uses)
}

// Only a point's last corner in an element releases it, and only in the steps that are done.
spec fn Memory.has_good_releases(self, step: Int) -> Bool {
  @releases.by_corner.size == @next_uses.size and every corner, is_released in @releases.by_corner {
    if is_released {
      @step_of(corner) < step and @next_uses[corner] > @step_of(corner)
    }
  }
}

// The corner's point is kept from an earlier step until this one, or a later one.
spec fn Memory.spans(self, corner: Int, step: Int) -> Bool {
  0 <= corner < @next_uses.size
    and @step_of(corner) < step <= @next_uses[corner]
    and @releases.by_corner.get(corner) == false
}

spec fn Memory.has_good_entries(self, step: Int) -> Bool {
  (every entry: Kept {
    if @kept.has(entry) {
      entry.corner < @next_uses.size
        and entry.next_use == @next_uses[entry.corner]
        and @step_of(entry.corner) < min(step, entry.next_use)
        and entry.next_use < @order.size
        and @releases.by_corner.get(entry.corner) == false
    }
  })
    and every corner, next_use in @next_uses {
      if @spans(corner, step) {
        corner < no_step and @kept.has(Kept { corner: u32(corner), next_use })
      }
    }
}

spec fn Memory.has_reached(self, step: Int) -> Bool {
  @has_good_inputs()
    and @is_counted()
    and @has_good_releases(step)
    and @has_good_entries(step)
    and every earlier in 0..step { @schedule().room_used(earlier) <= @limit }
}

spec fn Memory.is_before(self, step: Int) -> Bool {
  0 <= step <= @order.size
    and @has_reached(step)
    and every point, is_held in @is_held.items { is_held == @schedule().should_hold(step, point) }
}

spec fn Memory.is_during(self, step: Int) -> Bool {
  0 <= step < @order.size
    and @has_reached(step)
    and every point, is_held in @is_held.items { is_held == @schedule().is_in_memory(step, point) }
}

// What `keep_or_release` has done to `before`, once it has passed these corners.
spec fn Memory.has_passed(self, before: Memory, first: Int, end: Int) -> Bool {
  @has_inputs_of(before)
    and @is_counted()
    and before.is_counted()
    and 0 <= first <= end <= @next_uses.size == @mesh.corners.size
    and (every corner, is_released in @releases.by_corner {
      is_released
        == (before.releases.by_corner[corner]
          or (first <= corner < end and @next_uses[corner] == no_step))
    })
    and (every point, is_held in @is_held.items {
      is_held
        == (before.is_held.items[point] and not any corner in first..end {
          point_at(@mesh, corner) == point and @next_uses[corner] == no_step
        })
    })
    and every entry: Kept {
      @kept.has(entry)
        == (before.kept.has(entry)
          or (first <= entry.corner < end
            and entry.next_use == @next_uses[entry.corner]
            and @step_of(entry.corner) < entry.next_use < no_step))
    }
}

proof fn held_count_is_room_used(memory: Memory, step: Int) {
  require memory.is_counted()
  require every point, is_held in memory.is_held.items {
    is_held == memory.schedule().is_in_memory(step, point)
  }

  claim memory.held_count == memory.schedule().room_used(step)

  spec schedule = memory.schedule()
  prove every end in 0..=memory.mesh.points.size {
    memory.is_held.items[..end].count(is_held => is_held)
      == range_list(0, end).count(point => schedule.is_in_memory(step, point))
  }
}

// Of an element's corners at one point, the last isn't repeated.
proof fn a_use_has_a_last_corner(mesh: Mesh, corner: Int) {
  require 0 <= corner < mesh.corners.size
  decreases mesh.corners.size - corner
  claim any last in corner..mesh.corners.size {
    point_at(mesh, last) == point_at(mesh, corner)
      and mesh.owners[last] == mesh.owners[corner]
      and not is_repeated(mesh, last)
  }

  prove every later in corner + 1..mesh.corners.size {
    any last in later..mesh.corners.size {
      point_at(mesh, last) == point_at(mesh, later)
        and mesh.owners[last] == mesh.owners[later]
        and not is_repeated(mesh, last)
    }
  } by {
    a_use_has_a_last_corner(mesh, later)
  }
}

// Two corners at one point don't overlap in the steps that they're kept for.
proof fn uses_come_in_turn(memory: Memory, a: Int, b: Int) {
  require memory.has_good_inputs(), 0 <= a < memory.next_uses.size, 0 <= b < memory.next_uses.size
  require point_at(memory.mesh, a) == point_at(memory.mesh, b)
  claim if (memory.step_of(a) == memory.step_of(b) and a < b)
      or memory.step_of(a) < memory.step_of(b) {
    memory.next_uses[a] <= memory.step_of(b)
  }
}

proof fn a_span_is_held(memory: Memory, now: Int, corner: Int, step: Int) {
  require memory.has_good_inputs(), memory.has_good_releases(now), memory.spans(corner, step)
  decreases step - memory.step_of(corner)

  spec point = point_at(memory.mesh, corner)
  claim memory.schedule().should_hold(step, point)

  if memory.step_of(corner) < step - 1 {
    a_span_is_held(memory, now, corner, step - 1)
    prove not is_used(memory.mesh, memory.order, step - 1, point)
  }
}

proof fn a_held_point_has_a_span(memory: Memory, step: Int, point: Int) {
  require memory.has_good_inputs(), memory.releases.by_corner.size == memory.next_uses.size
  require 0 <= step <= memory.order.size, memory.schedule().should_hold(step, point)
  decreases step
  claim any corner in 0..memory.next_uses.size {
    point_at(memory.mesh, corner) == point and memory.spans(corner, step)
  }

  spec mesh = memory.mesh
  spec order = memory.order
  if is_used(mesh, order, step - 1, point) {
    prove every corner in 0..mesh.corners.size {
      if point_at(mesh, corner) == point and is_at_step(mesh, order, corner, step - 1) {
        any last in 0..mesh.corners.size {
          point_at(mesh, last) == point
            and is_at_step(mesh, order, last, step - 1)
            and not is_repeated(mesh, last)
        }
      }
    } by {
      a_use_has_a_last_corner(mesh, corner)
    }
  } else {
    a_held_point_has_a_span(memory, step - 1, point)
  }
}

// The element fits the limit by itself, so some other point is being held.
proof fn some_point_is_idle(memory: Memory, step: Int) {
  require memory.is_during(step), memory.held_count > memory.limit
  claim any entry: Kept { memory.kept.has(entry) and entry.next_use > step }

  spec (mesh, order) = (memory.mesh, memory.order)
  spec schedule = memory.schedule()
  spec element = mesh.elements[order[step]]
  spec needed = different(mesh.corners[element.first_corner..element.end_corner])
  spec held = range_list(0, mesh.points.size).filter(point => schedule.is_in_memory(step, point))
  held_count_is_room_used(memory, step)
  prove held.size > needed.size
  if held.first_where(point => not is_used(mesh, order, step, point)) is some(idle) {
    a_held_point_has_a_span(memory, step, idle)
    prove every corner in 0..mesh.corners.size {
      if point_at(mesh, corner) == idle and memory.spans(corner, step) {
        memory.next_uses[corner] > step
          and memory.kept.has(Kept { corner: u32(corner), next_use: memory.next_uses[corner] })
      }
    } by {
      prove is_next_use(mesh, order, corner, memory.next_uses[corner])
    }
  } else {
    points_of_a_step(mesh, order, step)
    pigeonhole(held, point => PointIndex(point), needed)
  }
}

proof fn a_kept_point_is_held(memory: Memory, step: Int, entry: Kept) {
  require memory.is_during(step), memory.kept.has(entry), entry.next_use > step
  claim memory.spans(entry.corner, step + 1)
    and memory.is_held.items[point_at(memory.mesh, entry.corner)]

  a_span_is_held(memory, step, entry.corner, step)
}

proof fn a_drop_keeps_the_state(before: Memory, after: Memory, step: Int, dropped: Kept) {
  require before.is_during(step), before.kept.has(dropped), dropped.next_use > step
  require after.has_inputs_of(before), after.is_counted()
  require identical(
    after.releases.by_corner,
    before.releases.by_corner.with_item_at(dropped.corner, true),
  )
  require after.is_held.items
    == before.is_held.items.with_item_at(point_at(before.mesh, dropped.corner), false)
  require every entry: Kept {
    after.kept.has(entry) == (entry != dropped and before.kept.has(entry))
  }

  claim after.is_during(step)
  claim every at in 0..before.step_of(dropped.corner) + 1 {
    after.schedule().room_used(at) >= before.schedule().room_used(at)
  }

  spec (was, now) = (before.schedule(), after.schedule())
  spec since = before.step_of(dropped.corner)
  spec point = point_at(before.mesh, dropped.corner)
  prove is_at_step(before.mesh, before.order, dropped.corner, since)
  prove every at in since + 1..step + 1 { not is_used(before.mesh, before.order, at, point) }
  prove every at in 0..step + 1 {
    every other in 0..before.mesh.points.size {
      now.is_released(at, other) == (was.is_released(at, other) or (at == since and other == point))
    }
  }

  prove every at in 0..step + 1 {
    every other in 0..before.mesh.points.size {
      now.is_in_memory(at, other)
        == (was.is_in_memory(at, other) and not (at > since and other == point))
    }
  } by {
    one_more_release(was, now, since, point, at)
  }

  prove every at in 0..step { now.room_used(at) <= was.room_used(at) } by {
    fewer_points_use_less_room(now, was, at)
  }

  prove after.has_good_releases(step)
  prove after.has_good_entries(step)
}

proof fn one_more_release(was: Schedule, now: Schedule, since: Int, point: Int, step: Int) {
  require identical(was.mesh, now.mesh), identical(was.order, now.order), since >= 0, step >= 0
  require every at in since + 1..step { not is_used(was.mesh, was.order, at, point) }
  require every at in 0..step {
    every other in 0..was.mesh.points.size {
      now.is_released(at, other) == (was.is_released(at, other) or (at == since and other == point))
    }
  }

  decreases step
  claim every other in 0..was.mesh.points.size {
    now.should_hold(step, other)
      == (was.should_hold(step, other) and not (step > since and other == point))
  }

  if step > 0 { one_more_release(was, now, since, point, step - 1) }
}

proof fn fewer_points_use_less_room(a: Schedule, b: Schedule, step: Int) {
  require a.mesh.points.size == b.mesh.points.size
  claim if every point in 0..a.mesh.points.size {
    not a.is_in_memory(step, point) or b.is_in_memory(step, point)
  } {
    a.room_used(step) <= b.room_used(step)
  }
}

proof fn a_corner_is_untouched(before: Memory, memory: Memory, step: Int, corner: Int) {
  require before.is_during(step),
    0 <= corner < before.next_uses.size,
    before.step_of(corner) == step
  require memory.has_passed(
    before,
    Int(before.mesh.elements[before.order[step]].first_corner),
    corner,
  )
  claim not memory.releases.by_corner[corner]
    and memory.is_held.items[point_at(before.mesh, corner)]
  claim not memory.kept.has(Kept { corner: u32(corner), next_use: memory.next_uses[corner] })

  corners_of_a_step(before.mesh, before.order, step)
  prove is_used(before.mesh, before.order, step, point_at(before.mesh, corner))
  prove every other in 0..corner {
    if point_at(before.mesh, other) == point_at(before.mesh, corner)
        and before.step_of(other) == step {
      before.next_uses[other] <= step
    }
  } by {
    uses_come_in_turn(before, other, corner)
  }
}

proof fn a_step_keeps_the_state(before: Memory, after: Memory, step: Int) {
  require before.is_during(step), before.held_count <= before.limit

  spec element = before.mesh.elements[before.order[step]]

  require after.has_passed(before, Int(element.first_corner), Int(element.end_corner))

  claim after.is_before(step + 1)
  claim every at in 0..step + 1 {
    after.schedule().room_used(at) == before.schedule().room_used(at)
  }

  spec (was, now) = (before.schedule(), after.schedule())
  corners_of_a_step(before.mesh, before.order, step)
  held_count_is_room_used(before, step)
  prove every at in 0..step {
    every point in 0..before.mesh.points.size {
      now.is_released(at, point) == was.is_released(at, point)
    }
  }

  prove every at in 0..step + 1 {
    every point in 0..before.mesh.points.size {
      now.is_in_memory(at, point) == was.is_in_memory(at, point)
    }
  } by {
    one_more_release(was, now, step, 0, at)
  }

  prove every at in 0..step + 1 { now.room_used(at) == was.room_used(at) } by {
    fewer_points_use_less_room(now, was, at)
    fewer_points_use_less_room(was, now, at)
  }

  prove every point in 0..before.mesh.points.size {
    now.is_released(step, point)
      == any corner in Int(element.first_corner)..Int(element.end_corner) {
        point_at(before.mesh, corner) == point and before.next_uses[corner] == no_step
      }
  }

  prove every corner, use in before.next_uses { use == no_step or use < before.order.size } by {
    prove is_next_use(before.mesh, before.order, corner, use)
  }

  prove after.has_good_releases(step + 1)
  prove after.has_good_entries(step + 1)
  prove every point, is_held in after.is_held.items { is_held == now.should_hold(step + 1, point) }
}

proof fn stale_entries_can_go(before: Memory, after: Memory, step: Int) {
  require before.is_before(step), identical(after, Memory { ..before, kept: after.kept })
  require every entry: Kept {
    after.kept.has(entry) == (entry.next_use >= step and before.kept.has(entry))
  }

  claim after.is_before(step)
}

proof fn the_rules_hold(memory: Memory) {
  require memory.is_before(memory.order.size), memory.schedule().repeats_only_if_full(memory.limit)
  claim memory.schedule().keeps_the_rules(memory.limit)

  spec schedule = memory.schedule()
  prove every point in 0..memory.mesh.points.size {
    not schedule.should_hold(memory.order.size, point)
  } by {
    if schedule.should_hold(memory.order.size, point) {
      a_held_point_has_a_span(memory, memory.order.size, point)
    }
  }
}
