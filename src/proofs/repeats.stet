// Why a point is only repeated if there was no room to keep it.
//
// Memory is full at the step where a point is dropped. A later drop can go back and make room in
// that step. But that point was needed sooner than the first, so the first is still away when it's
// dropped, and memory is full then.
part of releases

spec fn Memory.was_forced(self, corner: Int, full: Int) -> Bool {
  0 <= corner < @next_uses.size
    and @step_of(corner) < full < @next_uses[corner]
    and @schedule().room_used(full) >= @limit
    and every entry: Kept {
      if @kept.has(entry) and @step_of(entry.corner) < full { entry.next_use <= @next_uses[corner] }
    }
}

spec fn Memory.drops_were_forced(self, step: Int) -> Bool {
  @full_at.size == @next_uses.size and every corner, full in @full_at {
    if @releases.by_corner.get(corner) == true and @next_uses[corner] != no_step {
      full <= step and @was_forced(corner, full)
    }
  }
}

spec fn Memory.full_after_drop(self, step: Int, dropped: Kept) -> List<Int> {
  if dropped.corner >= @full_at.size { return @full_at }
  @full_at
    .map(full => if full > @step_of(dropped.corner) { step } else { full })
    .with_item_at(dropped.corner, step)
}

proof fn a_drop_is_forced(before: Memory, after: Memory, step: Int, dropped: Kept) {
  require before.drops_were_forced(step),
    before.is_during(step),
    after.is_during(step),
    after.has_inputs_of(before)
  require before.kept.has(dropped), dropped.next_use > step, after.held_count >= after.limit
  require every entry: Kept {
    if after.kept.has(entry) {
      before.kept.has(entry) and entry.next_use <= dropped.next_use
    }
  }

  require identical(
    after.releases.by_corner,
    before.releases.by_corner.with_item_at(dropped.corner, true),
  )
  require after.full_at == before.full_after_drop(step, dropped)
  require every at in 0..before.step_of(dropped.corner) + 1 {
    after.schedule().room_used(at) >= before.schedule().room_used(at)
  }

  claim after.drops_were_forced(step)

  held_count_is_room_used(after, step)
}

proof fn drops_stay_forced(before: Memory, after: Memory, step: Int) {
  require before.drops_were_forced(step), before.is_during(step), after.full_at == before.full_at

  spec element = before.mesh.elements[before.order[step]]

  require after.has_passed(before, Int(element.first_corner), Int(element.end_corner))
  require every at in 0..step + 1 {
    after.schedule().room_used(at) == before.schedule().room_used(at)
  }

  claim after.drops_were_forced(step + 1)

  corners_of_a_step(before.mesh, before.order, step)
}

proof fn repeats_were_forced(memory: Memory) {
  require memory.is_before(memory.order.size), memory.drops_were_forced(memory.order.size)
  claim memory.schedule().repeats_only_if_full(memory.limit)

  spec (mesh, order) = (memory.mesh, memory.order)
  spec schedule = memory.schedule()
  prove every corner, is_released in memory.releases.by_corner {
    every later in memory.step_of(corner) + 1..order.size {
      if is_released and is_used(mesh, order, later, point_at(mesh, corner)) {
        memory.step_of(corner) < memory.full_at[corner] < later
          and schedule.room_used(memory.full_at[corner]) >= memory.limit
      }
    }
  } by {
    prove is_next_use(mesh, order, corner, memory.next_uses[corner])
  }
}
