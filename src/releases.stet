// Decides when the caller forgets each point, for a given order of elements.
//
// This is Belady's rule, which sends the fewest points possible: when there's no room, drop the
// point whose next use is farthest away. Since it's all worked out in advance, the caller is told
// to drop that point right after its latest use, and doesn't keep it until the room is needed.
part proofs/next_uses, proofs/releases, proofs/repeats, proofs/giving_up

import ./kept { Kept, KeptPoints }
import ./mesh { ElementIndex, Mesh, PointIndex, different }
import ./route { has_each_once }
import ./schedule { Schedule, is_at_step, is_used, points_of_a_step }

pub data Releases {
  // For each of the mesh's corners, whether its point is released after its element.
  by_corner: List<Bool>,
  // How many times a point is released that has to be sent again.
  repeats: Size,
}

// A step is a position in the order. No step is this large.
const no_step: u32 = 0xFFFF_FFFF

pub fn choose(mesh: Mesh, order: [ElementIndex], limit: Size) -> Releases {
  require limit >= mesh.smallest_limit
  proved require has_each_once(order, mesh.elements.size)

  claim Schedule { mesh, order, by_corner: result.by_corner }.keeps_the_rules(limit)
  claim memory_before(mesh, order, limit, order.size) is some(end) and result == end.releases
  claim never panics
  claim terminates

  var memory = Memory(mesh, order, limit)
  for step in 0..order.size {
    invariant memory_before(mesh, order, limit, step) is some(same) and identical(memory, same)

    memory.use_element(step)
  }

  memory.finish()
}

// Returns none as soon as there are `to_beat` repeats. A poor order, such as a shuffled one, drops
// a point at nearly every corner, and going through all of it would take longer than the walk.
pub fn choose_if_fewer(mesh: Mesh, order: [ElementIndex], limit: Size, to_beat: Size) -> Releases? {
  require limit >= mesh.smallest_limit
  proved require has_each_once(order, mesh.elements.size) and to_beat > 0

  claim if result is some(releases) {
    Schedule { mesh, order, by_corner: releases.by_corner }.keeps_the_rules(limit)
  }

  // Giving up never passes over a better order.
  claim if choose(mesh, order, limit) returns whole {
    result == if whole.repeats < to_beat { some(whole) } else { none }
  }

  claim never panics
  claim terminates

  var memory = Memory(mesh, order, limit)
  for step in 0..order.size {
    invariant memory_before(mesh, order, limit, step) is some(same) and identical(memory, same)
    invariant memory.releases.repeats < to_beat

    memory.use_element(step)
    proof repeats_only_grow(mesh, order, limit, step + 1, order.size)
    if memory.releases.repeats >= to_beat { return none }
  }

  memory.finish()
}

// The caller's memory, as it goes through the order.
type Memory {
  mesh: read Mesh,
  order: [ElementIndex],
  limit: Size,
  next_uses: List<u32>,
  releases: Releases,
  is_held: SideTable<PointIndex, Bool>,
  held_count: Int = 0,
  // An entry goes stale when its next use comes. It's then below every live one, so is never
  // popped.
  kept: KeptPoints = KeptPoints(),
  // For each corner whose point was dropped, a step at which there was no room for it.
  full_at: ProofOnly<List<Int>>,
}

fn Memory.new(mesh: Mesh, order: [ElementIndex], limit: Size) -> Memory {
  proved require limit >= mesh.smallest_limit and has_each_once(order, mesh.elements.size)
  claim result.is_for(mesh, order, limit) and result.is_before(0) and result.drops_were_forced(0)
  claim result.releases.repeats == 0
  claim never panics
  claim terminates

  proof each_corner_has_a_step(mesh, order)
  Memory {
    mesh,
    order,
    limit,
    next_uses: find_next_uses(mesh, order),
    releases: Releases { by_corner: List.filled(mesh.corners.size, false), repeats: 0 },
    is_held: SideTable.filled(mesh.points, false),
    full_at: proof_only(mesh.corners.map(_ => 0)),
  }
}

fn Memory.use_element(edit self, step: Size) {
  proved require step < @order.size and @is_before(step) and @drops_were_forced(step)
  claim @has_inputs_of(old self) and @is_before(step + 1) and @drops_were_forced(step + 1)
  claim @releases.repeats >= old @releases.repeats
  claim never panics
  claim terminates

  @load_points(step)
  while @held_count > @limit {
    // The element's points are held now, along with those that were kept.
    invariant @has_inputs_of(old self) and @is_during(step) and @drops_were_forced(step)
    invariant @releases.repeats >= old @releases.repeats
    decreases @held_count

    @drop_farthest(proof_only(step))
  }

  @keep_or_release(step)
}

fn Memory.finish(take self) -> Releases {
  proved require @is_before(@order.size) and @drops_were_forced(@order.size)
  claim result == (old self).releases and (old self).schedule().keeps_the_rules((old self).limit)

  proof repeats_were_forced(self)
  proof the_rules_hold(self)
  take @releases
}

fn Memory.load_points(edit self, step: Size) {
  proved require step < @order.size and @is_before(step) and @drops_were_forced(step)
  claim @has_inputs_of(old self) and @is_during(step) and @drops_were_forced(step)
  claim never panics
  claim terminates

  points = @mesh.points_of(@order[step])
  for done, point in points {
    invariant @is_counted()
    invariant every i, is_held in @is_held.items {
      is_held == ((old @is_held).items[i] or points[..done].has(PointIndex(i)))
    }

    if not replace(edit @is_held[point], true) { @held_count += 1 }
  }

  proof points_of_a_step(@mesh, @order, step)
}

fn Memory.drop_farthest(edit self, step: ProofOnly<Int>) {
  proved require @is_during(step) and @held_count > @limit and @drops_were_forced(step)
  claim @drops_were_forced(step)
  claim @has_inputs_of(old self) and @is_during(step) and @held_count == old @held_count - 1
  claim never panics
  claim terminates

  proof some_point_is_idle(self, step)
  dropped = @kept.pop_farthest() else panic("an element alone fits the limit")
  proof a_kept_point_is_held(old self, step, dropped)
  @releases.by_corner[dropped.corner] = true
  @releases.repeats += 1
  @is_held[@mesh.corners[dropped.corner]] = false
  @held_count -= 1
  @full_at = proof_only((old self).full_after_drop(step, dropped))
  proof a_drop_keeps_the_state(old self, self, step, dropped)
  proof a_drop_is_forced(old self, self, step, dropped)
}

// Releases each of the element's points that won't be used again, and keeps the others.
fn Memory.keep_or_release(edit self, step: Size) {
  proved require @is_during(step) and @held_count <= @limit and @drops_were_forced(step)
  claim @has_inputs_of(old self) and @is_before(step + 1) and @drops_were_forced(step + 1)
  claim never panics
  claim terminates

  element = @mesh.elements[@order[step]]
  proof corners_of_a_step(@mesh, @order, step)
  for corner in element.first_corner..element.end_corner {
    invariant @has_passed(old self, Int(element.first_corner), Int(corner))

    proof a_corner_is_untouched(old self, self, step, Int(corner))
    next_use = @next_uses[corner]
    if next_use == no_step {
      @releases.by_corner[corner] = true
      @is_held[@mesh.corners[corner]] = false
      @held_count -= 1
    } else if next_use > step {
      @kept.add(Kept { corner, next_use })
    }
  }

  proof a_step_keeps_the_state(old self, self, step)
  proof drops_stay_forced(old self, self, step)
  if @kept.size() > 2 * @held_count {
    spec before = self
    @kept.remove_stale(step)
    proof stale_entries_can_go(before, self, step + 1)
  }
}

// For each corner, returns the step of the next corner at the same point. In a collapsed element,
// that can be the corner's own step.
fn find_next_uses(mesh: Mesh, order: [ElementIndex]) -> List<u32> {
  proved require has_steps(mesh, order)
  claim are_next_uses(mesh, order, result)
  claim never panics
  claim terminates

  var next_uses = List.filled(mesh.corners.size, no_step)
  var upcoming = SideTable<PointIndex, u32>.filled(mesh.points, no_step)
  for step, element in reverse order {
    // `upcoming` has each point's first use in the steps that are done.
    invariant every point, use in upcoming.items { is_first_use(mesh, order, point, step, use) }

    spec end = Int(mesh.elements[element].end_corner)
    for corner in reverse mesh.elements[element].first_corner..mesh.elements[element].end_corner {
      invariant every point, use in upcoming.items {
        if has_point(mesh, Int(corner), end, point) {
          use == step
        } else {
          is_first_use(mesh, order, point, step + 1, use)
        }
      }

      invariant every other, use in next_uses {
        if step_of(mesh, order, other) > step or corner <= other < end {
          is_next_use(mesh, order, other, use)
        }
      }

      next_uses[corner] = replace(edit upcoming[mesh.corners[corner]], u32(step))
    }
  }

  next_uses
}
