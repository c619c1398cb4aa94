// Why giving up early never passes over a better order. `choose` and `choose_if_fewer` go through
// the same states, in which the repeats can only grow.
part of releases

spec fn Memory.is_for(self, mesh: Mesh, order: [ElementIndex], limit: Int) -> Bool {
  identical(@mesh, mesh) and identical(@order, order) and @limit == limit
}

// The state before this step, or none if the server would run out of memory on the way.
spec fn memory_before(mesh: Mesh, order: [ElementIndex], limit: Size, step: Size) -> Memory? {
  require limit >= mesh.smallest_limit, has_each_once(order, mesh.elements.size), step <= order.size
  claim if result is some(memory) {
    memory.is_for(mesh, order, limit) and memory.is_before(step) and memory.drops_were_forced(step)
  }

  if step == 0 { return first_memory(mesh, order, limit) }
  next_memory(try memory_before(mesh, order, limit, step - 1), step - 1)
}

// These two let a spec run the real code. To a proof, a call that doesn't return gives none.
fn first_memory(mesh: Mesh, order: [ElementIndex], limit: Size) -> Memory? {
  proved require limit >= mesh.smallest_limit and has_each_once(order, mesh.elements.size)

  Memory(mesh, order, limit)
}

fn next_memory(take memory: Memory, step: Size) -> Memory? {
  proved require step < memory.order.size
    and memory.is_before(step)
    and memory.drops_were_forced(step)

  memory.use_element(step)
  memory
}

proof fn repeats_only_grow(
  mesh: Mesh,
  order: [ElementIndex],
  limit: Size,
  step: Size,
  later: Size,
) {
  require limit >= mesh.smallest_limit, has_each_once(order, mesh.elements.size)
  require step <= later <= order.size
  claim if memory_before(mesh, order, limit, later) is some(after) {
    memory_before(mesh, order, limit, step) is some(before)
      and before.releases.repeats <= after.releases.repeats
  }

  if step < later { repeats_only_grow(mesh, order, limit, step, later - 1) }
}
