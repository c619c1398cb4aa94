// Decides when the caller forgets each point, for a given order of elements.
//
// This is Belady's rule, which sends the fewest points possible: when there's no room, drop the
// point whose next use is farthest away. Since it's all worked out in advance, the caller is told
// to drop that point right after its latest use, and doesn't keep it until the room is needed.
import ./mesh { ElementIndex, Mesh, PointIndex }

pub data Releases {
  // For each of the mesh's corners, whether its point is released after its element.
  by_corner: List<Bool>,
  // How many times a point is released that has to be sent again.
  repeats: Size,
}

// A step is a position in the order. No step is this large.
const no_step: u32 = 0xFFFF_FFFF

// A point that's kept from its use at `corner` until the step `next_use`.
data Kept { corner: u32, next_use: u32 }

fn is_needed_later(a: Kept, b: Kept) -> Bool { a.next_use > b.next_use }

pub fn choose(mesh: Mesh, order: [ElementIndex], limit: Size) -> Releases {
  require limit >= mesh.smallest_limit

  next_uses = find_next_uses(mesh, order)
  var releases = Releases { by_corner: List.filled(mesh.corners.size, false), repeats: 0 }
  var is_held = SideTable<PointIndex, Bool>.filled(mesh.points, false), held_count = 0

  // An entry goes stale when its next use comes. It's then below every live one, so is never
  // popped.
  var kept = Heap<Kept>()
  for step, element in order {
    for point in mesh.points_of(element) {
      if not replace(edit is_held[point], true) { held_count += 1 }
    }

    while held_count > limit {
      dropped = kept.pop(is_needed_later) else panic("an element alone fits the limit")
      releases.by_corner[dropped.corner] = true
      releases.repeats += 1
      is_held[mesh.corners[dropped.corner]] = false
      held_count -= 1
    }

    for corner in mesh.elements[element].first_corner..mesh.elements[element].end_corner {
      next_use = next_uses[corner]
      if next_use == no_step {
        releases.by_corner[corner] = true
        is_held[mesh.corners[corner]] = false
        held_count -= 1
      } else if next_use > step {
        kept.push(Kept { corner, next_use }, is_needed_later)
      }
    }

    if kept.size > 2 * held_count { kept.retain(entry => entry.next_use > step, is_needed_later) }
  }

  releases
}

// For each corner, returns the step of the next corner at the same point. In a collapsed element,
// that can be the corner's own step.
fn find_next_uses(mesh: Mesh, order: [ElementIndex]) -> List<u32> {
  var next_uses = List.filled(mesh.corners.size, no_step)
  var upcoming = SideTable<PointIndex, u32>.filled(mesh.points, no_step)
  for step, element in reverse order {
    for corner in reverse mesh.elements[element].first_corner..mesh.elements[element].end_corner {
      next_uses[corner] = replace(edit upcoming[mesh.corners[corner]], u32(step))
    }
  }

  next_uses
}
