// What a caller has in memory at each step of a plan, and the rules that a plan's releases have to
// keep. Only claims use this. A step is a position in the order, and a point is a position too.
import bitset { BitSet }
import ./mesh { ElementIndex, Mesh, PointIndex }

// `by_corner` says, for each of the mesh's corners, whether its point is released after its
// element.
pub spec data Schedule { mesh: Mesh, order: List<ElementIndex>, by_corner: List<Bool> }

pub spec fn Schedule.of(mesh: Mesh, order: [ElementIndex], released: BitSet) -> Schedule {
  Schedule {
    mesh,
    order,
    by_corner: range_list(0, mesh.corners.size).map(corner => released.has(corner)),
  }
}

// Whether the corner belongs to the element of this step.
pub spec fn is_at_step(mesh: Mesh, order: [ElementIndex], corner: Int, step: Int) -> Bool {
  0 <= corner < mesh.corners.size
    and 0 <= step < order.size
    and mesh.owners[corner] == Int(order[step])
}

pub spec fn is_used(mesh: Mesh, order: [ElementIndex], step: Int, point: Int) -> Bool {
  any corner, other in mesh.corners {
    Int(other) == point and is_at_step(mesh, order, corner, step)
  }
}

pub spec fn Schedule.is_released(self, step: Int, point: Int) -> Bool {
  any corner, other in @mesh.corners {
    Int(other) == point
      and is_at_step(@mesh, @order, corner, step)
      and @by_corner.get(corner) == true
  }
}

// Whether the point is still in memory once the first `position` elements are done.
pub spec fn Schedule.should_hold(self, position: Int, point: Int) -> Bool {
  claim if result { 0 <= point < @mesh.points.size }

  if position <= 0 { return false }
  not @is_released(position - 1, point)
    and (is_used(@mesh, @order, position - 1, point) or @should_hold(position - 1, point))
}

// Whether the point is in memory while this step's element is being used.
pub spec fn Schedule.is_in_memory(self, step: Int, point: Int) -> Bool {
  is_used(@mesh, @order, step, point) or @should_hold(step, point)
}

pub spec fn Schedule.room_used(self, step: Int) -> Int {
  range_list(0, @mesh.points.size).count(point => @is_in_memory(step, point))
}

pub spec fn Schedule.keeps_the_rules(self, limit: Int) -> Bool {
  @stays_within(limit) and @ends_empty() and @repeats_only_if_full(limit) and @releases_once()
}

pub spec fn Schedule.stays_within(self, limit: Int) -> Bool {
  every step in 0..@order.size { @room_used(step) <= limit }
}

// It follows that no point is held after its last use, since only a use can release it.
pub spec fn Schedule.ends_empty(self) -> Bool {
  every point in 0..@mesh.points.size { not @should_hold(@order.size, point) }
}

// A point that's released is only needed again if memory is full at some step in between.
pub spec fn Schedule.repeats_only_if_full(self, limit: Int) -> Bool {
  every point in 0..@mesh.points.size {
    every later in 0..@order.size {
      every step in 0..later {
        if @is_released(step, point) and is_used(@mesh, @order, later, point) {
          any between in step + 1..later { @room_used(between) >= limit }
        }
      }
    }
  }
}

// A collapsed element doesn't release a point twice.
pub spec fn Schedule.releases_once(self) -> Bool {
  @by_corner.size == @mesh.corners.size and every b in 0..@mesh.corners.size {
    every a in 0..b {
      if @mesh.owners[a] == @mesh.owners[b] and @mesh.corners[a] == @mesh.corners[b] {
        not @by_corner[a]
      }
    }
  }
}

pub proof fn points_of_a_step(mesh: Mesh, order: [ElementIndex], step: Int) {
  require 0 <= step < order.size, Int(order[step]) < mesh.elements.size

  spec element = mesh.elements[order[step]]
  claim every point: PointIndex {
    is_used(mesh, order, step, Int(point))
      == mesh.corners[element.first_corner..element.end_corner].has(point)
  }
}
