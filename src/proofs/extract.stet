// Why a schedule for the copy is as good for the whole mesh. Each point of the copy is used,
// released and held just when its original is, and no other point is ever touched.
part of extract

// `local` is a schedule for the copy, and `global` is the same one by positions in the whole mesh.
pub spec fn Extract.translates(self, local: Schedule, global: Schedule) -> Bool {
  @is_from(global.mesh)
    and identical(local.mesh, @atlas.mesh.value)
    and local.order.size == global.order.size
    and (every step, element in local.order { @elements.get(Int(element)) == global.order[step] })
    and local.by_corner.size == @corners.size
    and global.by_corner.size == global.mesh.corners.size
    and (every corner, original in @corners {
      global.by_corner[original] == local.by_corner[corner]
    })
    and every original, is_released in global.by_corner {
      if is_released {
        any other in @corners { other == original }
      }
    }
}

spec fn Extract.has_point(self, original: Int) -> Bool {
  any point in @points { Int(point) == original }
}

proof fn corners_match(extract: Extract, local: Schedule, global: Schedule, step: Int) {
  require extract.translates(local, global)
  claim every corner, original in extract.corners {
    is_at_step(global.mesh, global.order, original, step)
      == is_at_step(local.mesh, local.order, corner, step)
  }

  claim every original in 0..global.mesh.corners.size {
    if is_at_step(global.mesh, global.order, original, step) {
      any other in extract.corners { other == original }
    }
  }
}

proof fn uses_match(extract: Extract, local: Schedule, global: Schedule, step: Int) {
  require extract.translates(local, global)
  claim every point, original in extract.points {
    is_used(global.mesh, global.order, step, Int(original))
      == is_used(local.mesh, local.order, step, point)
  }

  claim every point, original in extract.points {
    global.is_released(step, Int(original)) == local.is_released(step, point)
  }

  claim every original: Int {
    if is_used(global.mesh, global.order, step, original) { extract.has_point(original) }
  }

  corners_match(extract, local, global, step)
}

proof fn held_points_match(extract: Extract, local: Schedule, global: Schedule, position: Int) {
  require extract.translates(local, global), position >= 0
  decreases position
  claim every point, original in extract.points {
    global.should_hold(position, Int(original)) == local.should_hold(position, point)
  }

  claim every original: Int {
    if global.should_hold(position, original) { extract.has_point(original) }
  }

  if position > 0 {
    held_points_match(extract, local, global, position - 1)
    uses_match(extract, local, global, position - 1)
  }
}

proof fn room_matches(extract: Extract, local: Schedule, global: Schedule, step: Int) {
  require extract.translates(local, global), step >= 0
  claim global.room_used(step) == local.room_used(step)

  uses_match(extract, local, global, step)
  held_points_match(extract, local, global, step)
  spec ours = in_memory(local, step)
  spec theirs = in_memory(global, step)
  spec mapped = ours.map(point => Int(extract.points[point]))
  pigeonhole(mapped, original => original, theirs)

  prove every original in theirs { mapped.has(original) } by {
    prove theirs.has(original) and extract.has_point(original)
  }

  pigeonhole(theirs, original => original, mapped)
}

spec fn in_memory(schedule: Schedule, step: Int) -> [Int] {
  opaque

  claim result.size == schedule.room_used(step) and result.all_distinct(point => point)
  claim every point: Int {
    result.has(point)
      == (0 <= point < schedule.mesh.points.size and schedule.is_in_memory(step, point))
  }

  range_list(0, schedule.mesh.points.size).filter(point => schedule.is_in_memory(step, point))
}

pub proof fn the_rules_carry_over(extract: Extract, local: Schedule, global: Schedule, limit: Int) {
  require extract.translates(local, global), local.keeps_the_rules(limit)
  claim global.keeps_the_rules(limit)

  prove every step in 0..global.order.size { global.room_used(step) == local.room_used(step) } by {
    room_matches(extract, local, global, step)
  }

  prove global.ends_empty() by { held_points_match(extract, local, global, global.order.size) }
  prove global.releases_once()
  prove every original in 0..global.mesh.points.size {
    every later in 0..global.order.size {
      every step in 0..later {
        if global.is_released(step, original)
            and is_used(global.mesh, global.order, later, original) {
          any between in step + 1..later { global.room_used(between) >= limit }
        }
      }
    }
  } by {
    uses_match(extract, local, global, step)
    uses_match(extract, local, global, later)
  }
}

// An element of the copy needs no more room than its original.
pub proof fn needs_no_more_room(extract: Extract, whole: Mesh, element: Int) {
  require extract.is_from(whole), 0 <= element < extract.elements.size

  spec copied = extract.atlas.mesh.value
  spec (ours, theirs) = (copied.elements[element], whole.elements[extract.elements[element]])
  claim room_for(copied.corners, ours) <= room_for(whole.corners, theirs)

  spec listed = copied.corners[ours.first_corner..ours.end_corner]
  spec originals = whole.corners[theirs.first_corner..theirs.end_corner]
  fewer_are_different(listed, originals, extract.points)
}

proof fn fewer_are_different(listed: [PointIndex], originals: [PointIndex], points: [PointIndex]) {
  require points.all_distinct(point => point)
  require every point in listed {
    Int(point) < points.size and originals.has(points[Int(point)])
  }

  claim different(listed).size <= different(originals).size

  spec mapped = different(listed).map(point => points[Int(point)])
  pigeonhole(mapped, point => point, different(originals))
}
