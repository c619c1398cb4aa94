// The whole stream for one part and one limit, worked out before any of it is sent.
import bitset { BitSet }
import xxh
import ./atlas { Atlas }
import ./extract { Extract }
import ./mesh { ElementIndex, Mesh, room_for }
import ./parts { Part }
import ./releases { Releases }
import ./route { file_order, has_each_once }
import ./schedule { Schedule }
import ./walk

// The same mesh, elements and limit always give the same plan, so a resume can work it out again.
pub type Plan {
  pub readonly part: Frozen<Part>,
  pub readonly id: u64,
  pub readonly limit: Size,
  pub readonly order: List<ElementIndex>,
  pub readonly repeats: Size,
  // The corners of the whole mesh whose points are released after their elements.
  pub readonly released: BitSet,
}
  claim @part.is_listed_by(@order)
  claim @schedule().keeps_the_rules(@limit)

pub fn Plan.mesh(self) -> read Mesh { @part.mesh() }

pub spec fn Plan.schedule(self) -> Schedule { Schedule.of(@mesh(), @order, @released) }

pub spec fn Plan.is_for(self, part: Part, limit: Int) -> Bool {
  @limit == limit and every i: Int { @part.chosen.has(i) == part.chosen.has(i) }
}

pub fn Plan.new(part: Frozen<Part>, limit: Size) -> Plan {
  require limit >= part.smallest_limit
  claim identical(result.part, part) and result.limit == limit

  // The stream is the best course through the whole mesh, or through a copy of just the part.
  claim if part.is_whole() and best_course(part.atlas.value, limit) returns best {
    result.order == best.order
      and result.repeats == best.releases.repeats
      and result.schedule().by_corner == best.releases.by_corner
  }

  claim if not part.is_whole()
      and Extract(part.mesh(), part.list_elements()) returns alone
      and best_course(alone.atlas, limit) returns best {
    result.repeats == best.releases.repeats
      and alone.translates(best.schedule(alone.atlas), result.schedule())
  }

  claim never panics
  claim terminates

  if part.is_whole() {
    whole = best_course(part.atlas.value, limit)
    proof route.lists_each_once(whole.order, part.element_count)
    released = pack(whole.releases.by_corner, corner => corner)
    prove Schedule.of(part.mesh(), whole.order, released).by_corner == whole.releases.by_corner
    return assemble(part, limit, take whole.order, whole.releases, released)
  }

  // The copy takes about ten times the memory of a plan, so the plan doesn't keep it.
  alone = Extract(part.mesh(), part.list_elements())
  prove every i, element in alone.atlas.mesh.elements {
    room_for(alone.atlas.mesh.corners, element) <= limit
  } by {
    extract.needs_no_more_room(alone, part.mesh(), i)
  }

  course = best_course(alone.atlas, limit)
  order = rearrange(alone.elements, course.order)
  released = pack(course.releases.by_corner, corner => alone.corners[corner])
  proof extract.the_rules_carry_over(
    alone,
    course.schedule(alone.atlas),
    Schedule.of(part.mesh(), order, released),
    limit,
  )
  assemble(part, limit, order, course.releases, released)
}

fn assemble(
  part: Frozen<Part>,
  limit: Size,
  take order: List<ElementIndex>,
  releases: Releases,
  take released: BitSet,
) -> Plan {
  proved require part.is_listed_by(order)
  proved require Schedule.of(part.mesh(), order, released).keeps_the_rules(limit)

  id = identify(part.mesh(), limit, order, releases)
  Plan { part, id, limit, order, repeats: releases.repeats, released }
}

// Puts the elements in this order of their positions in the list.
fn rearrange(elements: [ElementIndex], order: [ElementIndex]) -> List<ElementIndex> {
  proved require has_each_once(order, elements.size) and elements.all_distinct(element => element)
  claim result.size == elements.size and result.all_distinct(element => element)
  claim every step, position in order { result[step] == elements[Int(position)] }
  claim every element: ElementIndex { result.has(element) == elements.has(element) }
  claim never panics
  claim terminates

  proof route.lists_each_once(order, elements.size)
  order.map(position => elements[Int(position)])
}

inline fn pack(flags: [Bool], position_of: fn(Size) -> Size) -> BitSet {
  var bits = BitSet()
  for done, is_set in flags {
    invariant every position: Int {
      bits.has(position) == any i in 0..done { flags[i] and position_of(i) == position }
    }

    if is_set { bits.add(position_of(done)) }
  }

  bits
}

// An order of all of a mesh's elements, and the releases for it.
data Course { order: List<ElementIndex>, releases: Releases }

spec fn Course.schedule(self, atlas: Atlas) -> Schedule {
  Schedule { mesh: atlas.mesh.value, order: @order, by_corner: @releases.by_corner }
}

fn best_course(atlas: Atlas, limit: Size) -> Course {
  require limit >= atlas.mesh.smallest_limit
  claim has_each_once(result.order, atlas.mesh.elements.size)
  claim result.schedule(atlas).keeps_the_rules(limit)

  // A caller never does worse than by reading the file from the top.
  spec element_count = atlas.mesh.elements.size
  claim if releases.choose(atlas.mesh.value, file_order(element_count), limit) returns for_file {
    result.releases.repeats <= for_file.repeats
  }

  // The stream is the walk's, unless the file's order needs fewer repeats.
  claim if file_order(element_count) returns in_file
      and walk.order_elements(atlas, limit) returns in_walk
      and releases.choose(atlas.mesh.value, in_file, limit) returns for_file
      and releases.choose(atlas.mesh.value, in_walk, limit) returns for_walk {
    if for_file.repeats < for_walk.repeats {
      result.order == in_file and result.releases == for_file
    } else {
      result.order == in_walk and result.releases == for_walk
    }
  }

  claim never panics
  claim terminates

  mesh = atlas.mesh
  var order = walk.order_elements(atlas, limit)
  var fewest = releases.choose(mesh.value, order, limit)
  if fewest.repeats > 0 {
    listed = file_order(mesh.elements.size)
    if releases.choose_if_fewer(mesh.value, listed, limit, fewest.repeats) is some(better) {
      order = listed
      fewest = better
    }
  }

  Course { order, releases: fewest }
}

// The id covers the whole mesh. It covers the order and the releases too, since they tell one part
// from another, and another version of the server may choose differently for the same part.
fn identify(mesh: Mesh, limit: Size, order: [ElementIndex], releases: Releases) -> u64 {
  var hash = xxh.Xxh64.new(mesh.fingerprint())
  hash.add(u64(limit).le_bytes())
  for element in order { hash.add(u32(Int(element)).le_bytes()) }
  for piece in releases.by_corner.chunks(4096) {
    hash.add(piece.map(is_released => u8(Int(is_released))))
  }

  hash.digest()
}
